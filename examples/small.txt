[class Friday]
laps: 2
muscles: legs, shoulders, core
movements: overhead

[equipment]
plates: 2 x 10, 2 x 5
barbell: 1 x 20, takes plates
dumbbell: 2 x 6
mat: 1

[station Back squat]
works: legs
needs: barbell

[station Shoulder press]
works: shoulders
movements: overhead
needs: 2 x dumbbell
alternatives: Lateral raise

[station Plank]
works: core
needs: mat

[exercise Lateral raise]
works: shoulders
needs: 2 x dumbbell

[client Ann]
avoid: overhead
Back squat: 42.5
Lateral raise: 6

[client Ben]
Back squat: 50
Shoulder press: 6
