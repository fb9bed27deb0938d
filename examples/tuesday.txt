[class Tuesday morning]
laps: 3
muscles: legs, glutes, back, chest, shoulders, core
movements: squat, hinge, overhead, jumping, twisting

[equipment]
plates: 4 x 10, 4 x 5, 4 x 2.5
barbell: 1 x 20, 1 x 15, takes plates
kettlebell: 1 x 8, 1 x 12, 1 x 16
dumbbell: 2 x 4, 2 x 6, 2 x 10
bench: 1
mat: 2

[station Back squat]
works: legs, glutes
movements: squat
needs: barbell
alternatives: Goblet squat, Glute bridge

[station Kettlebell swing]
works: glutes
movements: hinge
needs: kettlebell

[station Bench press]
works: chest
needs: barbell, bench

[station Shoulder press]
works: shoulders
movements: overhead
needs: 2 x dumbbell

[station One-arm row]
works: back
needs: dumbbell

[station Russian twist]
works: core
movements: twisting
needs: plate, mat

# These are only used as alternatives.
[exercise Goblet squat]
works: legs, glutes
movements: squat
needs: kettlebell

[exercise Glute bridge]
works: glutes
needs: mat

[exercise Lateral raise]
works: shoulders
needs: 2 x dumbbell

[exercise Push-up]
works: chest

[exercise Plank]
works: core
needs: mat

[client Ann]
avoid: overhead
Back squat: 40
Kettlebell swing: 12
Bench press: 25
Lateral raise: 4
One-arm row: 10
Russian twist: 5

[client Ben]
Back squat: 60
Kettlebell swing: 16
Bench press: 45
Shoulder press: 10
One-arm row: 10
Russian twist: 10

[client Cleo]
avoid: squat, jumping
Kettlebell swing: 8
Bench press: 25
Shoulder press: 6
One-arm row: 6
Russian twist: 5

[client Dev]
avoid: twisting
Back squat: 42.5
Goblet squat: 16
Kettlebell swing: 16
Bench press: 35
Shoulder press: 6
One-arm row: 10
