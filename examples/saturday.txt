[class Saturday park]
laps: 3
muscles: legs, glutes, back, chest, shoulders, arms, core
movements: squat, hinge, overhead, jumping, twisting, kneeling

[equipment]
plates: 2 x 15, 4 x 10, 4 x 5, 4 x 2.5, 4 x 1.25
barbell: 1 x 20, 1 x 15, takes plates
handle: 2 x 2, takes plates
kettlebell: 1 x 8, 2 x 12, 1 x 16, 1 x 20
dumbbell: 2 x 3, 2 x 5, 2 x 8
bench: 1
mat: 3
rope: 1

[station Deadlift]
works: glutes, back
movements: hinge
needs: barbell
alternatives: Glute bridge

[station Front squat]
works: legs
movements: squat
needs: barbell
alternatives: Goblet squat, Wall sit

[station Dumbbell bench]
works: chest, arms
needs: 2 x handle, bench

[station Press]
works: shoulders
movements: overhead
needs: 2 x dumbbell

[station Swing]
works: glutes
movements: hinge
needs: kettlebell

[station Skipping]
works: legs
movements: jumping
needs: rope
alternatives: Wall sit

[station Curl]
works: arms
needs: 2 x dumbbell

[station Twist]
works: core
movements: twisting
needs: plate, mat

[exercise Glute bridge]
works: glutes
needs: mat

[exercise Goblet squat]
works: legs
movements: squat
needs: kettlebell

[exercise Wall sit]
works: legs

[exercise Push-up]
works: chest

[exercise Lateral raise]
works: shoulders
needs: 2 x dumbbell

[exercise Plank]
works: core
needs: mat

[client Ann]
avoid: overhead
Deadlift: 50
Front squat: 30
Dumbbell bench: 7
Swing: 12
Curl: 5
Twist: 5
Lateral raise: 3
Goblet squat: 12

[client Ben]
avoid:
Deadlift: 90
Front squat: 60
Dumbbell bench: 17
Press: 8
Swing: 20
Curl: 8
Twist: 10
Lateral raise: 5
Goblet squat: 12

[client Cleo]
avoid: jumping
Deadlift: 40
Front squat: 25
Dumbbell bench: 7
Press: 5
Swing: 8
Curl: 3
Twist: 2.5
Lateral raise: 3
Goblet squat: 12

[client Dev]
avoid: twisting
Deadlift: 70
Front squat: 45
Dumbbell bench: 12
Press: 8
Swing: 16
Curl: 8
Lateral raise: 5
Goblet squat: 12

[client Eve]
avoid: hinge
Front squat: 30
Dumbbell bench: 9.5
Press: 5
Curl: 5
Twist: 5
Lateral raise: 3
Goblet squat: 12

[client Fay]
avoid:
Deadlift: 55
Front squat: 35
Dumbbell bench: 9.5
Press: 5
Swing: 12
Curl: 5
Twist: 5
Lateral raise: 3
Goblet squat: 12

[client Gus]
avoid: jumping, squat
Deadlift: 80
Dumbbell bench: 14.5
Press: 8
Swing: 16
Curl: 8
Twist: 10
Lateral raise: 5
Goblet squat: 12

[client Hal]
avoid:
Deadlift: 65
Front squat: 40
Dumbbell bench: 12
Press: 8
Swing: 16
Curl: 8
Twist: 5
Lateral raise: 5
Goblet squat: 12
