import ../testing/planning { planned, rests_by_client }

test "two clients who go around together take turns on the one machine" {
  plan = planned("""
    [class]
    laps: 3
    muscles: legs, back, arms
    [equipment]
    bike: 1
    rower: 1
    rope: 1
    [station Bike]
    works: legs
    needs: bike
    [station Row]
    works: back
    needs: rower
    [station Waves]
    works: arms
    needs: rope
    [client Ann]
    [client Ben]
    [client Cleo]
    [client Dev]
    """).plan
  expect rests_by_client(plan).sorted() == [0, 0, 1, 2]
  expect plan.rounds.all(round => round.steps_after.is_empty())
}

test "two clients at different stations take turns, though the one bar then has to be changed" {
  plan = planned("""
    [class]
    muscles: legs, back
    [equipment]
    plates: 2 x 10
    barbell: 1 x 20, takes plates
    [station Squat]
    works: legs
    needs: barbell
    [station Row]
    works: back
    needs: barbell
    [client Ann]
    Squat: 20
    Row: 20
    [client Ben]
    Squat: 40
    Row: 40
    """).plan
  expect rests_by_client(plan) == [1, 1]
}
