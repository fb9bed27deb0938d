import ../testing/obstacles { obstacle }
import ../testing/planning { planned, printed_plan, rests_by_client }
import ../testing/printout { CardRow, Printout }
import ../testing/samples { Sample, drawn_class }

test "two clients who go around together take turns on the one machine" {
  plan = planned("""
    [class]
    laps: 3
    muscles: legs, back, arms
    [equipment]
    bike: 1
    rower: 1
    rope: 1
    [station Bike]
    works: legs
    needs: bike
    [station Row]
    works: back
    needs: rower
    [station Waves]
    works: arms
    needs: rope
    [client Ann]
    [client Ben]
    [client Cleo]
    [client Dev]
    """).plan
  expect rests_by_client(plan).sorted() == [0, 0, 1, 2]
  expect plan.rounds.all(round => round.steps_after.is_empty())
}

test "two clients at different stations take turns, though the one bar then has to be changed" {
  plan = planned("""
    [class]
    muscles: legs, back
    [equipment]
    plates: 2 x 10
    barbell: 1 x 20, takes plates
    [station Squat]
    works: legs
    needs: barbell
    [station Row]
    works: back
    needs: barbell
    [client Ann]
    Squat: 20
    Row: 20
    [client Ben]
    Squat: 40
    Row: 40
    """).plan
  expect rests_by_client(plan) == [1, 1]
}

fn rests_on(card: [CardRow]) -> Int { card.count(row => row.exercise is none) }

// Has each client with two fewer rests sit out in turn, and expects that it lets nobody work.
fn check_rests(class: Sample, plan: Printout) {
  cards = plan.cards
  for client, card in cards {
    for round, row in card {
      if row.exercise is not none { continue }
      for other in 0..cards.size {
        if rests_on(cards[other]) > rests_on(card) - 2 { continue }
        var swapped = copy cards
        swapped[other][round].kit = []
        for at in class.offered_at(row.station) {
          expect obstacle(class, swapped, client, round, at) is not none
        }
      }
    }
  }
}

test "nobody rests where a client with two fewer rests could rest in their place" {
  seed = each(0..1500)
  class = drawn_class(seed)
  check_rests(class, printed_plan(class, seed % 4 * 50))
}
