import ../testing/obstacles { heaviest, is_short_by_more_than, left_for, lift_in }
import ../testing/planning { notes_of, pairs_moved, planned, printed_plan }
import ../testing/printout { Printout }
import ../testing/samples { Sample, SampleExercise, Stock, drawn_or_lifting_class }
import ../testing/true_notes { check_notes }
import /test/saturdays { shuffled }

test "owning micro plates doesn't push a load below the leeway" {
  file = """
    [class]
    muscles: legs, back
    [equipment]
    plates: 2 x 20, 2 x 15, 2 x 10, 2 x 5, 2 x 2.5, 2 x 1.25
    micro plates: 2 x 0.5, 2 x 0.25
    barbell: 2 x 20, takes plates, takes micro plates
    [station Squat]
    works: legs
    needs: barbell
    [station Row]
    works: back
    needs: barbell
    [client Ann]
    Squat: 80
    Row: 80
    [client Ben]
    Squat: 80
    Row: 80
    """
  approved = planned(shuffled("{file}\n", each(0..8)))
  expect notes_of(approved) == []
  expect pairs_moved(approved) == 0
}

// A way to make a client's weights. `left` is the stock that it leaves.
data Way { weight: F64, plates: Int, left: List<Stock> }

fn Way.with_pair(self, at: Size, bars: Int) -> Way {
  var left = copy @left
  left[at].owned -= 2 * bars
  Way { weight: @weight + 2.0 * left[at].weight, plates: @plates + 1, left }
}

// Returns every way to make the exercise's weights from `stock`, up to the load.
fn all_ways(class: Sample, stock: [Stock], exercise: SampleExercise, load: F64) -> List<Way> {
  (count, gear) = exercise.needs[0]
  var ways = List<Way>()
  for at, size in stock {
    if size.gear != gear or size.owned < count or size.weight > load { continue }
    var left = copy stock
    left[at].owned -= count
    ways.push(Way { weight: size.weight, plates: 0, left })
  }

  sleeve = class.sleeves.get(gear) else return ways
  for at, plate in stock {
    if not sleeve.fits(plate.gear, plate.weight) { continue }
    var heavier = copy ways
    for _ in 0..plate.owned / (2 * count) {
      heavier = heavier.map(way => way.with_pair(at, count))
      heavier.retain(way => way.weight <= load and way.plates <= (sleeve.a_side else way.plates))
      ways += heavier
    }
  }

  ways
}

// For each light load, pools that client's weights with each other client's in turn, and expects
// that no way to split them brings both within the leeway.
fn check_light_loads(class: Sample, plan: Printout) {
  cards = plan.cards
  for client, card in cards {
    for round, row in card {
      (exercise, load) = lift_in(class, client, row) else continue
      if not is_short_by_more_than(class.leeway, row.weight, load) { continue }
      for other in 0..cards.size {
        if other == client { continue }
        (other_exercise, other_load) = lift_in(class, other, cards[other][round]) else continue
        var pooled = copy cards
        pooled[other][round].kit = []
        for way in all_ways(class, left_for(class, pooled, client, round), exercise, load) {
          if is_short_by_more_than(class.leeway, way.weight, load) { continue }
          best = heaviest(class, way.left, other_exercise, other_load) else continue
          expect is_short_by_more_than(class.leeway, best, other_load)
        }
      }
    }
  }
}

test "no load is below the leeway if that client and another could both be within it" {
  seed = each(0..600)
  class = drawn_or_lifting_class(seed)
  plan = printed_plan(class, seed % 5 * 100)
  check_light_loads(class, plan)
  check_notes(class, plan)
}
