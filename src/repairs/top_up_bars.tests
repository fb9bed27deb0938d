import ../class_file { read_class }
import ../testing/gym { never_out, run_class }
import ../testing/obstacles { lift_in }
import ../testing/planning { planned, printed_plan }
import ../testing/printout { Printout, Thing }
import ../testing/samples { Sample, drawn_or_lifting_class }

// The items are the 5s, the 1s and the handles.
fn curling(plates: Str, limits: Str = "") -> Class {
  read_class("""
    [class]
    muscles: arms
    [equipment]
    plates: {plates}
    handle: 3 x 2, takes plates, {limits}
    [station Curl]
    works: arms
    needs: 2 x handle
    [client Ann]
    Curl: 20
    [client Ben]
    Curl: 16
    """)
}

fn round_of(users: [Size?], side: [Size]) -> Round {
  Round { exercises: [0, 0], pieces: users.map(user => Piece { item: 2, stop: 0, user, side }) }
}

// Ann holds the first two handles, and then Ben holds the last two. Each begins with a 1 a side.
fn two_rounds() -> List<Round> { [round_of([0, 0, none], [1]), round_of([none, 1, 1], [1])] }

// Each is the plates, the handles' limits, and what should end up on each side.
const top_ups: List<(Text, Text, List<Size>)> = [
  ("6 x 5, 30 x 1", "", [0, 1, 1]),
  ("6 x 5, 11 x 1", "", [0, 1]),
  ("5 x 5, 12 x 1", "", [1, 1]),
  ("6 x 5, 30 x 1", "2 a side", [0, 1]),
]

test "handles that have to match all get the same plates, up to their lightest user's load" {
  (plates, limits, side) = top_ups[each(0..top_ups.size)]
  class = curling(plates, limits)
  var rounds = two_rounds()
  top_up_bars(class, edit rounds)
  expect rounds == [round_of([0, 0, none], side), round_of([none, 1, 1], side)]
}

test "handles that have to match get no plates if one of them is changed" {
  var rounds = two_rounds()
  rounds[1].pieces[0].side = []
  before = copy rounds
  top_up_bars(curling("6 x 5, 30 x 1"), edit rounds)
  expect rounds == before
}

test "a bar that two clients share isn't left light while plates lie in the pile" {
  file = """
    [class]
    laps: 2
    muscles: legs, back, chest, core
    [equipment]
    plates: 2 x 20, 2 x 15, 4 x 10, 4 x 5, 6 x 2.5, 2 x 1.25
    barbell: 2 x 20, takes plates
    [station Squat]
    works: legs
    needs: barbell
    [station Row]
    works: back
    needs: barbell
    [station Press]
    works: chest
    needs: barbell
    [station Plank]
    works: core
    [client Ann]
    Squat: 90
    Row: 87.5
    Press: 102.5
    [client Ben]
    Squat: 87.5
    Row: 87.5
    Press: 102.5
    """
  approved = planned(file)
  press = approved.class.exercises.find_where(exercise => exercise.name == "Press")
  for client in 0..2 {
    round = approved.plan.rounds.find_where(round => round.exercises[client] == press)
      else panic("everyone presses")
    expect approved.weighted_pieces(client, round)[0].weight(approved.class.equipment) >= 100
  }
}

// One client's bars in one round, and how far they're under that client's load.
data Lift { bars: List<Thing>, under: F64 }

fn lifts_in(class: Sample, plan: Printout) -> List<Lift> {
  var lifts = List<Lift>()
  for client, person in class.clients {
    for row in plan.cards[client] {
      (_, load) = lift_in(class, client, row) else continue
      bars = row.kit.filter(thing => class.sleeves.has(thing.gear(class.unit)))
      if not bars.is_empty() { lifts.push(Lift { bars, under: load - row.weight }) }
    }
  }

  lifts
}

// Expects that no plate from the pile could be added at set-up to a bar that's never changed, along
// with all the bars that have to match it.
fn check_unchanged_bars(class: Sample, plan: Printout) {
  unused = never_out(class, plan)
  lifts = lifts_in(class, plan)
  for lift in lifts {
    var names = Set.of(lift.bars.map(bar => bar.name)), under = lift.under
    for _ in lifts {
      for other in lifts.filter(it => it.bars.any(bar => names.has(bar.name))) {
        names.extend(other.bars.map(bar => bar.name))
        under = min(under, other.under)
      }
    }

    if names.any(name => plan.changes_plates_on(name)) { continue }
    bar = lift.bars[0]
    sleeve = class.sleeves.get(bar.gear(class.unit)) else panic("a bar has a sleeve")
    if bar.side.size == sleeve.a_side { continue }
    for plate in unused.filter(it => sleeve.fits(it.gear, it.weight)) {
      expect plate.owned < 2 * names.size or 2.0 * plate.weight > under
    }
  }
}

test "a bar that's never changed has each plate from the pile that its users can take" {
  seed = each(0..500)
  var class = drawn_or_lifting_class(seed)
  for edit stock in class.stock { stock.owned *= 1 + seed % 2 }
  plan = printed_plan(class, seed % 5 * 100)
  check_unchanged_bars(class, plan)
  run_class(class, plan)
}
