import random
import ./testing/gym { never_out, run_class }
import ./testing/obstacles { heaviest, is_short_by_more_than, left_for, lift_in, obstacle }
import ./testing/planning { plan_text, printed_plan }
import ./testing/printout { CardRow, Printout, Thing, read_printout }
import ./testing/samples { Sample, SampleClient, SampleExercise, Stock, lifting_class, sample }
import ./testing/true_notes { check_notes }

// A way to make a client's weights. `left` is the stock that it leaves.
data Way { weight: F64, plates: Int, left: List<Stock> }

fn Way.with_pair(self, at: Size, bars: Int) -> Way {
  var left = copy @left
  left[at].owned -= 2 * bars
  Way { weight: @weight + 2.0 * left[at].weight, plates: @plates + 1, left }
}

// Returns every way to make the exercise's weights from `stock`, up to the load.
fn all_ways(class: Sample, stock: [Stock], exercise: SampleExercise, load: F64) -> List<Way> {
  (count, gear) = exercise.needs[0]
  var ways = List<Way>()
  for at, size in stock {
    if size.gear != gear or size.owned < count or size.weight > load { continue }
    var left = copy stock
    left[at].owned -= count
    ways.push(Way { weight: size.weight, plates: 0, left })
  }

  sleeve = class.sleeves.get(gear) else return ways
  for at, plate in stock {
    if not sleeve.fits(plate.gear, plate.weight) { continue }
    var heavier = copy ways
    for _ in 0..plate.owned / (2 * count) {
      heavier = heavier.map(way => way.with_pair(at, count))
      heavier.retain(way => way.weight <= load and way.plates <= (sleeve.a_side else way.plates))
      ways += heavier
    }
  }

  ways
}

// For each light load, pools that client's weights with each other client's in turn, and expects
// that no way to split them brings both within the leeway.
fn check_light_loads(class: Sample, plan: Printout) {
  cards = plan.cards
  for client, card in cards {
    for round, row in card {
      (exercise, load) = lift_in(class, client, row) else continue
      if not is_short_by_more_than(class.leeway, row.weight, load) { continue }
      for other in 0..cards.size {
        if other == client { continue }
        (other_exercise, other_load) = lift_in(class, other, cards[other][round]) else continue
        var pooled = copy cards
        pooled[other][round].kit = []
        for way in all_ways(class, left_for(class, pooled, client, round), exercise, load) {
          if is_short_by_more_than(class.leeway, way.weight, load) { continue }
          best = heaviest(class, way.left, other_exercise, other_load) else continue
          expect is_short_by_more_than(class.leeway, best, other_load)
        }
      }
    }
  }
}

fn rests_on(card: [CardRow]) -> Int { card.count(row => row.exercise is none) }

// Has each client with two fewer rests sit out in turn, and expects that it lets nobody work.
fn check_rests(class: Sample, plan: Printout) {
  cards = plan.cards
  for client, card in cards {
    for round, row in card {
      if row.exercise is not none { continue }
      for other in 0..cards.size {
        if rests_on(cards[other]) > rests_on(card) - 2 { continue }
        var swapped = copy cards
        swapped[other][round].kit = []
        for at in class.offered_at(row.station) {
          expect obstacle(class, swapped, client, round, at) is not none
        }
      }
    }
  }
}

// What never leaves the pile could be set up for one client before the class, with no change.
fn check_loads(class: Sample, plan: Printout) {
  unused = never_out(class, plan)
  for client, person in class.clients {
    for row in plan.cards[client] {
      exercise = class.exercises[row.exercise else continue]
      load = person.loads.get(exercise.name) else continue
      weight = heaviest(class, unused, exercise, load) else continue
      expect row.weight >= weight
    }
  }
}

// One client's bars in one round, and how far they're under that client's load.
data Lift { bars: List<Thing>, under: F64 }

fn lifts_in(class: Sample, plan: Printout) -> List<Lift> {
  var lifts = List<Lift>()
  for client, person in class.clients {
    for row in plan.cards[client] {
      (_, load) = lift_in(class, client, row) else continue
      bars = row.kit.filter(thing => class.sleeves.has(thing.gear(class.unit)))
      if not bars.is_empty() { lifts.push(Lift { bars, under: load - row.weight }) }
    }
  }

  lifts
}

// Expects that no plate from the pile could be added at set-up to a bar that's never changed, along
// with all the bars that have to match it.
fn check_unchanged_bars(class: Sample, plan: Printout) {
  unused = never_out(class, plan)
  lifts = lifts_in(class, plan)
  for lift in lifts {
    var names = Set.of(lift.bars.map(bar => bar.name)), under = lift.under
    for _ in lifts {
      for other in lifts.filter(it => it.bars.any(bar => names.has(bar.name))) {
        names.extend(other.bars.map(bar => bar.name))
        under = min(under, other.under)
      }
    }

    if names.any(name => plan.changes_plates_on(name)) { continue }
    bar = lift.bars[0]
    sleeve = class.sleeves.get(bar.gear(class.unit)) else panic("a bar has a sleeve")
    if bar.side.size == sleeve.a_side { continue }
    for plate in unused.filter(it => sleeve.fits(it.gear, it.weight)) {
      expect plate.owned < 2 * names.size or 2.0 * plate.weight > under
    }
  }
}

// Each seed is tried with plain plates, and then with kinds and sleeves.
fn drawn_class(seed: Int) -> Sample {
  class = sample(seed, 1 + seed % 7, 1 + seed % 9, has_weights: true)
  if each(false, true) { class.with_kinds(seed) } else { class }
}

test "following the printed plan keeps every rule" {
  seed = each(0..400)
  class = drawn_class(seed)
  run_class(class, printed_plan(class, seed % 4 * 400))
}

test "the notes give every rest, alternative and light load, each with its true reason" {
  seed = each(0..3000)
  class = drawn_class(seed)
  check_notes(class, printed_plan(class, if seed < 400 { seed % 4 * 100 } else { seed % 4 * 10 }))
}

test "nobody rests where a client with two fewer rests could rest in their place" {
  seed = each(0..1500)
  class = drawn_class(seed)
  check_rests(class, printed_plan(class, seed % 4 * 50))
}

fn drawn_or_lifting_class(seed: Int) -> Sample {
  if each(false, true) {
    drawn_class(seed)
  } else {
    lifting_class(seed, 1 + seed % 4, 2 + seed % 3)
  }
}

test "no load is below the leeway if that client and another could both be within it" {
  seed = each(0..600)
  class = drawn_or_lifting_class(seed)
  plan = printed_plan(class, seed % 5 * 100)
  check_light_loads(class, plan)
  check_notes(class, plan)
}

// The floor is laid out greedily, so on rare occasions one more piece does lead to more changes,
// and the lighter load stays. Seed 7069 is such a class.
test "nobody's load is lighter than one that could be made from what never leaves the pile" {
  seed = each(0..2000)
  var class = drawn_class(seed)
  for edit stock in class.stock { stock.owned *= 1 + seed % 5 }
  check_loads(class, printed_plan(class, seed % 4 * 100))
}

test "a bar that's never changed has each plate from the pile that its users can take" {
  seed = each(0..500)
  var class = drawn_or_lifting_class(seed)
  for edit stock in class.stock { stock.owned *= 1 + seed % 2 }
  plan = printed_plan(class, seed % 5 * 100)
  check_unchanged_bars(class, plan)
  run_class(class, plan)
}

// Picks up to three exercises for a finisher, and has them need no equipment.
fn draw_finisher(edit class: Sample, seed: Int) -> List<SampleExercise> {
  var rng = random.stream(seed, 3)
  finisher = rng.sample(class.exercises, min(rng.between(1, 3), class.exercises.size))
  for edit exercise in class.exercises {
    if not finisher.has(exercise) { continue }
    exercise.needs = []
    for edit person in class.clients { _ = person.loads.swap_remove(exercise.name) }
  }

  finisher
}

fn why_not_finish(person: SampleClient, just_worked: [Text], exercise: SampleExercise) -> Text? {
  if person.avoided(exercise) is some(name) { return "avoids {name}" }
  "it would work {try exercise.muscles.first_where(it => just_worked.has(it))} twice in a row"
}

// Writes the finisher on a plan that has none, as the trainer would by hand.
fn finish_by_hand(class: Sample, finisher: [SampleExercise], plan: Str) -> Text {
  cards = read_printout(class, plan).cards
  first = finisher[0].name
  var parts = plan.trim_end().split_text("\n\n").map(part => Text(part))
  parts[0] += ", then {first}"
  old_notes = if parts[2].starts_with("NOTES") { parts.remove(2) } else { "" }

  var notes = List<Text>()
  for client, person in class.clients {
    last = cards[client][class.stations - 1].exercise
    worked = if last is some(at) { class.exercises[at].muscles } else { List<Text>() }
    given = finisher.first_where(exercise => why_not_finish(person, worked, exercise) is none)?.name
    parts[parts.size - class.clients.size + client] += "\n  Finish with {given else "a rest"}."
    for note in old_notes.lines() {
      if note.starts_with("  {person.name},") { notes.push(note) }
    }

    if why_not_finish(person, worked, finisher[0]) is some(why) {
      notes.push("  {person.name}, finisher: {given else "REST"} in place of {first} ({why})")
    }
  }

  if not notes.is_empty() { parts.insert(2, "NOTES\n{notes.join("\n")}") }
  parts.join("\n\n") + "\n"
}

test "a finisher adds to the heading, the notes and each card, and changes nothing else" {
  seed = each(0..500)
  var class = sample(seed, 1 + seed % 7, 1 + seed % 9, has_weights: true)
  finisher = draw_finisher(edit class, seed)
  if each(false, true) { class = class.with_kinds(seed) }
  line = "finisher: {finisher.map(exercise => exercise.name).join(", ")}"
  file = class.file().replace("[class]", "[class]\n{line}")
  steps = seed % 4 * 50
  expect plan_text(file, steps) == finish_by_hand(class, finisher, plan_text(class.file(), steps))
}
