import ./class_file { read_class }
import ./compromises { compromises }
import ./testing/every_plan { cost_of, least_of_all_plans }
import ./testing/planning { notes_of, pairs_moved, planned, rests_by_client }
import ./testing/samples { planted, sample }
import /test/saturdays { has_perfect_plan, like_saturday, saturday, shuffled, with_three_kinds }

// ---- Orders, starts and loads ----

test "stations are ordered so that muscles alternate" {
  stations = ["legs", "legs", "legs", "arms", "arms", "arms"]
  var file = "[class]\nlaps: 2\nmuscles: legs, arms\n[client Ann]\n[client Ben]\n"
  for at, muscle in stations { file.add("[station S{at}]\nworks: {muscle}\n") }
  plan = planned(file).plan
  expect rests_by_client(plan).sum() == 0
  expect every stop in 1..6 { stations[plan.order[stop]] != stations[plan.order[stop - 1]] }
}

const one_bar = """
  [class]
  laps: 2
  muscles: legs, back, core, chest
  [equipment]
  plates: 2 x 10, 2 x 1.25
  barbell: 1 x 20, takes plates
  [station Squat]
  works: legs
  needs: barbell
  [station Plank]
  works: core
  [station Push-up]
  works: chest
  [station Superman]
  works: back
  """

// Returns the barbell's weight each time that it changes in a lap.
fn bar_weights(file: Str) -> List<Text> {
  equipment = read_class(file).equipment
  var weights = planned(file).plan.rounds.map(round => "{round.pieces[0].weight(equipment)}")
  weights.dedup()
  if weights.size > 1 and weights.first() == weights.last() { _ = weights.pop() }
  weights.sorted()
}

fn squatting(loads: [Str]) -> Text {
  var file = Text(one_bar)
  for at, load in loads { file.add("\n[client C{at}]\nSquat: {load}") }
  file
}

test "clients with the same load follow one another" {
  expect bar_weights(squatting(["20", "40", "20", "40"])) == ["20.000", "40.000"]
}

test "a load is lightened to save changes, but only within the leeway" {
  file = squatting(["40", "42.5", "40", "40"])
  expect bar_weights(file) == ["40.000"]
  expect bar_weights(file.replace("laps: 2", "laps: 2\nleeway: 5%")) == ["40.000", "42.500"]
}

test "clients are staggered so that they never want the one bar at once" {
  file = squatting(["40", "40"])
    .replace("works: back", "works: back\nneeds: barbell")
    .replace("Squat: 40", "Squat: 40\nSuperman: 40")
  plan = planned(file).plan
  expect rests_by_client(plan).sum() == 0
  expect plan.rounds.all(round => round.pieces[0].side == [0])
}

// Of the barbell's many ways to make 55 kg, only the one that's all steel leaves enough for 90.
test "a bar that takes every kind leaves another bar the kinds that it needs" {
  file = """
    [class]
    leeway: 0%
    muscles: legs, arms
    [equipment]
    bumper plates: 2 x 10, 2 x 5, 2 x 2.5
    plates: 2 x 10, 2 x 5, 2 x 2.5
    steel plates: 2 x 10, 2 x 5, 2 x 2.5
    barbell: 1 x 20, takes bumper plates, takes plates, takes steel plates
    trap bar: 1 x 20, takes bumper plates, takes plates
    [station Curl]
    works: arms
    needs: barbell
    [station Deadlift]
    works: legs
    needs: trap bar
    [client Ann]
    Curl: 55
    Deadlift: 90
    [client Ben]
    Curl: 55
    Deadlift: 90
    """
  expect notes_of(planned(file)) == []
}

test "a rival draft has fewer rests or less compromise, or ties with one that changes plates" {
  seed = each(0..200)
  class = read_class(sample(seed, 1 + seed % 7, 1 + seed % 9, has_weights: true).file())
  choices = Choices(class)
  var rng = random.new(seed)
  start = anneal(class, choices, Draft(class), seed % 4 * 100, edit rng)
  better = search_orders(class, choices, start, 250, edit rng) else return
  kept = reduce_effort(class, choices, better, 200, edit rng)
  may_tie = lay_out(class, deal(class, choices, start.draft)).changes_plates()
  to_beat = (start.score.rests, start.score.compromise)
  for score in [better.score, kept.score] {
    found = (score.rests, score.compromise)
    expect found < to_beat or (may_tie and found == to_beat)
  }
}

// ---- Small classes, against every plan ----

test "a small class gets no more rests and alternatives than the best of all fair plans" {
  class = sample(each(0..40), 3, 2, has_weights: false)
  expect cost_of(planned(class.file()).plan) == least_of_all_plans(class)
}

// In these, sharing out the rests costs an alternative, unless the class is then rearranged.
test "sharing out three clients' rests costs no alternative that the best fair plan avoids" {
  class = sample(each(1001, 1175), 3, 3, has_weights: false)
  expect cost_of(planned(class.file()).plan) == least_of_all_plans(class)
}

test "a small class with weights gets no more rests than the best of all plans" {
  class = sample(each(0..60), 3, 2, has_weights: true)
  plan = planned(class.file()).plan
  expect rests_by_client(plan).sum() == least_of_all_plans(class) / 100
}

// ---- Classes with little equipment ----

test "a class with just enough equipment for one perfect plan gets no compromise" {
  set_time_limit(120s)
  seed = each(0..30)
  class = planted(seed, 4 + seed % 3, 4 + seed % 3 - seed % 2)
  expect compromises(planned(class.file())) is none
}

test "nobody rests in a full class that has just enough equipment" {
  set_time_limit(120s)
  plan = planned(planted(each(0..4), 8, 8).file()).plan
  expect rests_by_client(plan).sum() == 0
}

fn with_sections_reversed(file: Str) -> Text {
  file.split('[').list()[1..].reversed().map(section => "[{section}").join("")
}

// A search without `find_start` gave each of these a rest or two more, in one order or another.
// The counts are the fewest that much longer searches have found.
test "a crowded class gets as few rests whichever way its sections are listed" {
  set_time_limit(120s)
  (seed, fewest) = each((4, 24), (11, 19), (22, 3), (26, 20), (33, 16), (51, 21))
  file = sample(seed, 8, 8, has_weights: true).file()
  plan = planned(each(file, with_sections_reversed(file))).plan
  expect rests_by_client(plan).sum() == fewest
}

// Nobody has to rest, but only if the muscles alternate, and the clients are staggered so that the
// rower is always in use and never wanted twice. The stretch isn't offered at any station.
fn tight_class(clients: Int, needs_cones: Str, cones: Int) -> Text {
  var file = "[class]\nlaps: 2\nmuscles: legs, arms, back\n[equipment]\ncone: {cones}\nrower: 1\n"
  for half in ["Legs", "Arms"] {
    for at in 0..clients {
      file.add("[station {half} {at}]\nworks: {half}\n")
      if at == 0 { file.add("needs: rower\n") }
    }
  }

  file.add("[exercise Stretch]\nworks: back\n")
  for at in 0..clients { file.add("[client C{at}]\n") }
  file.replace("{needs_cones}]", "{needs_cones}]\nneeds: {cones} x cone")
}

test "a station with 50 cones makes nobody rest" {
  plan = planned(tight_class(8, "Legs 1", 50)).plan
  expect rests_by_client(plan).sum() == 0
}

test "a heap of small things makes nobody rest, wherever it's needed" {
  set_time_limit(120s)
  plan = planned(tight_class(each(6, 10), each("Arms 3", "Stretch"), each(20, 60))).plan
  expect rests_by_client(plan).sum() == 0
}

// ---- Classes like Saturday's ----

fn is_for_avoiding(note: Str) -> Bool { note.contains("(avoids ") }

test "Saturday has only the seven notes for what its clients avoid, and moves under 82 pairs" {
  set_time_limit(120s)
  approved = planned(saturday)
  notes = notes_of(approved)
  expect notes.filter(note => not is_for_avoiding(note)) == []
  expect notes.size == 7
  expect pairs_moved(approved) < 82
}

test "a shuffled Saturday has only the seven notes for avoiding, and moves under 82 pairs" {
  set_time_limit(120s)
  approved = planned(shuffled(saturday, each(0..6)))
  notes = notes_of(approved)
  expect notes.size == 7 and notes.all(note => is_for_avoiding(note))
  expect pairs_moved(approved) < 82
}

test "Saturday with three kinds of plates has only the seven notes for avoiding" {
  set_time_limit(120s)
  notes = notes_of(planned(with_three_kinds(shuffled(saturday, each(0..2)))))
  expect notes.size == 7 and notes.all(note => is_for_avoiding(note))
}

test "a class like Saturday's gets a perfect plan if trying every plan finds one" {
  set_time_limit(120s)
  file = like_saturday(each(0..24))
  if has_perfect_plan(read_class(file)) {
    expect notes_of(planned(file)).filter(note => not is_for_avoiding(note)) == []
  }
}

// Somebody is always at Twist, and Eve needs a second mat for her Glute bridge.
test "the model finds a perfect plan for Saturday, but not with one mat" {
  set_time_limit(120s)
  expect has_perfect_plan(read_class(saturday))
  expect not has_perfect_plan(read_class(saturday.replace("mat: 3", "mat: 1")))
}

// Ben's 17 kg takes two plates on each side of a handle, and one of them is a 5.
test "the model finds a perfect plan with three kinds, but not if the handles are too small" {
  file = with_three_kinds(saturday.cut_text("[client Cleo]").0)
  expect has_perfect_plan(read_class(file))
  (roomy, tight) = each(("2 a side", "1 a side"), ("none over 5", "none over 2.5"))
  expect not has_perfect_plan(read_class(file.replace(roomy, tight)))
}
