import random
import ./class_file { read_class }
import ./planner { arrange }
import ./testing/planning { plan_text }
import ./testing/printout { read_printout }
import ./testing/samples { Sample, SampleClient, SampleExercise, sample }

const file = """
  [class]
  muscles: legs, back, chest, core
  movements: jumping
  finisher: Burpees, Push-up
  [station Superman]
  works: back
  alternatives:
  [exercise Burpees]
  works: legs, core
  movements: jumping
  [exercise Push-up]
  works: chest
  [exercise Crunch]
  works: core
  [client Ann]
  avoid:
  """

fn finishes(text: Str) -> List<Text> {
  approved = arrange(read_class(text), 0)
  approved.plan.finishers.map(
    given => given.map(at => approved.class.exercises[at].name) else "rest"
  )
}

test "a client gets the first finisher that they don't avoid" {
  (avoids, finish) = each(
    ("", "Burpees"),
    ("Push-up", "Burpees"),
    ("jumping", "Push-up"),
    ("Burpees", "Push-up"),
    ("Push-up, jumping", "rest"),
  )
  expect finishes(file.replace("avoid:", "avoid: {avoids}")) == [finish]
}

test "a client's finisher works none of the muscles of their last round" {
  (works, finish) = each(("legs", "Push-up"), ("back, core", "Push-up"), ("chest, legs", "rest"))
  expect finishes(file.replace("works: back", "works: {works}")) == [finish]
}

test "a station can't be its own finisher" {
  expect finishes(file.replace("Burpees, Push-up", "Superman")) == ["rest"]
}

test "a finisher follows the alternative or the rest that a client was given, and not the station" {
  avoiding = file.replace("avoid:", "avoid: Superman")
  expect finishes(avoiding.replace("alternatives:", "alternatives: Crunch")) == ["Push-up"]
  expect finishes(avoiding.replace("works: back", "works: legs")) == ["Burpees"]
}

test "a finisher follows each client's own last round, and not their first, after any laps" {
  text = file.replace("[class]", "[class]\nlaps: {each(1, 2, 3)}")
    + "\n[client Ben]\n[station Wall sit]\nworks: legs"
  expect finishes(text) == ["Push-up", "Burpees"]
}

// Picks up to three exercises for a finisher, and has them need no equipment.
fn draw_finisher(edit class: Sample, seed: Int) -> List<SampleExercise> {
  var rng = random.stream(seed, 3)
  finisher = rng.sample(class.exercises, min(rng.between(1, 3), class.exercises.size))
  for edit exercise in class.exercises {
    if not finisher.has(exercise) { continue }
    exercise.needs = []
    for edit person in class.clients { _ = person.loads.swap_remove(exercise.name) }
  }

  finisher
}

fn why_not_finish(person: SampleClient, just_worked: [Text], exercise: SampleExercise) -> Text? {
  if person.avoided(exercise) is some(name) { return "avoids {name}" }
  "it would work {try exercise.muscles.first_where(it => just_worked.has(it))} twice in a row"
}

// Writes the finisher on a plan that has none, as the trainer would by hand.
fn finish_by_hand(class: Sample, finisher: [SampleExercise], plan: Str) -> Text {
  cards = read_printout(class, plan).cards
  first = finisher[0].name
  var parts = plan.trim_end().split_text("\n\n").map(part => Text(part))
  parts[0] += ", then {first}"
  old_notes = if parts[2].starts_with("NOTES") { parts.remove(2) } else { "" }

  var notes = List<Text>()
  for client, person in class.clients {
    last = cards[client][class.stations - 1].exercise
    worked = if last is some(at) { class.exercises[at].muscles } else { List<Text>() }
    given = finisher.first_where(exercise => why_not_finish(person, worked, exercise) is none)?.name
    parts[parts.size - class.clients.size + client] += "\n  Finish with {given else "a rest"}."
    for note in old_notes.lines() {
      if note.starts_with("  {person.name},") { notes.push(note) }
    }

    if why_not_finish(person, worked, finisher[0]) is some(why) {
      notes.push("  {person.name}, finisher: {given else "REST"} in place of {first} ({why})")
    }
  }

  if not notes.is_empty() { parts.insert(2, "NOTES\n{notes.join("\n")}") }
  parts.join("\n\n") + "\n"
}

test "a finisher adds to the heading, the notes and each card, and changes nothing else" {
  seed = each(0..500)
  var class = sample(seed, 1 + seed % 7, 1 + seed % 9, has_weights: true)
  finisher = draw_finisher(edit class, seed)
  if each(false, true) { class = class.with_kinds(seed) }
  line = "finisher: {finisher.map(exercise => exercise.name).join(", ")}"
  with_line = class.file().replace("[class]", "[class]\n{line}")
  steps = seed % 4 * 50
  expect plan_text(with_line, steps)
    == finish_by_hand(class, finisher, plan_text(class.file(), steps))
}
