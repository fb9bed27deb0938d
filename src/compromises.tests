import ./class_file { read_class }
import ./planner { arrange }
import ./testing/planning { printed_plan }
import ./testing/samples { drawn_class }
import ./testing/true_notes { check_notes }

const file = """
  [class]
  muscles: legs, core
  movements: hinge
  [equipment]
  kettlebell: 1 x 16, 1 x 12
  [station Swing]
  works: legs
  movements: hinge
  needs: kettlebell
  [exercise Lunge]
  works: legs
  [client Ann]
  Swing: 16
  """

fn notes_with(before: Str, after: Str) -> Text {
  notes = compromises(arrange(read_class(file.replace(before, after)), 0)) else return "none"
  notes.trim_prefix("NOTES\n").trim()
}

test "there are no notes when loads are within the leeway" {
  expect notes_with("Swing: 16", each("Swing: 16", "Swing: 17.5")) == "none"
}

test "an alternative comes with its reason" {
  (before, after, reason) = each(
    ("Swing: 16", "Swing: 16\navoid: hinge", "avoids hinge"),
    ("Swing: 16", "", "no load is set"),
    ("Swing: 16", "Swing: 8", "no equipment suits"),
    ("Swing: 16", "Swing: 32", "the weights are much too light"),
  )
  expect notes_with(before, after) == "Ann, round 1: Lunge in place of Swing ({reason})"
}

test "a light load comes with its reason" {
  expect notes_with("Swing: 16", "Swing: 20")
    == "Ann, round 1: Swing is light, at 16 kg (no weight is nearer)"
}

test "clients who share a station share out its weights" {
  expect notes_with("Swing: 16", "Swing: 16\n[client Ben]\nSwing: 16\n[client Cleo]\nSwing: 16")
      .lines()
    == [
      "Ben, round 1: Swing is light, at 12 kg (heavier weights are in use)",
      "  Cleo, round 1: Lunge in place of Swing (the equipment is in use)",
    ]
}

test "a rest stands out" {
  expect notes_with("[exercise Lunge]", "[station Lunge]")
    == "Ann, round 2: REST in place of Lunge (it would work legs twice in a row)"
}

fn notes_on_squats(equipment: Str, clients: Str) -> Text? {
  head = "[class]\nmuscles: legs\n[station Squat]\nworks: legs\nneeds: barbell\n"
  compromises(arrange(read_class("{head}[equipment]\n{equipment}\n{clients}"), 0))
}

test "a light load is the heaviest that the others' plates leave" {
  equipment = "plates: 2 x 20, 2 x 10, 2 x 5, 2 x 2.5, 4 x 1.25\nbarbell: 2 x 20, takes plates"
  expect notes_on_squats(equipment, "[client Ann]\nSquat: 60\n[client Ben]\nSquat: 100")
    == "NOTES\n  Ben, round 1: Squat is light, at 60 kg (heavier weights are in use)\n"
}

test "a weight is nearer even if it's by less than a percent" {
  clients = "[client Ann]\nSquat: 200\n[client Ben]\nSquat: 200"
  expect notes_on_squats("barbell: 1 x 151, 1 x 150", clients)?.lines() == [
    "NOTES",
    "  Ann, round 1: Squat is light, at 151 kg (no weight is nearer)",
    "  Ben, round 1: Squat is light, at 150 kg (heavier weights are in use)",
  ]
}

test "an alternative that's a little light comes before half of the load" {
  text = file
    .replace("[exercise Lunge]", "[exercise Lunge]\nneeds: kettlebell")
    .replace("Swing: 16", "Swing: 32\nLunge: 18")
  expect compromises(arrange(read_class(text), 0))?.lines() == [
    "NOTES",
    "  Ann, round 1: Lunge in place of Swing (the weights are much too light)",
    "  Ann, round 1: Lunge is light, at 16 kg (no weight is nearer)",
  ]
}

test "a finisher's note gives what the client avoids, or else the muscle that they just worked" {
  (avoids, reason) = each(("", "it would work legs twice in a row"), ("Lunge", "avoids Lunge"))
  text = file.replace("[class]", "[class]\nfinisher: Lunge, Crunch")
    + "\navoid: {avoids}\n[exercise Crunch]\nworks: core"
  expect compromises(arrange(read_class(text), 0))
    == "NOTES\n  Ann, finisher: Crunch in place of Lunge ({reason})\n"
}

test "the notes give every rest, alternative and light load, each with its true reason" {
  seed = each(0..3000)
  class = drawn_class(seed)
  check_notes(class, printed_plan(class, if seed < 400 { seed % 4 * 100 } else { seed % 4 * 10 }))
}
