import ./class_file { read_class }
import ./search { arrange }

const file = """
  [class]
  muscles: legs, core
  movements: hinge
  [equipment]
  kettlebell: 1 x 16, 1 x 12
  [station Swing]
  works: legs
  movements: hinge
  needs: kettlebell
  [exercise Lunge]
  works: legs
  [client Ann]
  Swing: 16
  """

fn notes_with(before: Str, after: Str) -> Text {
  notes = compromises(arrange(read_class(file.replace(before, after)), 0)) else return "none"
  notes.trim_prefix("NOTES\n").trim()
}

test "there are no notes when loads are within the leeway" {
  expect notes_with("Swing: 16", each("Swing: 16", "Swing: 17.5")) == "none"
}

test "an alternative comes with its reason" {
  (before, after, reason) = each(
    ("Swing: 16", "Swing: 16\navoid: hinge", "avoids hinge"),
    ("Swing: 16", "", "no load is set"),
    ("Swing: 16", "Swing: 8", "no equipment suits"),
    ("Swing: 16", "Swing: 32", "the weights are much too light"),
  )
  expect notes_with(before, after) == "Ann, round 1: Lunge in place of Swing ({reason})"
}

test "so does a light load" {
  expect notes_with("Swing: 16", "Swing: 20")
    == "Ann, round 1: Swing is light, at 16 kg (no weight is nearer)"
}

test "clients who share a station share out its weights" {
  expect notes_with("Swing: 16", "Swing: 16\n[client Ben]\nSwing: 16\n[client Cleo]\nSwing: 16")
      .lines()
    == [
      "Ben, round 1: Swing is light, at 12 kg (heavier weights are in use)",
      "  Cleo, round 1: Lunge in place of Swing (the equipment is in use)",
    ]
}

test "a rest stands out" {
  expect notes_with("[exercise Lunge]", "[station Lunge]")
    == "Ann, round 2: REST in place of Lunge (it would work legs twice in a row)"
}
