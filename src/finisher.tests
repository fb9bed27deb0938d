import ./class_file { read_class }
import ./planner { arrange }

const file = """
  [class]
  muscles: legs, back, chest, core
  movements: jumping
  finisher: Burpees, Push-up
  [station Superman]
  works: back
  alternatives:
  [exercise Burpees]
  works: legs, core
  movements: jumping
  [exercise Push-up]
  works: chest
  [exercise Crunch]
  works: core
  [client Ann]
  avoid:
  """

fn finishes(text: Str) -> List<Text> {
  approved = arrange(read_class(text), 0)
  approved.plan.finishers.map(
    given => given.map(at => approved.class.exercises[at].name) else "rest"
  )
}

test "a client gets the first finisher that they don't avoid" {
  (avoids, finish) = each(
    ("", "Burpees"),
    ("Push-up", "Burpees"),
    ("jumping", "Push-up"),
    ("Burpees", "Push-up"),
    ("Push-up, jumping", "rest"),
  )
  expect finishes(file.replace("avoid:", "avoid: {avoids}")) == [finish]
}

test "a client's finisher works none of the muscles of their last round" {
  (works, finish) = each(("legs", "Push-up"), ("back, core", "Push-up"), ("chest, legs", "rest"))
  expect finishes(file.replace("works: back", "works: {works}")) == [finish]
}

test "a station can't be its own finisher" {
  expect finishes(file.replace("Burpees, Push-up", "Superman")) == ["rest"]
}

test "a finisher follows the alternative or the rest that a client was given, and not the station" {
  avoiding = file.replace("avoid:", "avoid: Superman")
  expect finishes(avoiding.replace("alternatives:", "alternatives: Crunch")) == ["Push-up"]
  expect finishes(avoiding.replace("works: back", "works: legs")) == ["Burpees"]
}

test "a finisher follows each client's own last round, and not their first, after any laps" {
  text = file.replace("[class]", "[class]\nlaps: {each(1, 2, 3)}")
    + "\n[client Ben]\n[station Wall sit]\nworks: legs"
  expect finishes(text) == ["Push-up", "Burpees"]
}
