const tuesday: Str = embed "../examples/tuesday.txt"

test "the example is read" {
  class = read_class(tuesday)
  expect class.title == "Tuesday morning" and class.laps == 3
  expect class.unit == "kg" and class.leeway == 10
  expect class.exercises[3] == Exercise {
    name: "Shoulder press",
    muscles: ["shoulders"],
    movements: ["overhead"],
    needs: [Need { gear: 3, count: 2 }],
  }

  expect class.clients[2].avoids == ["squat", "jumping"]
  expect class.clients[3].loads.get(0) == 42.5 and class.clients[2].loads.get(0) is none
}

test "a station that lists no alternatives gets the spare exercises for its first muscle" {
  expect read_class(tuesday).stations.map(station => station.alternatives)
    == [[6, 7], [6, 7], [9], [8], [], [10]]
  without = tuesday.replace("needs: barbell, bench", "needs: barbell, bench\nalternatives:")
  expect read_class(without).stations[2].alternatives.is_empty()
}

test "a name that's both a movement and an exercise rules out both" {
  class = read_class("""
    [client Ann]
    avoid: SQUAT
    [station Squat]
    works: Legs
    [station Wall sit]
    works: legs
    movements: Squat
    [class]
    muscles: legs
    movements: squat
    """)
  expect class.exercises.all(exercise => class.clients[0].objection(exercise) is not none)
  expect class.exercises[0].shared_muscle(class.exercises[1]) == "legs"
}

// Each is a change to the example, and the start of the message that it should get.
const slips: List<(Text, Text, Text)> = [
  ("avoid: overhead", "avoid: overhed", "'overhed' isn't an exercise or one of the movements"),
  ("avoid: overhead", "aviod: overhead", "'aviod' isn't a station or an exercise"),
  ("movements: overhead", "movements: overhed", "'overhed' isn't one of the movements"),
  ("movements: overhead", "movement: overhead", "'movement' doesn't belong here"),
  ("works: back", "works: bak", "'bak' isn't one of the muscles"),
  ("works: back", "", "say which muscles it works"),
  ("needs: barbell, bench", "needs: barbell, rack", "'rack' isn't in [equipment]"),
  ("needs: barbell, bench", "needs: barbell, plates", "'plates' needs a count, as in '2 x plates'"),
  ("needs: barbell, bench", "needs: 2 mats", "'2 mats' needs a count, as in '2 x dumbbells'"),
  ("needs: barbell, bench", "needs: barbell, 2 x plates", "only one of these may have a weight"),
  ("needs: barbell, bench", "needs: bench, bench", "'bench' is listed twice"),
  ("needs: barbell, bench", "needs: 0 x barbell", "an exercise needs at least 1"),
  ("squat, Glute bridge", "squat, Bridge", "'Bridge' isn't a station or an exercise"),
  ("Back squat: 60", "Back squat: 60 lb", "'60 lb' isn't a weight in kg"),
  ("Back squat: 60", "Plank: 60", "'Plank' needs no weights"),
  ("[client Ben]", "[client ANN]", "'ANN' is already on line"),
  ("[client Ben]", "[client]", "expected a name"),
  ("[client Ben]", "[customer Ben]", "a heading begins with"),
  ("[client Ben]", "[equipment]", "there's already a [equipment] section"),
  ("[exercise Plank]", "[exercise back squat]", "'back squat' is already on line"),
  ("[exercise Plank]", "[exercise Avoid]", "an exercise's name can't"),
  ("laps: 3", "laps: 0", "a class has at least one lap"),
  ("laps: 3", "unit: stone", "the unit is kg or lb"),
  ("laps: 3", "leeway: 5", "the leeway is a whole percentage"),
  ("laps: 3", "leeway: 101%", "the leeway is a whole percentage"),
  ("[client ", "[exercise ", "the file has no [client] section"),
  ("[station ", "[exercise ", "the file has no [station] section"),
]

test "a slip is refused, and named" {
  (right, wrong, message) = slips[each(0..slips.size)]
  _ = read_class(tuesday.replace(right, wrong)) catch mistake {
    expect mistake.message.starts_with(message)
    return
  }

  expect false
}

test "a single station can't be lapped" {
  expect read_class(
    "[class]\nlaps: 2\nmuscles: core\n[station Plank]\nworks: core\n[client Ann]"
  ) fails Mistake { line: 2, .. }
}

test "a damaged file is read or refused" (position: u16, new_byte: u8?) {
  var bytes = copy tuesday.bytes
  at = Int(position) % bytes.size
  if new_byte is some(byte) { bytes[at] = byte } else { bytes.truncate(at) }
  _ = read_class(bytes.utf8_lossy()) catch _ { return }
}

test "a comment that's ended by Shift+Return doesn't hide what a client avoids" {
  class = read_class(tuesday.replace("avoid: overhead", "# sore shoulder\u{2028}avoid: overhead"))
  expect class.clients[0].avoids == ["overhead"]
}

const singulars: List<Text> = ["dumbbell", "leg press", "LEG PRESS", "Cross", "steps box", "X"]
const plurals: List<Text> = ["dumbbells", "CONES", "ringS", "press ups", "leg presses", "S"]

test "a need is as many pieces as its count, and only a singular may leave the count out" {
  name = (singulars + plurals)[each(0..singulars.size + plurals.size)]
  (written, count) = each(("", 1), ("1 x ", 1), ("2x", 2), ("3 × ", 3))
  owned = each(name, name.lower_ascii().trim_suffix("s") + "s", "{name}s")
  needs = each("{written}{name}", "mat, {written}{name}", "{written}{name} , 2 x mats # pair")
  file = """
    [{each("station", "exercise")} Curl]
    needs: {needs}
    works: arms
    [equipment]
    {owned}: {each("4", "4 x 6", "4 x 2, takes plates")}
    mat: 2
    [class]
    muscles: arms
    [station Push-up]
    works: arms
    [client Ann]
    """
  if written.is_empty() and plurals.has(name) {
    expect read_class(file) fails Mistake {
      line: 2,
      message: "'{name}' needs a count, as in '2 x {name}' or '1 x {name}'",
    }
  } else {
    expect read_class(file).exercises[0].needs.has(Need { gear: 0, count })
  }
}

test "a named kind may be needed by an alternative alone, and 'plate' doesn't name it" {
  file = tuesday.replace("[equipment]", "[equipment]\nbumper plates: 2 x 10")
    + "[exercise Halo]\nworks: core\nneeds: "
  expect read_class(file + each("Bumper plate", "2 x bumper plates")).exercises
      .last()?.needs[0].gear
    == 0
  expect read_class(file + "plate") fails Mistake {
    message: "no bar takes 'bumper plates'; add 'takes bumper plates' to a bar's line",
    ..,
  }
}

// The line is the file's third.
fn with_finisher(names: Str) -> Text {
  tuesday.replace("laps: 3", "laps: 3\nfinisher: {names}")
    + "[station Star jumps]\nworks: legs\nneeds:\n"
}

test "a finisher lists stations and exercises, best first, in any capitals" {
  class = read_class(with_finisher("STAR JUMPS, push-up, Star jumps"))
  expect class.finisher.map(at => class.exercises[at].name) == ["Star jumps", "Push-up"]
}

test "a finisher line with no names is the same as none" {
  expect read_class(with_finisher(each("", " , ", "# Push-up")))
    == read_class(with_finisher("").replace("finisher:", ""))
}

test "a finisher that needs equipment or isn't an exercise is refused, wherever it's listed" {
  (name, message) = each(
    ("plank", "'Plank' needs equipment, so it can't be a finisher"),
    ("Back squat", "'Back squat' needs equipment, so it can't be a finisher"),
    ("Burpies", "'Burpies' isn't a station or an exercise"),
    ("jumping", "'jumping' isn't a station or an exercise"),
  )
  names = each("{name}", "{name}, Push-up", "Push-up, {name}")
  expect read_class(with_finisher(names)) fails Mistake { line: 3, message }
}
