import ./sections { Mistake }

fn equipment_of(lines: Str) -> Equipment {
  read_equipment(sections.split("[equipment]\n{lines}")[0].entries, "kg")
}

test "each role is told from how its line is written" {
  equipment = equipment_of(
    "bench: 2\nbarbell: 1 x 20 kg, takes plates\nPlates: 4x2.5, 2 × 10\nkettlebell: 0 X 12KG"
  )
  expect equipment.gear.map(gear => gear.role) == [:device, :bar, :plate, :weight]
  expect equipment.plate_sizes() == 2
  expect equipment.items == [
    Item { gear: 2, weight: 10, owned: 2 },
    Item { gear: 2, weight: 2.5, owned: 4 },
    Item { gear: 0, weight: 0, owned: 2 },
    Item { gear: 1, weight: 20, owned: 1 },
    Item { gear: 3, weight: 12, owned: 0 },
  ]
}

test "gear is found in the singular or the plural" {
  equipment = equipment_of("dumbbells: 2 x 5\nmat: 1")
  expect find_gear(equipment, "Dumbbell") == 0 and find_gear(equipment, "mats") == 1
  expect find_gear(equipment, "bench") is none
}

test "a line that could be misread is refused" {
  line = each(
    "plates: 4 x 2,5",
    "plates: 4",
    "plates: 4 x 10 lb",
    "plates: 4 x 0",
    "plates: 4 x -5",
    "plates: 4 x 1.0625",
    "plates: 4 x 10001",
    "plates: 10001 x 5",
    "plates: 99999999999999999999 x 5",
    "plates: 2 x 5, 2 x 5.0",
    "plates: 2 x 5, takes plates",
    "barbell: 1, takes plates",
    "barbell: takes plates",
    "bench:",
    "bench: -1",
    "bench: two",
  )
  expect equipment_of(line) fails Mistake { line: 2, .. }
}

test "the same gear can't be listed twice" {
  expect equipment_of("plate: 2 x 5\nplates: 2 x 10") fails Mistake { line: 3, .. }
}

test "weights that are named as plates are a kind, which only goes on a bar that takes it" {
  kind = each("", "bumper ", "Micro", "10 kg ", "plate ", "Änderungs-")
  name = kind + each("plate", "plates", "Plate", "PLATES", "plateS")
  sizes = each("2 x 20", "2X0.5 kg, 0 × 10", "takes plates, 1 x 20")
  takes = "{each("takes", "TAKES")} {kind.upper_ascii()}{each("plate", "Plates")}"
  lines = "bar: 1 x 20, {takes}\n{name} : {sizes}\nhandle: takes plates, 2 x 2\nrod: {takes}, 1 x 5"
  if sizes.contains("takes plates") {
    expect equipment_of(lines) fails Mistake { line: 3, message: "a plate can't take plates" }
    return
  }

  gear = equipment_of(lines).gear
  expect gear[1] == Gear { name: "{kind}plate", role: :plate }
  expect gear[1].plate_kind() == kind.trim()
  expect gear[0].sleeve.kinds == [1] and gear[3].sleeve.kinds == [1]
  expect gear[2].role == :bar and gear[2].sleeve.kinds.has(1) == kind.is_empty()
}

test "plates of every kind are listed heaviest first, and equal weights by their lines" {
  equipment = equipment_of("mat: 1\nsteel plates: 2 x 5, 2 x 10\nplates: 2 x 10, 2 x 20, 2 x 1")
  expect equipment.items.map(item => (item.gear, item.weight))
    == [(2, 20), (1, 10), (2, 10), (1, 5), (2, 1), (0, 0)]
}

test "a bar can't take what isn't a listed kind" {
  name = each("small plates", "bumper", "vibration plate", "kettlebell", "bar", "")
  lines = "bumper plates: 2 x 5\nvibration plate: 1\nkettlebell: 1 x 8\nbar: 1 x 20, takes {name}"
  expect equipment_of(lines) fails Mistake {
    line: 5,
    message: "'{name}' isn't a kind of plate in [equipment]",
  }
}

test "a kind can't be listed twice, or under two names that would print alike" {
  again = each("Micro plate", "microplates")
  expect equipment_of("micro plates: 2 x 1\n{again}: 2 x 0.5") fails Mistake { line: 3, .. }
}

test "a line with only a count is a device, and weights under any other name are fixed" {
  expect equipment_of("{each("vibration plate", "Slide PLATES")}: 1").gear[0].role == :device
  name = each("bumpers", "plate loaded sled", "plates (bumper)", "platter")
  expect equipment_of("{name}: 2 x 20").gear[0].role == :weight
}

test "a sleeve's limits may come anywhere on the line, in any capitals" {
  line = each(
    "2 x 2, 1 x 3, takes plates, 3 a side, none over 2.5",
    "None Over 2.5 KG, 2 x 2, 3 A SIDE, 1 x 3, takes plates",
  )
  equipment = equipment_of("plates: 2 x 5\nhandle: {line}")
  for bar in [1, 2] {
    expect equipment.sleeve(bar) == Sleeve { kinds: [0], most_plates: 3, heaviest: 2.5 }
  }

  expect equipment_of("bar: 1 x 5, takes plates, {each(1, 10_000)} a side") succeeds
}

const not_a_count = "'a side' needs a whole number from 1 to 10000"

// Each is a line, and the start of the message that it should get.
const wrong_limits: List<(Text, Text)> = [
  ("bar: 1 x 5, takes plates, 3 a side, 3 a side", "'a side' is given twice"),
  ("bar: 1 x 5, takes plates, none over 5, none over 4", "'none over' is given twice"),
  ("bar: 1 x 5, 3 a side", "'a side' is only for a bar"),
  ("bench: 1, 3 a side", "'a side' is only for a bar"),
  ("bench: none over 5", "'none over' is only for a bar"),
  ("plates: 2 x 5, none over 5", "'none over' is only for a bar"),
  ("bar: takes plates, 3 a side", "expected how many there are"),
  ("bar: 1 x 5, takes plates, 0 a side", not_a_count),
  ("bar: 1 x 5, takes plates, -1 a side", not_a_count),
  ("bar: 1 x 5, takes plates, 10001 a side", not_a_count),
  ("bar: 1 x 5, takes plates, 2.5 a side", not_a_count),
  ("bar: 1 x 5, takes plates, 2 x 5 a side", not_a_count),
  ("bar: 1 x 5, takes plates, a side", not_a_count),
  ("bar: 1 x 5, takes plates, none over", "'' isn't a weight"),
  ("bar: 1 x 5, takes plates, none over 5 lb", "'5 lb' isn't a weight in kg"),
  ("bar: 1 x 5, takes plates, none over 1.0625", "'1.0625' isn't a weight"),
  ("bar: 1 x 5, takes plates, none over 0", "a weight has to be above 0"),
  ("bar: 1 x 5, takes plates, none over 10001", "a weight has to be above 0"),
]

test "a limit that's repeated, misplaced or unreadable is refused, with its line" {
  (line, message) = wrong_limits[each(0..wrong_limits.size)]
  _ = equipment_of("mat: 1\n{line}\nrope: 1") catch mistake {
    expect mistake.line == 3 and mistake.message.starts_with(message)
    return
  }

  expect false
}

// Each is a word, and the unit that it stands for, if any.
const unit_like_words: List<(Text, Text?)> = [
  ("kg", "kg"),
  ("kilo", "kg"),
  ("kilogram", "kg"),
  ("lb", "lb"),
  ("pound", "lb"),
  ("compound", none),
  ("pounder", none),
  ("elbow", none),
  ("kilojoule", none),
  ("ékg", none),
  ("lbß", none),
]

// Each is what comes before and after the word in a name, and what the line then gives.
const named_lines: List<(Text, Text, Text)> = [
  ("", " plates", "2 x 20"),
  ("20", "-Plate", "2 x 20"),
  ("bar (", ")", "1 x 20, takes plates"),
  ("kettlebell–", "", "1 x 12, 0 x 16"),
  ("bell_", "2", "1 x 12"),
  ("10 ", " vest", "1"),
  ("", " plate", "3"),
]

test "a line is refused just if it gives weights, and a word of its name is the other unit" {
  unit = each("kg", "lb")
  (word, meaning) = unit_like_words[each(0..unit_like_words.size)]
  (before, after, value) = named_lines[each(0..named_lines.size)]
  spelled = word + each("", "s")
  capitals = each(0, 1, 99)
  cased =
    spelled.first_bytes(capitals).upper_ascii() + spelled[spelled.first_bytes(capitals).size..]
  entries = sections.split("[equipment]\nmat: 1\n{before}{cased}{after}: {value}")[0].entries
  if value.contains(" x ") and (meaning else unit) != unit {
    expect read_equipment(entries, unit) fails Mistake { line: 3, .. }
  } else {
    expect read_equipment(entries, unit) succeeds
  }
}
