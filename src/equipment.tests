import ./sections { Mistake }

fn equipment_of(lines: Str) -> Equipment {
  read_equipment(sections.split("[equipment]\n{lines}")[0].entries, "kg")
}

test "each role is told from how its line is written" {
  equipment = equipment_of(
    "bench: 2\nbarbell: 1 x 20 kg, takes plates\nPlates: 4x2.5, 2 × 10\nkettlebell: 0 X 12KG"
  )
  expect equipment.gear.map(gear => gear.role) == [:device, :bar, :plate, :weight]
  expect equipment.plate_sizes() == 2
  expect equipment.items == [
    Item { gear: 2, weight: 10, owned: 2 },
    Item { gear: 2, weight: 2.5, owned: 4 },
    Item { gear: 0, weight: 0, owned: 2 },
    Item { gear: 1, weight: 20, owned: 1 },
    Item { gear: 3, weight: 12, owned: 0 },
  ]
}

test "gear is found in the singular or the plural" {
  equipment = equipment_of("dumbbells: 2 x 5\nmat: 1")
  expect equipment.find_gear("Dumbbell") == 0 and equipment.find_gear("mats") == 1
  expect equipment.find_gear("bench") is none
}

test "a line that could be misread is refused" {
  line = each(
    "plates: 4 x 2,5",
    "plates: 4",
    "plates: 4 x 10 lb",
    "plates: 4 x 0",
    "plates: 4 x -5",
    "plates: 4 x 1.0625",
    "plates: 4 x 10001",
    "plates: 10001 x 5",
    "plates: 99999999999999999999 x 5",
    "plates: 2 x 5, 2 x 5.0",
    "plates: 2 x 5, takes plates",
    "barbell: 1, takes plates",
    "barbell: takes plates",
    "bench:",
    "bench: -1",
    "bench: two",
  )
  expect equipment_of(line) fails Mistake { line: 2, .. }
}

test "the same gear can't be listed twice" {
  expect equipment_of("plate: 2 x 5\nplates: 2 x 10") fails Mistake { line: 3, .. }
}

test "weights that are named as plates either go on a bar or are refused" {
  kind = each("", "bumper ", "Micro", "10 kg ", "plate ", "Änderungs-")
  name = kind + each("plate", "plates", "Plate", "PLATES", "plateS")
  sizes = each("2 x 20", "2X0.5 kg, 0 × 10", "takes plates, 1 x 20")
  lines = "mat: 1\n{name} : {sizes}"
  if not kind.is_empty() {
    expect equipment_of(lines) fails Mistake {
      line: 3,
      message: "'{name}' wouldn't go on a bar; list them under 'plates'",
    }
  } else if sizes.contains("takes plates") {
    expect equipment_of(lines) fails Mistake { line: 3, message: "a plate can't take plates" }
  } else {
    expect equipment_of(lines).gear[1].role == :plate
  }
}

test "a line with only a count is a device, and weights under any other name are fixed" {
  expect equipment_of("{each("vibration plate", "Slide PLATES")}: 1").gear[0].role == :device
  name = each("bumpers", "plate loaded sled", "plates (bumper)", "platter")
  expect equipment_of("{name}: 2 x 20").gear[0].role == :weight
}
