// Reads the [equipment] section of a class file.
import unicode
import ./equipment { Equipment, Gear, Item, Sleeve }
import ./quantities { max_count, read_count, read_weight, split_count }
import ./sections { Entry, same_name }

// Lets "2 x dumbbells" name the gear "dumbbell", and the other way around.
fn same_gear(a: Str, b: Str) -> Bool {
  same_name(a, b) or same_name("{a}s", b) or same_name(a, "{b}s")
}

pub fn find_gear(equipment: Equipment, name: Str) -> Size? {
  equipment.gear.find_where(gear => same_gear(gear.name, name))
}

fn add_sizes(edit equipment: Equipment, entry: Entry, sizes: [Text], unit: Str) {
  gear = equipment.gear.size - 1
  for size in sizes {
    (count, what) = split_count(size)
      else fail entry.mistake("expected a count and a weight, such as '2 x 10', but got '{size}'")
    weight = read_weight(entry, what, unit)
    if equipment.items.any(item => item.gear == gear and item.weight == weight) {
      fail entry.mistake("the weight {what} is listed twice")
    }

    equipment.items.push(Item { gear, weight, owned: read_count(entry, count) })
  }
}

// Gives "Bumper plate" for "Bumper PLATES", and none for a name that doesn't end that way.
fn plate_name(name: Str) -> Text? {
  if not unicode.name_key(name).trim_suffix("s").ends_with("plate") { return none }
  "{name[..try name.lower_ascii().find_last('p')]}plate"
}

// A line's parts, by what they say, and without the words that their fields are named for.
data Line {
  sizes: List<Text> = [],
  takes: List<Text> = [],
  a_side: List<Text> = [],
  none_over: List<Text> = [],
}

fn Line.new(entry: Entry) -> Line {
  var line = Line {}
  for part in entry.parts() {
    (word, rest) = part.cut(' ')
    if same_name(word, "takes") {
      line.takes.push(rest else "")
    } else if part.lower_ascii().strip_suffix("a side") is some(count) {
      line.a_side.push(part[..count.size].trim())
    } else if part.lower_ascii().strip_prefix("none over") is some(weight) {
      line.none_over.push(part[part.size - weight.size..].trim())
    } else {
      line.sizes.push(part)
    }
  }

  for (words, limits) in [("a side", line.a_side.size), ("none over", line.none_over.size)] {
    if limits > 1 { fail entry.mistake("'{words}' is given twice") }
    if limits > 0 and line.takes.is_empty() {
      fail entry.mistake("'{words}' is only for a bar, whose line says which plates it takes")
    }
  }

  line
}

table unit_meant_by(word: Str) -> Str? {
  "kg" or "kilo" or "kilogram" => "kg"
  "lb" or "pound"              => "lb"
  else                         => none
}

// In a class in pounds, the 20s of "kg plates" would be counted as 20 lb, and overload a client.
fn names_other_unit(name: Str, unit: Str) -> Bool {
  key = unicode.name_key(name)
  words = unicode.split_where(key, char => not unicode.is_letter(char))
  words.any(word => unit_meant_by(word.trim_suffix("s")) is some(meant) and meant != unit)
}

fn add(edit equipment: Equipment, entry: Entry, unit: Str) {
  if find_gear(equipment, entry.key) is not none {
    fail entry.mistake("'{entry.key}' is listed twice")
  }

  line = Line(entry)
  takes_plates = not line.takes.is_empty()
  sizes = line.sizes
  if sizes.is_empty() {
    fail entry.mistake("expected how many there are, such as '2' or '2 x 10'")
  }

  is_only_a_count = not takes_plates and sizes.size == 1 and split_count(sizes[0]) is none
  if is_only_a_count and not same_gear(entry.key, "plate") {
    equipment.items.push(Item {
      gear: equipment.gear.size,
      weight: 0,
      owned: read_count(entry, sizes[0]),
    })

    equipment.gear.push(Gear { name: entry.key, role: :device })
    return
  }

  if names_other_unit(entry.key, unit) {
    fail entry.mistake(
      "'{entry.key}' names another unit than the class's; give its name and weights in {unit}"
    )
  }

  if plate_name(entry.key) is some(name) {
    if takes_plates { fail entry.mistake("a plate can't take plates") }
    add_kind(edit equipment, entry, Gear { name, role: :plate })
  } else {
    equipment.gear.push(Gear { name: entry.key, role: if takes_plates { :bar } else { :weight } })
  }

  add_sizes(edit equipment, entry, sizes, unit)
}

// "micro plates" and "microplates" would both print as "0.5 micro" on a bar.
fn add_kind(edit equipment: Equipment, entry: Entry, kind: Gear) {
  if equipment.gear.any(
    gear => gear.role == :plate and same_name(gear.plate_kind(), kind.plate_kind())
  ) {
    fail entry.mistake("'{entry.key}' is listed twice")
  }

  equipment.gear.push(kind)
}

fn read_most_plates(entry: Entry, text: Str) -> Size {
  if text.to_int() is some(count) and 1 <= count <= max_count { return count }
  fail entry.mistake("'a side' needs a whole number from 1 to 10000, as in '3 a side'")
}

fn read_sleeve(equipment: Equipment, entry: Entry, unit: Str) -> Sleeve {
  line = Line(entry)
  var sleeve = Sleeve {}
  if line.a_side.first() is some(text) { sleeve.most_plates = read_most_plates(entry, text) }
  if line.none_over.first() is some(text) { sleeve.heaviest = read_weight(entry, text, unit) }
  for name in line.takes {
    if equipment.gear.find_where(gear => gear.role == :plate and same_gear(gear.name, name))
        is some(kind) {
      sleeve.kinds.push_unique(kind)
    } else if not same_gear(name, "plate") {
      fail entry.mistake("'{name}' isn't a kind of plate in [equipment]")
    }
  }

  sleeve
}

pub fn read_equipment(entries: [Entry], unit: Str) -> Equipment {
  var equipment = Equipment { gear: [], items: [] }
  for entry in entries { add(edit equipment, entry, unit) }

  // A bar may come before the plates that it takes.
  for at, entry in entries {
    equipment.gear[at].sleeve = read_sleeve(equipment, entry, unit)
  }

  items = equipment.items.sorted_by(item => {
    group = if equipment.gear[item.gear].role == :plate { -1 } else { item.gear }
    (group, -item.weight.units, item.gear)
  })

  Equipment { gear: equipment.gear, items }
}
