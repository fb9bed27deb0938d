// Reads the [equipment] section of a class file.
import unicode
import ./equipment { Equipment, Gear, Item, Sleeve }
import ./quantities { parse_count, read_count, read_weight, split_count }
import ./sections { Entry, same_name }

// Lets "2 x dumbbells" name the gear "dumbbell", and the other way around.
fn same_gear(a: Str, b: Str) -> Bool {
  same_name(a, b) or same_name("{a}s", b) or same_name(a, "{b}s")
}

pub fn find_gear(equipment: Equipment, name: Str) -> Size? {
  equipment.gear.find_where(gear => same_gear(gear.name, name))
}

// Gives "Bumper plate" for "Bumper PLATES", and none for a name that doesn't end that way.
fn plate_name(name: Str) -> Text? {
  if not unicode.name_key(name).trim_suffix("s").ends_with("plate") { return none }
  "{name[..try name.lower_ascii().find_last('p')]}plate"
}

// A line's parts, by what they say, and without the words that their fields are named for.
data Line {
  entry: Entry,
  sizes: List<Text> = [],
  takes: List<Text> = [],
  a_side: List<Text> = [],
  none_over: List<Text> = [],
}

fn Line.new(entry: Entry) -> Line {
  var line = Line { entry }
  for part in entry.parts() {
    (word, rest) = part.cut(' ')
    if same_name(word, "takes") {
      line.takes.push(rest else "")
    } else if part.lower_ascii().strip_suffix("a side") is some(count) {
      line.a_side.push(part[..count.size].trim())
    } else if part.lower_ascii().strip_prefix("none over") is some(weight) {
      line.none_over.push(part[part.size - weight.size..].trim())
    } else {
      line.sizes.push(part)
    }
  }

  line
}

// Plain plates are never a device, so `plates: 4` is a line that lacks its weights.
fn Line.is_device(self) -> Bool {
  is_only_a_count = @takes.is_empty() and @sizes.size == 1 and split_count(@sizes[0]) is none
  is_only_a_count and not same_gear(@entry.key, "plate")
}

// A bar's sleeve is filled in later.
fn Line.gear(self) -> Gear {
  if @is_device() { return Gear { name: @entry.key, role: :device } }
  if plate_name(@entry.key) is some(name) { return Gear { name, role: :plate } }
  Gear { name: @entry.key, role: if @takes.is_empty() { :weight } else { :bar } }
}

table unit_meant_by(word: Str) -> Str? {
  "kg" or "kilo" or "kilogram" => "kg"
  "lb" or "pound"              => "lb"
  else                         => none
}

// In a class in pounds, the 20s of "kg plates" would be counted as 20 lb, and overload a client.
fn names_other_unit(name: Str, unit: Str) -> Bool {
  key = unicode.name_key(name)
  words = unicode.split_where(key, char => not unicode.is_letter(char))
  words.any(word => unit_meant_by(word.trim_suffix("s")) is some(meant) and meant != unit)
}

// "micro plates" and "microplates" would both print as "0.5 micro" on a bar.
fn print_alike(a: Gear, b: Gear) -> Bool {
  a.role == :plate and b.role == :plate and same_name(a.plate_kind(), b.plate_kind())
}

// Returns the first thing that's wrong with the line's name, or with which parts it has. `gear` is
// its own, and `earlier` is that of the lines above it.
fn Line.refusal(self, gear: Gear, earlier: [Gear], unit: Str) -> Text? {
  name = @entry.key
  if earlier.any(other => same_gear(other.name, name)) { return "'{name}' is listed twice" }
  for (words, limits) in [("a side", @a_side.size), ("none over", @none_over.size)] {
    if limits > 1 { return "'{words}' is given twice" }
    if limits > 0 and @takes.is_empty() {
      return "'{words}' is only for a bar, whose line says which plates it takes"
    }
  }

  if @sizes.is_empty() {
    return "expected how many there are, such as '2' or '2 x 10'"
  }

  if gear.role != :device and names_other_unit(name, unit) {
    return "'{name}' names another unit than the class's; give its name and weights in {unit}"
  }

  if gear.role == :plate and not @takes.is_empty() { return "a plate can't take plates" }
  if earlier.any(other => print_alike(other, gear)) { return "'{name}' is listed twice" }
  none
}

// `gear` is the line's position in the section.
fn Line.read_items(self, gear: Size, unit: Str) -> List<Item> {
  if @is_device() {
    return [Item { gear, weight: 0, owned: read_count(@entry, @sizes[0]) }]
  }

  var items = List<Item>()
  for size in @sizes {
    (count, what) = split_count(size)
      else fail @entry.mistake("expected a count and a weight, such as '2 x 10', but got '{size}'")
    weight = read_weight(@entry, what, unit)
    if items.any(item => item.weight == weight) {
      fail @entry.mistake("the weight {what} is listed twice")
    }

    items.push(Item { gear, weight, owned: read_count(@entry, count) })
  }

  items
}

fn Line.read_sleeve(self, listed: [Gear], unit: Str) -> Sleeve {
  var sleeve = Sleeve {}
  if @a_side.first() is some(text) {
    most = parse_count(text, least: 1)
      else fail @entry.mistake("'a side' needs a whole number from 1 to 10000, as in '3 a side'")
    sleeve.most_plates = most
  }

  if @none_over.first() is some(text) { sleeve.heaviest = read_weight(@entry, text, unit) }
  for name in @takes {
    if listed.find_where(gear => gear.role == :plate and same_gear(gear.name, name)) is some(kind) {
      sleeve.kinds.push_unique(kind)
    } else if not same_gear(name, "plate") {
      fail @entry.mistake("'{name}' isn't a kind of plate in [equipment]")
    }
  }

  sleeve
}

// The plates of all kinds come first, in the order that they sit on a bar. The other items follow
// line by line, heaviest first.
fn in_order(items: [Item], gear: [Gear]) -> List<Item> {
  plates = items.filter(item => gear[item.gear].role == :plate)
  others = items.filter(item => gear[item.gear].role != :plate)
  plates.sorted_by(item => (-item.weight.units, item.gear))
    + others.sorted_by(item => (item.gear, -item.weight.units))
}

pub fn read_equipment(entries: [Entry], unit: Str) -> Equipment {
  lines = entries.map(entry => Line(entry))
  var listed = List<Gear>(), items = List<Item>()
  for at, line in lines {
    gear = line.gear()
    if line.refusal(gear, listed, unit) is some(message) { fail line.entry.mistake(message) }
    listed.push(gear)
    items.append(line.read_items(at, unit))
  }

  // A bar may come before the plates that it takes.
  for at, line in lines { listed[at].sleeve = line.read_sleeve(listed, unit) }
  Equipment { gear: listed, items: in_order(items, listed) }
}
