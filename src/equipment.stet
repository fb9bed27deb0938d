// What the trainer owns, and how it's read from the [equipment] section.
import unicode
import ./sections { Entry, Section, same_name }

pub type Weight = Decimal(3)

// These are far beyond any real class, and keep every total of weights and counts from overflowing.
const max_weight: Weight = 10_000
const max_count = 10_000

pub type Role =
  | plate   // goes on a bar, or is held by itself
  | bar     // takes plates, as a barbell or an adjustable dumbbell's handle does
  | weight  // has a fixed weight, as a kettlebell does
  | device  // has no weight to speak of, as a bench or a rope does

// What may go on each side of a bar. `kinds` has the positions of plates in `Equipment.gear`.
pub data Sleeve { kinds: List<Size> = [], most_plates: Size? = none, heaviest: Weight? = none }

// A kind of equipment, such as "kettlebell". The name of a kind of plate ends in "plate", and
// that's all of the plain kind's name. Only a bar's sleeve takes anything.
pub data Gear { name: Text, role: Role, sleeve: Sleeve = Sleeve {} }

// One size of one gear, such as the 12 kg kettlebells. `gear` is a position in `Equipment.gear`.
pub data Item { gear: Size, weight: Weight, owned: Size }

// `gear` is in the order of its lines. The plates come first in `items`, in the order that they sit
// on a bar: heaviest first, and equal weights by their lines.
pub data Equipment { gear: List<Gear>, items: List<Item> }

pub fn Equipment.role(self, item: Size) -> Role { @gear[@items[item].gear].role }

pub fn Equipment.sleeve(self, item: Size) -> read Sleeve { @gear[@items[item].gear].sleeve }

pub fn Sleeve.takes(self, plate: Item) -> Bool {
  @kinds.has(plate.gear) and not (@heaviest is some(limit) and plate.weight > limit)
}

pub fn Sleeve.holds(self, plates: Int) -> Bool {
  not (@most_plates is some(most) and plates > most)
}

// Gives "bumper" for bumper plates, and "" for plain ones.
pub fn Gear.plate_kind(self) -> Str { @name.trim_suffix("plate").trim() }

pub fn Equipment.plate_sizes(self) -> Size { @items.count(item => @gear[item.gear].role == :plate) }

// Counts what's owned of each item.
pub fn Equipment.whole_stock(self) -> List<Int> { @items.map(item => Int(item.owned)) }

// Returns a stock that has the weights in `counts`, and every device that's owned.
pub fn Equipment.with_all_devices(self, take counts: List<Int>) -> List<Int> {
  for item, stock in @items {
    if @role(item) == :device { counts[item] = stock.owned }
  }

  counts
}

// Lets "2 x dumbbells" name the gear "dumbbell", and the other way around.
fn same_gear(a: Str, b: Str) -> Bool {
  same_name(a, b) or same_name("{a}s", b) or same_name(a, "{b}s")
}

pub fn Equipment.find_gear(self, name: Str) -> Size? {
  @gear.find_where(gear => same_gear(gear.name, name))
}

// Reads "12.5" or "12.5 kg". Any unit but the class's own is refused, and not converted.
pub fn read_weight(entry: Entry, text: Str, unit: Str) -> Weight {
  weight = Weight.read(text.lower_ascii().trim_suffix(unit).trim())
    else fail entry.mistake("'{text}' isn't a weight in {unit}, such as 12.5")
  if not 0 < weight <= max_weight {
    fail entry.mistake("a weight has to be above 0, and at most 10000")
  }

  weight
}

pub fn read_count(entry: Entry, text: Str) -> Size {
  if text.to_int() is some(count) and 0 <= count <= max_count { return count }
  fail entry.mistake("'{text}' isn't a whole number from 0 to 10000")
}

// Splits "2 x 10" into its count and the rest. Returns none if the text doesn't begin that way.
pub fn split_count(text: Str) -> (Text, Text)? {
  digits = ascii_set("0123456789")
  end = text.skip(0, digits)
  if end == 0 { return none }
  rest = text[end..].trim()
  what = try (rest.strip_prefix("x") else rest.strip_prefix("X") else rest.strip_prefix("×"))
  (text[..end], what.trim())
}

fn Equipment.add_sizes(edit self, entry: Entry, sizes: [Text], unit: Str) {
  gear = @gear.size - 1
  for size in sizes {
    (count, what) = split_count(size)
      else fail entry.mistake("expected a count and a weight, such as '2 x 10', but got '{size}'")
    weight = read_weight(entry, what, unit)
    if @items.any(item => item.gear == gear and item.weight == weight) {
      fail entry.mistake("the weight {what} is listed twice")
    }

    @items.push(Item { gear, weight, owned: read_count(entry, count) })
  }
}

// Gives "Bumper plate" for "Bumper PLATES", and none for a name that doesn't end that way.
fn plate_name(name: Str) -> Text? {
  if not unicode.name_key(name).trim_suffix("s").ends_with("plate") { return none }
  "{name[..try name.lower_ascii().find_last('p')]}plate"
}

// A line's parts, by what they say, and without the words that their fields are named for.
data Line {
  sizes: List<Text> = [],
  takes: List<Text> = [],
  a_side: List<Text> = [],
  none_over: List<Text> = [],
}

fn Line.new(entry: Entry) -> Line {
  var line = Line {}
  for part in entry.parts() {
    (word, rest) = part.cut(' ')
    if same_name(word, "takes") {
      line.takes.push(rest else "")
    } else if part.lower_ascii().strip_suffix("a side") is some(count) {
      line.a_side.push(part[..count.size].trim())
    } else if part.lower_ascii().strip_prefix("none over") is some(weight) {
      line.none_over.push(part[part.size - weight.size..].trim())
    } else {
      line.sizes.push(part)
    }
  }

  for (words, limits) in [("a side", line.a_side.size), ("none over", line.none_over.size)] {
    if limits > 1 { fail entry.mistake("'{words}' is given twice") }
    if limits > 0 and line.takes.is_empty() {
      fail entry.mistake("'{words}' is only for a bar, whose line says which plates it takes")
    }
  }

  line
}

table unit_meant_by(word: Str) -> Str? {
  "kg" or "kilo" or "kilogram" => "kg"
  "lb" or "pound"              => "lb"
  else                         => none
}

// In a class in pounds, the 20s of "kg plates" would be counted as 20 lb, and overload a client.
fn names_other_unit(name: Str, unit: Str) -> Bool {
  key = unicode.name_key(name)
  words = unicode.split_where(key, char => not unicode.is_letter(char))
  words.any(word => unit_meant_by(word.trim_suffix("s")) is some(meant) and meant != unit)
}

fn Equipment.add(edit self, entry: Entry, unit: Str) {
  if @find_gear(entry.key) is not none { fail entry.mistake("'{entry.key}' is listed twice") }
  line = Line(entry)
  takes_plates = not line.takes.is_empty()
  sizes = line.sizes
  if sizes.is_empty() {
    fail entry.mistake("expected how many there are, such as '2' or '2 x 10'")
  }

  is_only_a_count = not takes_plates and sizes.size == 1 and split_count(sizes[0]) is none
  if is_only_a_count and not same_gear(entry.key, "plate") {
    @items.push(Item { gear: @gear.size, weight: 0, owned: read_count(entry, sizes[0]) })
    @gear.push(Gear { name: entry.key, role: :device })
    return
  }

  if names_other_unit(entry.key, unit) {
    fail entry.mistake(
      "'{entry.key}' names another unit than the class's; give its name and weights in {unit}"
    )
  }

  if plate_name(entry.key) is some(name) {
    if takes_plates { fail entry.mistake("a plate can't take plates") }
    @add_kind(entry, Gear { name, role: :plate })
  } else {
    @gear.push(Gear { name: entry.key, role: if takes_plates { :bar } else { :weight } })
  }

  @add_sizes(entry, sizes, unit)
}

// "micro plates" and "microplates" would both print as "0.5 micro" on a bar.
fn Equipment.add_kind(edit self, entry: Entry, kind: Gear) {
  if @gear.any(gear => gear.role == :plate and same_name(gear.plate_kind(), kind.plate_kind())) {
    fail entry.mistake("'{entry.key}' is listed twice")
  }

  @gear.push(kind)
}

fn read_most_plates(entry: Entry, text: Str) -> Size {
  if text.to_int() is some(count) and 1 <= count <= max_count { return count }
  fail entry.mistake("'a side' needs a whole number from 1 to 10000, as in '3 a side'")
}

fn Equipment.read_sleeve(self, entry: Entry, unit: Str) -> Sleeve {
  line = Line(entry)
  var sleeve = Sleeve {}
  if line.a_side.first() is some(text) { sleeve.most_plates = read_most_plates(entry, text) }
  if line.none_over.first() is some(text) { sleeve.heaviest = read_weight(entry, text, unit) }
  for name in line.takes {
    if @gear.find_where(gear => gear.role == :plate and same_gear(gear.name, name)) is some(kind) {
      sleeve.kinds.push_unique(kind)
    } else if not same_gear(name, "plate") {
      fail entry.mistake("'{name}' isn't a kind of plate in [equipment]")
    }
  }

  sleeve
}

pub fn read_equipment(entries: [Entry], unit: Str) -> Equipment {
  var equipment = Equipment { gear: [], items: [] }
  for entry in entries { equipment.add(entry, unit) }

  // A bar may come before the plates that it takes.
  for at, entry in entries {
    equipment.gear[at].sleeve = equipment.read_sleeve(entry, unit)
  }

  items = equipment.items.sorted_by(item => {
    group = if equipment.gear[item.gear].role == :plate { -1 } else { item.gear }
    (group, -item.weight.units, item.gear)
  })

  Equipment { gear: equipment.gear, items }
}
