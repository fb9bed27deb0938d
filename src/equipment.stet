// What the trainer owns, and how it's read from the [equipment] section.
import unicode
import ./sections { Entry, Section, same_name }

pub type Weight = Decimal(3)

// These are far beyond any real class, and keep every total of weights and counts from overflowing.
const max_weight: Weight = 10_000
const max_count = 10_000

pub type Role =
  | plate   // goes on a bar, or is held by itself
  | bar     // takes plates, as a barbell or an adjustable dumbbell's handle does
  | weight  // has a fixed weight, as a kettlebell does
  | device  // has no weight to speak of, as a bench or a rope does

// A kind of equipment, such as "kettlebell".
pub data Gear { name: Text, role: Role }

// One size of one gear, such as the 12 kg kettlebells. `gear` is a position in `Equipment.gear`.
pub data Item { gear: Size, weight: Weight, owned: Size }

// The plates come first in `items`, heaviest first.
pub data Equipment { gear: List<Gear>, items: List<Item> }

pub fn Equipment.role(self, item: Size) -> Role { @gear[@items[item].gear].role }

pub fn Equipment.plate_sizes(self) -> Size { @items.count(item => @gear[item.gear].role == :plate) }

// Lets "2 x dumbbells" name the gear "dumbbell", and the other way around.
fn same_gear(a: Str, b: Str) -> Bool {
  same_name(a, b) or same_name("{a}s", b) or same_name(a, "{b}s")
}

pub fn Equipment.find_gear(self, name: Str) -> Size? {
  @gear.find_where(gear => same_gear(gear.name, name))
}

// Reads "12.5" or "12.5 kg". Any unit but the class's own is refused, and not converted.
pub fn read_weight(entry: Entry, text: Str, unit: Str) -> Weight {
  weight = Weight.read(text.lower_ascii().trim_suffix(unit).trim())
    else fail entry.mistake("'{text}' isn't a weight in {unit}, such as 12.5")
  if not 0 < weight <= max_weight {
    fail entry.mistake("a weight has to be above 0, and at most 10000")
  }

  weight
}

pub fn read_count(entry: Entry, text: Str) -> Size {
  if text.to_int() is some(count) and 0 <= count <= max_count { return count }
  fail entry.mistake("'{text}' isn't a whole number from 0 to 10000")
}

// Splits "2 x 10" into its count and the rest. Returns none if the text doesn't begin that way.
pub fn split_count(text: Str) -> (Text, Text)? {
  digits = ascii_set("0123456789")
  end = text.skip(0, digits)
  if end == 0 { return none }
  rest = text[end..].trim()
  what = try (rest.strip_prefix("x") else rest.strip_prefix("X") else rest.strip_prefix("×"))
  (text[..end], what.trim())
}

fn Equipment.add_sizes(edit self, entry: Entry, sizes: [Text], unit: Str) {
  gear = @gear.size - 1
  for size in sizes {
    (count, what) = split_count(size)
      else fail entry.mistake("expected a count and a weight, such as '2 x 10', but got '{size}'")
    weight = read_weight(entry, what, unit)
    if @items.any(item => item.gear == gear and item.weight == weight) {
      fail entry.mistake("the weight {what} is listed twice")
    }

    @items.push(Item { gear, weight, owned: read_count(entry, count) })
  }
}

fn Equipment.add(edit self, entry: Entry, unit: Str) {
  if @find_gear(entry.key) is not none { fail entry.mistake("'{entry.key}' is listed twice") }
  takes_plates = entry.parts().any(part => same_name(part, "takes plates"))
  sizes = entry.parts().filter(part => not same_name(part, "takes plates"))
  if sizes.is_empty() {
    fail entry.mistake("expected how many there are, such as '2' or '2 x 10'")
  }

  is_plate = same_gear(entry.key, "plate")
  if is_plate and takes_plates { fail entry.mistake("a plate can't take plates") }
  if not is_plate and not takes_plates and sizes.size == 1 and split_count(sizes[0]) is none {
    @items.push(Item { gear: @gear.size, weight: 0, owned: read_count(entry, sizes[0]) })
    @gear.push(Gear { name: entry.key, role: :device })
    return
  }

  if not is_plate and unicode.name_key(entry.key).trim_suffix("s").ends_with("plate") {
    fail entry.mistake("'{entry.key}' wouldn't go on a bar; list them under 'plates'")
  }

  role: Role = if is_plate { :plate } else if takes_plates { :bar } else { :weight }
  @gear.push(Gear { name: if is_plate { "plate" } else { entry.key }, role })
  @add_sizes(entry, sizes, unit)
}

pub fn read_equipment(entries: [Entry], unit: Str) -> Equipment {
  var equipment = Equipment { gear: [], items: [] }
  for entry in entries { equipment.add(entry, unit) }
  items = equipment.items.sorted_by(
    item => (equipment.gear[item.gear].role != :plate, item.gear, -item.weight.units)
  )
  Equipment { gear: equipment.gear, items }
}
