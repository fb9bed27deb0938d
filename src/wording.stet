// How weights and pieces of equipment are named in the printed plan.
import unicode
import ./class { Class }
import ./equipment { Weight }
import ./plan { Piece }

pub fn number(weight: Weight) -> Text { weight.text().without_trailing_zeros() }

pub fn with_unit(class: Class, weight: Weight) -> Text { "{number(weight)} {class.unit}" }

fn plate_on_bar(class: Class, plate: Size) -> Text {
  stock = class.equipment.items[plate]
  kind = class.equipment.gear[stock.gear].plate_kind()
  if kind.is_empty() { number(stock.weight) } else { "{number(stock.weight)} {kind}" }
}

// Gives "20 bumper + 10 + 2.5".
pub fn plate_list(class: Class, plates: [Size]) -> Text {
  plates.map(plate => plate_on_bar(class, plate)).join(" + ")
}

// Gives "16 kg kettlebell" or "bench".
fn item_name(class: Class, item: Size) -> Text {
  stock = class.equipment.items[item]
  gear = class.equipment.gear[stock.gear]
  if gear.role == :device { gear.name } else { "{with_unit(class, stock.weight)} {gear.name}" }
}

// Bars of the same weight are numbered, since they're loaded differently.
pub fn piece_name(class: Class, pieces: [Piece], at: Size) -> Text {
  item = pieces[at].item
  name = item_name(class, item)
  if class.equipment.role(item) != :bar or pieces.count(piece => piece.item == item) == 1 {
    return name
  }

  "{name} #{1 + pieces[..at].count(piece => piece.item == item)}"
}

pub fn counted(count: Int, name: Str) -> Text {
  if count == 1 { name } else { "{count} x {name}" }
}

// Names each of the pieces that are wanted, with the plates on any bar.
pub fn piece_list(class: Class, pieces: [Piece], is_wanted: fn(Piece) -> Bool) -> List<Text> {
  var counts = Map<Text, Int>()
  for at, piece in pieces {
    if not is_wanted(piece) { continue }
    var name = piece_name(class, pieces, at)
    if not piece.side.is_empty() {
      name.add(" with {plate_list(class, piece.side)} on each side")
    }

    counts.increment(name)
  }

  counts.map((name, count) => counted(count, name))
}

pub fn indented(lines: [Text]) -> Text { lines.map(line => "  {line}\n").join("") }

pub fn table_lines(rows: [List<Text>]) -> List<Text> {
  unicode.format_table(rows, []).lines().map(line => Text(line))
}
