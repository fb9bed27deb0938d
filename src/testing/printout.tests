// Reads a sample's printed plan back from its text. It shares no code with the program. Rounds and
// stops count from 0 here, and an exercise is a position in the sample's list.
import ./samples { Sample }

// `gear` is its kind, such as "bumper plate".
pub data Plate { weight: F64, gear: Text }

pub fn Plate.name(self, unit: Str) -> Text { "{@weight} {unit} {@gear}" }

// `name` is as printed, such as "20 kg barbell #2". `side` has the plates on each side, from
// the inside out.
pub data Thing { name: Text, side: List<Plate> }

pub fn Thing.kind(self) -> Text { @name.cut_text(" #").0 }

pub fn Thing.gear(self, unit: Str) -> Text {
  kind = @kind()
  kind.cut_text(" {unit} ").1 else kind
}

pub fn Thing.weight(self, unit: Str) -> F64? {
  (number, some(_)) = @name.cut_text(" {unit} ") else return none
  float(number) + 2.0 * @side.sum(plate => plate.weight)
}

// A stop of none is the pile.
pub data Trip { things: List<Thing>, from: Int?, to: Int? }

pub data BarChange { bar: Text, stop: Int, plates: List<Plate> }

pub type Change = carry(Trip) | put_on(BarChange) | take_off(BarChange)

pub data StationRow { exercise: Int, starters: List<Text> }

// A rest has only the first three fields.
pub data CardRow {
  round: Int,
  stop: Int,
  station: Int,  // the station's own exercise
  exercise: Int? = none,
  load: Text = "",    // as printed
  weight: F64 = 0.0,  // of each weighted piece
  kit: List<Thing> = [],
}

pub data Printout {
  stations: List<StationRow>,  // by stop
  notes: List<Text>,
  set_up: List<List<Thing>>,    // by stop
  changes: List<List<Change>>,  // before each round, which for the first means in a later lap
  cards: List<List<CardRow>>,   // by client and then round
}

fn between(text: Str, start: Str, end: Str) -> Text {
  (text.cut_text(start).1 else panic("no '{start}' in '{text}'")).cut_text(end).0
}

fn float(text: Str) -> F64 { text.to_float() else panic("'{text}' isn't a number") }

fn whole(text: Str) -> Int {
  number = text.to_int() else panic("'{text}' isn't a whole number")
  expect text == "{number}"
  number
}

fn exercise_named(name: Str) -> Int {
  whole(name.strip_prefix("E") else panic("'{name}' isn't a sample's exercise"))
}

fn plates(text: Str) -> List<Plate> {
  text.split_text(" + ").map(plate => {
    (number, kind) = plate.cut(' ')
    Plate { weight: float(number), gear: if kind is some(name) { "{name} plate" } else { "plate" } }
  })
}

fn things(text: Str) -> List<Thing> {
  var found = List<Thing>()
  if text is "nothing" | "-" { return found }
  for part in text.split_text(", ") {
    (count, one) = if part.cut_text(" x ") is (digits, some(rest)) {
      (whole(digits), rest)
    } else {
      (1, part)
    }

    side = if one.contains(" with ") {
      plates(between(one, " with ", " on each side"))
    } else {
      List<Plate>()
    }

    found.grow_by(count, Thing { name: one.cut_text(" with ").0, side })
  }

  found
}

fn stop_of(place: Str) -> Int { whole(place.trim_prefix("station ")) - 1 }

fn stop_or_pile(place: Str) -> Int? {
  if place == "the pile" { none } else { stop_of(place) }
}

fn block(plan: Str, title: Str) -> List<Text> {
  between(plan, "\n{title}\n", "\n\n").lines().map(line => Text(line))
}

fn cells(line: Str) -> List<Text> {
  line.split_text("  ").map(cell => Text(cell.trim())).filter(cell => not cell.is_empty())
}

fn read_change(line: Str) -> Change {
  if line.starts_with("Carry ") {
    return :carry(Trip {
      things: things(between(line, "Carry ", " from ")),
      from: stop_or_pile(between(line, " from ", " to ")),
      to: stop_or_pile(between(line, " to ", "\n")),
    })
  }

  bar = between(line, " each side of ", " at ")
  stop = stop_of(between(line, " at ", "\n"))
  if line.starts_with("Put ") {
    :put_on(BarChange { bar, stop, plates: plates(between(line, "Put ", " on ")) })
  } else {
    :take_off(BarChange { bar, stop, plates: plates(between(line, "Take ", " off ")) })
  }
}

fn changes_before(class: Sample, plan: Str, round: Int) -> List<Change> {
  if round == 0 and class.laps == 1 { return [] }
  title = if round == 0 { "  Before the next lap:" } else { "  Before round {round + 1}:" }
  lines = block(plan, "CHANGES")
  start = lines.find_where(line => line.starts_with(title)) else panic("no '{title}'")
  var changes = List<Change>()
  for line in lines[start + 1..] {
    changes.push(read_change(line.strip_prefix("    ") else break))
  }

  changes
}

fn read_station_row(line: Str) -> StationRow {
  row = cells(line)
  StationRow {
    exercise: exercise_named(row[1]),
    starters: row[3].split_text(", ").map(name => Text(name)),
  }
}

fn read_card_row(line: Str, stations: [StationRow]) -> CardRow {
  row = cells(line)
  stop = whole(row[1]) - 1
  place = CardRow { round: whole(row[0]) - 1, stop, station: stations[stop].exercise }
  if row[2] == "Rest" { return place }

  weight = if row[3] == "-" { 0.0 } else { float(row[3].cut(' ').0) }
  CardRow { ..place, exercise: exercise_named(row[2]), load: row[3], weight, kit: things(row[4]) }
}

pub fn read_printout(class: Sample, plan: Str) -> Printout {
  stations = block(plan, "STATIONS")[1..].map(line => read_station_row(line))
  set_up = block(plan, "SET-UP")
  cards = class.clients.map(person => {
    lines = block(plan, "CARD FOR {person.name}")
    lines[1..=class.stations].map(line => read_card_row(line, stations))
  })

  Printout {
    stations,
    notes: if plan.contains("\nNOTES\n") { block(plan, "NOTES") } else { [] },
    set_up: List.filled_by(
      set_up.size,
      stop => things(between(set_up[stop], "Station {stop + 1}: ", "\n")),
    ),
    changes: List.filled_by(class.stations, round => changes_before(class, plan, round)),
    cards,
  }
}

pub fn Printout.changes_plates_on(self, bar: Str) -> Bool {
  @changes.any(
    changes => changes.any(it => it is :put_on(change) | :take_off(change) and change.bar == bar)
  )
}
