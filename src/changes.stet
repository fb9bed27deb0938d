// What the trainer sets up before the class, and changes between rounds.
import ./class { Class }
import ./plan { Approved, Piece }
import ./wording { counted, indented, piece_list, piece_name, plate_list }

fn place(stop: Size?) -> Text {
  if stop is some(at) { "station {at + 1}" } else { "the pile" }
}

// Returns what's left of `from` when each of `removed` is taken out once.
fn without<T: Equal + Copy>(from: [T], removed: [T]) -> List<T> {
  var left = copy from
  for one in removed {
    if left.find(one) is some(at) { _ = left.remove(at) }
  }

  left
}

fn unloading(class: Class, before: [Piece], after: [Piece]) -> List<Text> {
  var steps = List<Text>()
  for at, bar in before {
    plates = without(bar.side, after[at].side)
    if plates.is_empty() { continue }
    name = piece_name(class, before, at)
    steps.push("Take {plate_list(class, plates)} off each side of {name} at {place(bar.stop)}")
  }

  steps
}

fn loading(class: Class, before: [Piece], after: [Piece]) -> List<Text> {
  var steps = List<Text>()
  for at, bar in after {
    plates = without(bar.side, before[at].side)
    if plates.is_empty() { continue }
    name = piece_name(class, after, at)
    steps.push("Put {plate_list(class, plates)} on each side of {name} at {place(bar.stop)}")
  }

  steps
}

// Pieces with the same name can't be told apart, so two that would swap places are left alone.
fn carrying(class: Class, before: [Piece], after: [Piece]) -> List<Text> {
  var steps = List<Text>()
  positions = List.filled_by(before.size, at => at)
  for name, pieces in positions.group_by(at => piece_name(class, before, at)) {
    were = pieces.map(at => before[at].stop)
    will_be = pieces.map(at => after[at].stop)
    leaving = without(were, will_be).sorted_by(stop => stop else Int.max_value())
    arriving = without(will_be, were).sorted_by(stop => stop else Int.max_value())
    var trips = Map<Text, Int>()
    for at, from in leaving {
      trips.increment("from {place(from)} to {place(arriving[at])}")
    }

    for trip, count in trips { steps.push("Carry {counted(count, name)} {trip}") }
  }

  steps
}

// Plates come off before any go on, so the steps can be followed in order.
fn steps_between(class: Class, before: [Piece], after: [Piece]) -> List<Text> {
  unloading(class, before, after) + carrying(class, before, after) + loading(class, before, after)
}

pub fn set_up(approved: Approved) -> Text {
  var lines = List<Text>()
  for stop in 0..approved.plan.order.size {
    kit = piece_list(approved.class, approved.plan.rounds[0].pieces, piece => piece.stop == stop)
    lines.push("Station {stop + 1}: {if kit.is_empty() { "nothing" } else { kit.join(", ") }}")
  }

  "SET-UP\n{indented(lines)}"
}

pub fn changes(approved: Approved) -> Text {
  rounds = approved.plan.rounds
  var lines = List<Text>()
  for at, round in rounds {
    next = approved.class.round_after(at) else break
    steps = steps_between(approved.class, round.pieces, rounds[next].pieces)
    title = if next == 0 { "Before the next lap:" } else { "Before round {next + 1}:" }
    lines.push(if steps.is_empty() { "{title} nothing" } else { title })
    for step in steps { lines.push("  {step}") }
  }

  "CHANGES\n{indented(if lines.is_empty() { ["None"] } else { lines })}"
}
