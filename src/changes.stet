// How the set-up and the changes between rounds are printed.
import ./class { Class }
import ./plan { Approved, Piece, Step }
import ./wording { counted, indented, piece_list, piece_name, plate_list }

fn place(stop: Size?) -> Text {
  if stop is some(at) { "station {at + 1}" } else { "the pile" }
}

fn step_text(class: Class, pieces: [Piece], step: Step) -> Text {
  match step {
    :take_off(plates) => {
      bar = piece_name(class, pieces, plates.bar)
      "Take {plate_list(class, plates.side)} off each side of {bar} at {place(plates.stop)}"
    }
    :carry(trip) => {
      what = counted(trip.count, piece_name(class, pieces, trip.like))
      "Carry {what} from {place(trip.from)} to {place(trip.to)}"
    }
    :put_on(plates) => {
      bar = piece_name(class, pieces, plates.bar)
      "Put {plate_list(class, plates.side)} on each side of {bar} at {place(plates.stop)}"
    }
  }
}

pub fn set_up(approved: Approved) -> Text {
  var lines = List<Text>()
  for stop in 0..approved.plan.order.size {
    kit = piece_list(approved.class, approved.plan.rounds[0].pieces, piece => piece.stop == stop)
    lines.push("Station {stop + 1}: {if kit.is_empty() { "nothing" } else { kit.join(", ") }}")
  }

  "SET-UP\n{indented(lines)}"
}

pub fn changes(approved: Approved) -> Text {
  var lines = List<Text>()
  for at, round in approved.plan.rounds {
    next = approved.class.round_after(at) else break
    steps = round.steps_after
    title = if next == 0 { "Before the next lap:" } else { "Before round {next + 1}:" }
    lines.push(if steps.is_empty() { "{title} nothing" } else { title })
    for step in steps {
      lines.push("  {step_text(approved.class, round.pieces, step)}")
    }
  }

  "CHANGES\n{indented(if lines.is_empty() { ["None"] } else { lines })}"
}
