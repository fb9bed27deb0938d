// Puts the printed plan together.
import ./cards { card }
import ./changes { changes, set_up }
import ./compromises { compromises }
import ./plan { Approved }
import ./wording { indented, table_lines }

fn heading(approved: Approved) -> Text {
  class = approved.class
  clients = class.clients.size.with_noun("client", "clients")
  stations = class.stations.size.with_noun("station", "stations")
  laps = class.laps.with_noun("lap", "laps")
  finisher = if class.finisher.first() is some(at) {
    ", then {class.exercises[at].name}"
  } else {
    ""
  }

  "{class.title}: {clients}, {stations}, {laps}{finisher}\n"
}

fn stations(approved: Approved) -> Text {
  class = approved.class
  var rows: List<List<Text>> = [["Station", "Exercise", "Works", "Starts here"]]
  for stop, station in approved.plan.order {
    exercise = class.exercises[class.stations[station].exercise]
    var starters = List<Text>()
    for client, start in approved.plan.starts {
      if start == stop { starters.push(class.clients[client].name) }
    }

    who = if starters.is_empty() { "-" } else { starters.join(", ") }
    rows.push(["{stop + 1}", exercise.name, exercise.muscles.join(", "), who])
  }

  "STATIONS\n{indented(table_lines(rows))}"
}

pub fn report(approved: Approved) -> Text {
  var parts: List<Text> = [heading(approved), stations(approved)]
  if compromises(approved) is some(notes) { parts.push(notes) }
  parts.push(set_up(approved))
  parts.push(changes(approved))
  for client in 0..approved.class.clients.size { parts.push(card(approved, client)) }
  parts.join("\n")
}
