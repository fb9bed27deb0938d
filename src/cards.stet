// The card that each client carries.
import ./plan { Approved }
import ./wording { indented, number, piece_list, table_lines, with_unit }

fn load_text(approved: Approved, client: Size, round: Size, exercise: Size) -> Text {
  class = approved.class
  weighted = approved.weighted_pieces(client, round)
  piece = weighted.first() else return "-"
  weight = piece.weight(class.equipment)
  load = class.clients[client].loads.get(exercise) else panic("an approved weight has a load")
  var text = with_unit(class, weight)
  if weighted.size > 1 { text.add(" each") }
  if weight < load { text.add(" (set {number(load)})") }
  text
}

fn row(approved: Approved, client: Size, round: Size) -> List<Text> {
  class = approved.class
  plan = approved.plan
  place: List<Text> = ["{round + 1}", "{plan.stop(client, round) + 1}"]
  exercise = plan.rounds[round].exercises[client] else return place + ["Rest"]
  kit = piece_list(class, plan.rounds[round].pieces, piece => piece.user == client)
  place + [
    class.exercises[exercise].name,
    load_text(approved, client, round, exercise),
    if kit.is_empty() { "-" } else { kit.join(", ") },
  ]
}

fn finish_line(approved: Approved, client: Size) -> Text {
  exercise = approved.plan.finishers[client] else return "Finish with a rest."
  "Finish with {approved.class.exercises[exercise].name}."
}

pub fn card(approved: Approved, client: Size) -> Text {
  var rows: List<List<Text>> = [["Round", "Station", "Exercise", "Load", "Equipment"]]
  for round in 0..approved.plan.rounds.size { rows.push(row(approved, client, round)) }
  var lines = table_lines(rows)
  if approved.class.laps > 1 { lines.push("Go around {approved.class.laps} times.") }
  if not approved.class.finisher.is_empty() { lines.push(finish_line(approved, client)) }
  "CARD FOR {approved.class.clients[client].name}\n{indented(lines)}"
}
