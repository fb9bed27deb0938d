// Tells the trainer wherever a client gets less than she asked for, and why.
import ./menu { percent_short, tasks_for }
import ./plan { Approved }
import ./wording { indented, with_unit }

// Returns a muscle of the exercise that the client works just before or after this round.
fn repeated_muscle(approved: Approved, client: Size, round: Size, exercise: Size) -> Text? {
  class = approved.class
  for neighbor in [class.round_before(round), class.round_after(round)] {
    other = approved.plan.rounds[neighbor else continue].exercises[client] else continue
    if class.exercises[exercise].shared_muscle(class.exercises[other]) is some(muscle) {
      return muscle
    }
  }

  none
}

// Each compromise in a plan has a cause, so if there is no other, somebody has the equipment.
fn why_not(approved: Approved, client: Size, round: Size, exercise: Size) -> Text {
  class = approved.class
  person = class.clients[client]
  wanted = class.exercises[exercise]
  if person.objection(wanted) is some(name) { return "avoids {name}" }
  if wanted.weighted_need(class.equipment) is not none and not person.loads.has(exercise) {
    return "no load is set"
  }

  tasks = tasks_for(class, person, exercise)
  if tasks.is_empty() { return "no equipment suits" }
  if repeated_muscle(approved, client, round, exercise) is some(muscle) {
    return "it would work {muscle} twice in a row"
  }

  is_resting = approved.plan.rounds[round].exercises[client] is none
  if tasks.all(task => task.is_much_too_light(class)) and not is_resting {
    "the weights are much too light"
  } else {
    "the equipment is in use"
  }
}

fn replacement(approved: Approved, client: Size, round: Size) -> Text? {
  class = approved.class
  station = class.stations[approved.plan.order[approved.plan.stop(client, round)]]
  given = approved.plan.rounds[round].exercises[client]
  if given == station.exercise { return none }
  what = if given is some(exercise) { class.exercises[exercise].name } else { "REST" }
  "{what} in place of {class.exercises[station.exercise].name} ({why_not(approved, client, round, station.exercise)})"
}

fn light_load(approved: Approved, client: Size, round: Size) -> Text? {
  class = approved.class
  exercise = try approved.plan.rounds[round].exercises[client]
  weight = (try approved.weighted_pieces(client, round).first()).weight(class.equipment)
  person = class.clients[client]
  load = person.loads.get(exercise) else panic("an approved weight has a load")
  if percent_short(weight, load) <= class.leeway { return none }
  why = if tasks_for(class, person, exercise).any(task => task.weight > weight) {
    "heavier weights are in use"
  } else {
    "no weight is nearer"
  }

  "{class.exercises[exercise].name} is light, at {with_unit(class, weight)} ({why})"
}

// Returns none if everyone does each station's own exercise, within the leeway of their load.
pub fn compromises(approved: Approved) -> Text? {
  var lines = List<Text>()
  for client, person in approved.class.clients {
    for round in 0..approved.plan.rounds.size {
      for note in [replacement(approved, client, round), light_load(approved, client, round)] {
        lines.push("{person.name}, round {round + 1}: {note else continue}")
      }
    }
  }

  if lines.is_empty() { none } else { "NOTES\n{indented(lines)}" }
}
