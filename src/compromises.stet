// Tells the trainer wherever a client gets less than she asked for, and why.
import ./menu { percent_short, tasks_for }
import ./plan { Approved }
import ./wording { indented, with_unit }

fn avoidance(approved: Approved, client: Size, exercise: Size) -> Text? {
  class = approved.class
  "avoids {try class.clients[client].objection(class.exercises[exercise])}"
}

// Names a muscle of the exercise that the client works in one of the neighboring rounds.
fn repetition(approved: Approved, client: Size, neighbors: [Size?], exercise: Size) -> Text? {
  class = approved.class
  for neighbor in neighbors {
    other = approved.plan.rounds[neighbor else continue].exercises[client] else continue
    if class.exercises[exercise].shared_muscle(class.exercises[other]) is some(muscle) {
      return "it would work {muscle} twice in a row"
    }
  }

  none
}

// Each compromise in a plan has a cause, so if there is no other, somebody has the equipment.
fn why_not(approved: Approved, client: Size, round: Size, exercise: Size) -> Text {
  class = approved.class
  person = class.clients[client]
  wanted = class.exercises[exercise]
  if avoidance(approved, client, exercise) is some(why) { return why }
  if wanted.weighted_need(class.equipment) is not none and not person.loads.has(exercise) {
    return "no load is set"
  }

  tasks = tasks_for(class, person, exercise, class.equipment.whole_stock())
  if tasks.is_empty() { return "no equipment suits" }
  neighbors = [class.round_before(round), class.round_after(round)]
  if repetition(approved, client, neighbors, exercise) is some(why) { return why }

  is_resting = approved.plan.rounds[round].exercises[client] is none
  if tasks.all(task => task.is_much_too_light(class)) and not is_resting {
    "the weights are much too light"
  } else {
    "the equipment is in use"
  }
}

fn in_place_of(approved: Approved, given: Size?, wanted: Size, why: Str) -> Text {
  exercises = approved.class.exercises
  what = if given is some(exercise) { exercises[exercise].name } else { "REST" }
  "{what} in place of {exercises[wanted].name} ({why})"
}

fn replacement(approved: Approved, client: Size, round: Size) -> Text? {
  class = approved.class
  station = class.stations[approved.plan.order[approved.plan.stop(client, round)]]
  given = approved.plan.rounds[round].exercises[client]
  if given == station.exercise { return none }
  in_place_of(approved, given, station.exercise, why_not(approved, client, round, station.exercise))
}

fn replaced_finisher(approved: Approved, client: Size) -> Text? {
  wanted = try approved.class.finisher.first()
  given = approved.plan.finishers[client]
  if given == wanted { return none }
  why = avoidance(approved, client, wanted)
    else repetition(approved, client, [approved.plan.rounds.size - 1], wanted)
    else panic("a finisher is only passed over for a reason")
  in_place_of(approved, given, wanted, why)
}

fn light_load(approved: Approved, client: Size, round: Size) -> Text? {
  class = approved.class
  exercise = try approved.plan.rounds[round].exercises[client]
  weight = (try approved.weighted_pieces(client, round).first()).weight(class.equipment)
  person = class.clients[client]
  load = person.loads.get(exercise) else panic("an approved weight has a load")
  if percent_short(weight, load) <= class.leeway { return none }
  tasks = tasks_for(class, person, exercise, class.equipment.whole_stock())
  why = if tasks.any(task => task.weight > weight) {
    "heavier weights are in use"
  } else {
    "no weight is nearer"
  }

  "{class.exercises[exercise].name} is light, at {with_unit(class, weight)} ({why})"
}

// Returns none if everyone does each station's own exercise, within the leeway of their load, and
// then the first choice of any finisher.
pub fn compromises(approved: Approved) -> Text? {
  var lines = List<Text>()
  for client, person in approved.class.clients {
    for round in 0..approved.plan.rounds.size {
      for note in [replacement(approved, client, round), light_load(approved, client, round)] {
        lines.push("{person.name}, round {round + 1}: {note else continue}")
      }
    }

    if replaced_finisher(approved, client) is some(note) {
      lines.push("{person.name}, finisher: {note}")
    }
  }

  if lines.is_empty() { none } else { "NOTES\n{indented(lines)}" }
}
