// A trainer follows the printed plan to the letter, in a gym that has only what she owns. This
// knows the class from its sample, and the plan from its text, and shares no code with the program.
import ./class_file { read_class }
import ./samples { Sample, SampleExercise, sample }
import ./search { arrange }

// `name` is as printed, such as "20 kg barbell #2". `side` has the plates on each side, in order.
data Thing { name: Text, side: List<F64> }

// `pile` counts things by their names without any number, such as "20 kg barbell".
data Gym { unit: Text, pile: Map<Text, Int>, stations: List<List<Thing>> }

fn between(text: Str, start: Str, end: Str) -> Text {
  (text.cut_text(start).1 else panic("no '{start}' in '{text}'")).cut_text(end).0
}

fn float(text: Str) -> F64 { text.to_float() else panic("'{text}' isn't a number") }
fn whole(text: Str) -> Int { text.to_int() else panic("'{text}' isn't a whole number") }
fn plates(text: Str) -> List<F64> { text.split_text(" + ").map(plate => float(plate)) }

fn things(text: Str) -> List<Thing> {
  var found = List<Thing>()
  if text is "nothing" | "-" { return found }
  for part in text.split_text(", ") {
    (count, one) = if part.cut_text(" x ") is (digits, some(rest)) {
      (whole(digits), rest)
    } else {
      (1, part)
    }

    side = if one.contains(" with ") {
      plates(between(one, " with ", " on each side"))
    } else {
      List<F64>()
    }

    found.grow_by(count, Thing {
      name: one.cut_text(" with ").0,
      side: side.sorted_by(plate => plate),
    })
  }

  found
}

fn Thing.kind(self) -> Text { @name.cut_text(" #").0 }
fn Thing.gear(self) -> Text { @kind().words().last() else panic("a thing has a name") }

fn Thing.weight(self, unit: Str) -> F64? {
  (number, some(_)) = @name.cut_text(" {unit} ") else return none
  float(number) + 2.0 * @side.sum()
}

fn Gym.fetch(edit self, kind: Str, count: Int) {
  edit left = @pile.get_or_insert(kind, 0)
  left -= count
  expect left >= 0
}

fn Gym.new(class: Sample, set_up: [Str]) -> Gym {
  pile = Map.of(
    class.stock,
    it => (if it.weight == 0.0 { it.gear } else { "{it.weight} {class.unit} {it.gear}" }, it.owned),
  )
  var gym = Gym { unit: class.unit, pile, stations: [] }
  for stop, line in set_up {
    placed = things(between(line, "Station {stop + 1}: ", "\n"))
    for thing in placed {
      gym.fetch(thing.kind(), 1)
      for plate in thing.side { gym.fetch("{plate} {class.unit} plate", 2) }
    }

    gym.stations.push(placed)
  }

  gym
}

fn stop_of(place: Str) -> Int { whole(place.trim_prefix("station ")) - 1 }

fn Gym.position(self, stop: Int, name: Str) -> Int {
  @stations[stop].find_where(thing => thing.name == name) else panic("no {name} at {stop + 1}")
}

fn Gym.carry(edit self, name: Str, from: Str, to: Str) {
  var thing = Thing { name, side: [] }
  if from == "the pile" {
    @fetch(name, 1)
  } else {
    at = @position(stop_of(from), name)
    thing = @stations[stop_of(from)].remove(at)
  }

  if to == "the pile" {
    expect thing.side.is_empty()
    @fetch(name, -1)
  } else {
    @stations[stop_of(to)].push(thing)
  }
}

fn Gym.follow(edit self, step: Str) {
  if step.starts_with("Carry ") {
    for thing in things(between(step, "Carry ", " from ")) {
      @carry(thing.name, between(step, " from ", " to "), between(step, " to ", "\n"))
    }

    return
  }

  stop = stop_of(between(step, " at ", "\n"))
  at = @position(stop, between(step, " each side of ", " at "))
  var side = copy @stations[stop][at].side
  if step.starts_with("Put ") {
    for plate in plates(between(step, "Put ", " on ")) {
      @fetch("{plate} {@unit} plate", 2)
      side.push(plate)
    }
  } else {
    for plate in plates(between(step, "Take ", " off ")) {
      @fetch("{plate} {@unit} plate", -2)
      _ = side.remove(side.find(plate) else panic("that plate isn't on the bar"))
    }
  }

  @stations[stop][at].side = side.sorted_by(plate => plate)
}

// Has a client follow one row of their card, taking their equipment from `free`.
fn do_turn(class: Sample, client: Int, row: [Text], edit free: List<Thing>) -> SampleExercise? {
  if row[2] == "Rest" { return none }
  exercise = class.exercises[whole(row[2].trim_prefix("E"))]
  expect class.clients[client].avoided(exercise) is none

  kit = things(row[4])
  expect kit.size == exercise.needs.sum(((count, _)) => count)
  for (count, gear) in exercise.needs { expect kit.count(thing => thing.gear() == gear) == count }
  for thing in kit {
    _ = free.remove(free.find(thing) else panic("{thing.name} isn't there as the card says"))
    weight = thing.weight(class.unit) else continue
    expect weight == float(row[3].cut(' ').0)
    expect class.clients[client].loads.get(exercise.name) is some(load) and weight <= load
  }

  exercise
}

fn block(plan: Str, title: Str) -> List<Text> {
  between(plan, "\n{title}\n", "\n\n").lines().map(line => Text(line))
}

fn cells(line: Str) -> List<Text> {
  line.split_text("  ").map(cell => Text(cell.trim())).filter(cell => not cell.is_empty())
}

fn steps_before(plan: Str, round: Int) -> List<Text> {
  title = if round == 0 { "  Before the next lap:" } else { "  Before round {round + 1}:" }
  lines = block(plan, "CHANGES")
  start = lines.find_where(line => line.starts_with(title)) else panic("no '{title}'")
  var steps = List<Text>()
  for line in lines[start + 1..] { steps.push(line.strip_prefix("    ") else break) }
  steps
}

fn run_class(class: Sample, plan: Str) {
  var gym = Gym(class, block(plan, "SET-UP").map(line => line[..]))
  stations = block(plan, "STATIONS")[1..].map(line => cells(line))
  expect stations.map(row => row[1]).sorted()
    == class.exercises[..class.stations].map(it => it.name)

  var last_muscles = List.filled(class.clients.size, List<Text>())
  for turn in 0..class.stations * class.laps {
    round = turn % class.stations
    if turn > 0 {
      for step in steps_before(plan, round) { gym.follow(step) }
    }

    var free = copy gym.stations
    for client, person in class.clients {
      row = cells(block(plan, "CARD FOR {person.name}")[1 + round])
      start =
        stations.find_where(it => it[3].split_text(", ").has(person.name)) else panic("no start")
      stop = (start + round) % class.stations
      expect row[0] == "{round + 1}" and row[1] == "{stop + 1}"

      exercise = do_turn(class, client, row, edit free[stop])
      offered = class.offered_at(whole(stations[stop][1].trim_prefix("E")))
      expect row[2] == "Rest" or offered.any(at => row[2] == "E{at}")

      muscles = exercise?.muscles else []
      expect not muscles.any(muscle => last_muscles[client].has(muscle))
      last_muscles[client] = muscles
    }
  }
}

test "following the printed plan keeps every rule" {
  seed = each(0..400)
  class = sample(seed, 1 + seed % 7, 1 + seed % 9, has_weights: true)
  run_class(class, report(arrange(read_class(class.file()), seed % 4 * 400)))
}
