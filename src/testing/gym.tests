// A trainer follows the printed plan to the letter, in a gym that has only what she owns. This
// knows the class from its sample, and the plan from its text, and shares no code with the program.
import ./printout { BarChange, CardRow, Change, Printout, Thing }
import ./samples { Sample, SampleExercise, Stock, kind_of }

// `pile` counts things by their names without any number, such as "20 kg barbell".
data Gym { class: Sample, pile: Map<Text, Int>, stations: List<List<Thing>> }

// Expects that a thing's plates fit it, and sit heaviest first, with equal weights as they're
// listed.
fn check_plates(class: Sample, thing: Thing) {
  if thing.side.is_empty() { return }
  sleeve = class.sleeves.get(thing.gear(class.unit)) else panic("{thing.name} isn't a bar")
  expect thing.side.size <= (sleeve.a_side else thing.side.size)
  expect thing.side.all(plate => sleeve.fits(plate.gear, plate.weight))
  expect thing.side == thing.side.sorted_by(plate => {
    (
      -plate.weight,
      class.stock.find_where(stock => stock.gear == plate.gear) else panic("unlisted"),
    )
  })
}

fn Gym.fetch(edit self, kind: Str, count: Int) {
  edit left = @pile.get_or_insert(kind, 0)
  left -= count
  expect left >= 0
}

fn Gym.new(class: Sample, set_up: [List<Thing>]) -> Gym {
  pile = Map.of(class.stock, stock => (kind_of(class, stock), stock.owned))
  var gym = Gym { class, pile, stations: [] }
  for placed in set_up {
    for thing in placed {
      gym.fetch(thing.kind(), 1)
      for plate in thing.side { gym.fetch(plate.name(class.unit), 2) }
      check_plates(class, thing)
    }

    gym.stations.push(placed)
  }

  gym
}

fn Gym.position(self, stop: Int, name: Str) -> Int {
  @stations[stop].find_where(thing => thing.name == name) else panic("no {name} at {stop + 1}")
}

fn Gym.carry(edit self, name: Str, from: Int?, to: Int?) {
  var thing = Thing { name, side: [] }
  if from is some(stop) {
    at = @position(stop, name)
    thing = @stations[stop].remove(at)
  } else {
    @fetch(name, 1)
  }

  if to is some(stop) {
    @stations[stop].push(thing)
  } else {
    expect thing.side.is_empty()
    @fetch(name, -1)
  }
}

fn Gym.put_on(edit self, change: BarChange) {
  at = @position(change.stop, change.bar)
  for plate in change.plates {
    @fetch(plate.name(@class.unit), 2)
    @stations[change.stop][at].side.push(plate)
  }

  check_plates(@class, @stations[change.stop][at])
}

fn Gym.take_off(edit self, change: BarChange) {
  at = @position(change.stop, change.bar)
  for plate in change.plates {
    @fetch(plate.name(@class.unit), -2)
    expect @stations[change.stop][at].side.pop() == plate
  }

  check_plates(@class, @stations[change.stop][at])
}

fn Gym.follow(edit self, changes: [Change]) {
  for change in changes {
    match change {
      :carry(trip) => for thing in trip.things { @carry(thing.name, trip.from, trip.to) }
      :put_on(plates) => @put_on(plates)
      :take_off(plates) => @take_off(plates)
    }
  }
}

// Has a client follow one row of their card, taking their equipment from `free`.
fn do_turn(class: Sample, client: Int, row: CardRow, edit free: List<Thing>) -> SampleExercise? {
  exercise = class.exercises[try row.exercise]
  expect class.clients[client].avoided(exercise) is none

  kit = row.kit
  expect kit.size == exercise.needs.sum(((count, _)) => count)
  for (count, gear) in exercise.needs {
    expect kit.count(thing => thing.gear(class.unit) == gear) == count
  }

  for thing in kit {
    _ = free.remove(free.find(thing) else panic("{thing.name} isn't there as the card says"))
    weight = thing.weight(class.unit) else continue
    load = class.clients[client].loads.get(exercise.name) else panic("no load is set")
    expect weight <= load
    each_one = if kit.count(it => it.gear(class.unit) == thing.gear(class.unit)) > 1 {
      " each"
    } else {
      ""
    }

    set = if weight < load { " (set {load})" } else { "" }
    expect row.load == "{weight} {class.unit}{each_one}{set}"
  }

  if not exercise.is_weighted() { expect row.load == "-" }

  exercise
}

// Goes through every lap, and expects that each step can be followed and that no rule is broken.
pub fn run_class(class: Sample, plan: Printout) {
  var gym = Gym(class, plan.set_up)
  expect plan.stations.map(row => row.exercise).sorted()
    == List.filled_by(class.stations, at => Int(at))

  var last_muscles = List.filled(class.clients.size, List<Text>())
  for turn in 0..class.stations * class.laps {
    round = turn % class.stations
    if turn > 0 { gym.follow(plan.changes[round]) }

    var free = copy gym.stations
    for client, person in class.clients {
      row = plan.cards[client][round]
      start = plan.stations.find_where(it => it.starters.has(person.name)) else panic("no start")
      expect row.round == round and row.stop == (start + round) % class.stations
      if row.exercise is some(at) { expect class.offered_at(row.station).has(at) }

      muscles = do_turn(class, client, row, edit free[row.stop])?.muscles else []
      expect not muscles.any(muscle => last_muscles[client].has(muscle))
      last_muscles[client] = muscles
    }
  }
}

// Returns the stock that stays in the pile for the whole class.
pub fn never_out(class: Sample, plan: Printout) -> List<Stock> {
  var gym = Gym(class, plan.set_up)
  var stock = copy class.stock
  for round in 0..class.stations {
    if round > 0 { gym.follow(plan.changes[round]) }

    for edit size in stock { size.owned = min(size.owned, gym.pile[kind_of(class, size)]) }
  }

  stock
}
