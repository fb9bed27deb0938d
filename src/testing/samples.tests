// Random classes with little equipment, for tests. A sample keeps what it wrote in its class file,
// so that a test can judge a plan without trusting the program's own reading of it.
import random

// `alternatives` is what a station's line lists, or none if it has no such line.
pub data SampleExercise {
  name: Text,
  muscles: List<Text>,
  movements: List<Text>,
  needs: List<(Int, Text)>,
  alternatives: List<Int>?,
}

pub data SampleClient { name: Text, avoids: List<Text>, loads: Map<Text, F64> }
pub data Stock { gear: Text, weight: F64, owned: Int }

// What a bar's line says after its sizes. `takes` has the gear of each kind, such as "bumper
// plate".
pub data SampleSleeve { takes: List<Text> = ["plate"], a_side: Int? = none, none_over: F64? = none }

// The first `stations` exercises are the stations. The file leaves out a default unit or leeway.
pub data Sample {
  laps: Int,
  unit: Text,
  leeway: Int,
  stations: Int,
  stock: List<Stock>,
  exercises: List<SampleExercise>,
  clients: List<SampleClient>,
  sleeves: Map<Text, SampleSleeve>,
}

const muscles: List<Text> = ["legs", "back", "chest", "core", "arms"]
const movements: List<Text> = ["jumping", "overhead", "twisting"]

const unweighted_needs: List<List<(Int, Text)>> = [[], [(1, "mat")], [(1, "bench")], [(2, "mat")]]

const weighted_needs: List<List<(Int, Text)>> = [
  [(1, "barbell")],
  [(1, "barbell"), (1, "bench")],
  [(2, "handle")],
  [(1, "kettlebell")],
  [(2, "kettlebell")],
  [(1, "plate"), (1, "mat")],
]

const sizes: List<(Text, F64, Int)> = [
  ("plate", 10.0, 5),
  ("plate", 5.0, 6),
  ("plate", 1.25, 9),
  ("barbell", 20.0, 2),
  ("barbell", 7.5, 1),
  ("handle", 2.0, 4),
  ("kettlebell", 8.0, 3),
  ("kettlebell", 16.0, 2),
  ("mat", 0.0, 3),
  ("bench", 0.0, 1),
]

fn one_of<T: Copy>(edit rng: random.Rng, items: [T]) -> T { items[rng.below(items.size)] }

fn is_device(gear: Str) -> Bool { gear is "mat" | "bench" }

pub fn SampleExercise.is_weighted(self) -> Bool { @needs.any(((_, gear)) => not is_device(gear)) }

// Gives its name as a plan prints it, such as "20 kg barbell".
pub fn kind_of(class: Sample, stock: Stock) -> Text {
  if stock.weight == 0.0 { stock.gear } else { "{stock.weight} {class.unit} {stock.gear}" }
}

// Returns the first thing on the client's list that rules the exercise out.
pub fn SampleClient.avoided(self, exercise: SampleExercise) -> Text? {
  @avoids.first_where(name => name == exercise.name or exercise.movements.has(name))
}

// Returns the exercises that a client may be given at a station, best first.
pub fn Sample.offered_at(self, station: Int) -> List<Int> {
  var offered: List<Int> = [station]
  if @exercises[station].alternatives is some(listed) { return offered + listed }
  for spare in @stations..@exercises.size {
    if @exercises[spare].muscles.has(@exercises[station].muscles[0]) { offered.push(spare) }
  }

  offered
}

// A line lists every spare exercise, or else a few of any kind, which may be other stations.
fn draw_alternatives(edit rng: random.Rng, station: Int, stations: Int, total: Int) -> List<Int>? {
  others = List.filled_by(total, at => Int(at)).filter(at => at != station)
  match rng.below(3) {
    0 => none
    1 => others.filter(at => at >= stations)
    else => rng.sample(others, min(rng.below(4), others.size))
  }
}

fn draw_client(edit rng: random.Rng, name: Str, exercises: [SampleExercise]) -> SampleClient {
  var loads = Map<Text, F64>()
  for exercise in exercises {
    if exercise.is_weighted() and rng.below(10) > 0 {
      loads[exercise.name] = F64(rng.between(2, one_of(edit rng, [8, 24]))) * 2.5
    }
  }

  avoidable = movements + [one_of(edit rng, exercises).name]
  SampleClient { name, avoids: rng.sample(avoidable, one_of(edit rng, [0, 0, 1, 2])), loads }
}

pub fn sample(seed: Int, stations: Int, clients: Int, has_weights: Bool) -> Sample {
  var rng = random.new(u64(seed))
  needs = if has_weights {
    unweighted_needs + weighted_needs + weighted_needs
  } else {
    unweighted_needs
  }

  total = stations + rng.below(4)
  exercises = List.filled_by(total, at => SampleExercise {
    name: "E{at}",
    muscles: rng.sample(muscles, 1 + rng.below(3) / 2),
    movements: rng.sample(movements, one_of(edit rng, [0, 1, 1, 2])),
    needs: one_of(edit rng, needs),
    alternatives: if at < stations {
      draw_alternatives(edit rng, at, stations, total)
    } else {
      none
    },
  })

  people = List.filled_by(clients, at => draw_client(edit rng, "C{at}", exercises))
  Sample {
    laps: if stations > 1 { rng.between(1, 2) } else { 1 },
    unit: one_of(edit rng, ["kg", "lb"]),
    leeway: one_of(edit rng, [10, 10, 0, 5, 25, 40, 100]),
    stations,
    stock: sizes.map(((gear, weight, most)) => Stock {
      gear,
      weight,
      owned: rng.between(most / 3, most),
    }),
    exercises,
    clients: people,
    sleeves: Map.of_pairs([("barbell", SampleSleeve {}), ("handle", SampleSleeve {})]),
  }
}

const kinds: List<Text> = ["plate", "bumper plate", "steel plate"]

const named_sizes: List<(Text, F64, Int)> = [
  ("bumper plate", 15.0, 3),
  ("bumper plate", 10.0, 4),
  ("bumper plate", 5.0, 4),
  ("steel plate", 5.0, 5),
  ("steel plate", 2.5, 6),
  ("steel plate", 1.25, 4),
]

// Adds two kinds of plates, gives the bars limits, and shuffles the lines of the equipment.
pub fn Sample.with_kinds(self, seed: Int) -> Sample {
  var rng = random.stream(seed, 2)
  var class = copy self
  for (gear, weight, most) in named_sizes {
    class.stock.push(Stock { gear, weight, owned: rng.between(0, most) })
  }

  rng.shuffle(edit class.stock)
  for _, edit sleeve in class.sleeves {
    sleeve.takes = rng.sample(kinds, rng.between(1, 3))
    if rng.chance(0.6) { sleeve.a_side = rng.between(1, 4) }
    if rng.chance(0.4) { sleeve.none_over = one_of(edit rng, [1.0, 2.5, 5.0, 12.0]) }
  }

  var used = class.sleeves.values().flat_map(sleeve => sleeve.takes)
  for edit exercise in class.exercises {
    for edit need in exercise.needs {
      if need.1 == "plate" { need.1 = one_of(edit rng, kinds) }
      used.push(need.1)
    }
  }

  // A named kind that nothing uses would be refused.
  class.stock.retain(stock => used.has(stock.gear) or not stock.gear.ends_with(" plate"))
  class
}

const lifting_needs: List<List<(Int, Text)>> = [
  [(1, "barbell")],
  [(1, "barbell")],
  [(1, "barbell")],
  [(2, "handle")],
  [(1, "plate")],
  [],
]

// Mostly barbell stations, with a pair or two of many sizes of plate, down to micro plates.
pub fn lifting_class(seed: Int, stations: Int, clients: Int) -> Sample {
  var class = sample(seed, stations, clients, has_weights: false)
  var rng = random.stream(seed, 4)
  class.leeway = one_of(edit rng, [10, 10, 10, 5, 2, 0])
  class.stock = [
    Stock { gear: "barbell", weight: 20.0, owned: rng.between(2, 3) },
    Stock { gear: "barbell", weight: 15.0, owned: rng.below(2) },
    Stock { gear: "handle", weight: 2.0, owned: rng.between(2, 4) },
  ]
  for weight in [20.0, 15.0, 10.0, 5.0, 2.5, 1.25, 0.5, 0.25] {
    gear = if weight < 1.0 { "micro plate" } else { "plate" }
    class.stock.push(Stock { gear, weight, owned: one_of(edit rng, [2, 2, 2, 3, 4, 6]) })
  }

  for _, edit sleeve in class.sleeves {
    sleeve.takes = ["plate", "micro plate"]
    if rng.chance(0.3) { sleeve.a_side = rng.between(2, 5) }
  }

  for at, edit exercise in class.exercises {
    exercise.muscles = [muscles[at % muscles.size]]
    exercise.needs = one_of(edit rng, lifting_needs)
    (_, gear) = exercise.needs.first() else continue
    (least, most) = if gear == "barbell" { (20, 44) } else { (2, 8) }
    for edit client in class.clients {
      client.loads[exercise.name] = 2.5 * F64(rng.between(least, most))
    }
  }

  class
}

// Each seed is tried with plain plates, and then with kinds and sleeves.
pub fn drawn_class(seed: Int) -> Sample {
  class = sample(seed, 1 + seed % 7, 1 + seed % 9, has_weights: true)
  if each(false, true) { class.with_kinds(seed) } else { class }
}

pub fn drawn_or_lifting_class(seed: Int) -> Sample {
  if each(false, true) {
    drawn_class(seed)
  } else {
    lifting_class(seed, 1 + seed % 4, 2 + seed % 3)
  }
}

pub fn SampleSleeve.fits(self, gear: Str, weight: F64) -> Bool {
  @takes.has(gear) and weight <= (@none_over else weight)
}

fn SampleSleeve.parts(self) -> List<Text> {
  var parts = @takes.map(gear => "takes {gear}s")
  if @a_side is some(most) { parts.push("{most} a side") }
  if @none_over is some(limit) { parts.push("none over {limit}") }
  parts
}

// Draws a client's equipment for an exercise, adds it to `used`, and returns what its load weighs.
fn draw_kit(edit rng: random.Rng, exercise: SampleExercise, edit used: List<Int>) -> F64 {
  positions = List.filled_by(sizes.size, at => at)
  var load = 0.0
  for (count, gear) in exercise.needs {
    size = one_of(edit rng, positions.filter(at => sizes[at].0 == gear))
    used[size] += count
    load += sizes[size].1
    if gear is not "barbell" | "handle" { continue }
    for plate in rng.sample(positions.filter(at => sizes[at].0 == "plate"), rng.below(3)) {
      used[plate] += 2 * count
      load += 2.0 * sizes[plate].1
    }
  }

  load
}

// A class that's built around a hidden plan with no compromise, and owns only what that plan uses.
pub fn planted(seed: Int, stations: Int, clients: Int) -> Sample {
  require clients <= stations

  var class = sample(seed, stations, clients, has_weights: true)
  var rng = random.stream(seed, 1)
  order = rng.sample(List.filled_by(stations, at => at), stations)
  for stop, station in order {
    neighbors = [order[(stop + 1) % stations], order[(stop + stations - 1) % stations]]
    free =
      muscles.filter(muscle => not neighbors.any(at => class.exercises[at].muscles.has(muscle)))
    class.exercises[station].muscles = [one_of(edit rng, free)]
  }

  starts = rng.sample(order, clients)
  for edit stock in class.stock { stock.owned = 0 }
  for round in 0..stations {
    var used = List.filled(sizes.size, 0)
    for at, start in starts {
      exercise = class.exercises[order[(start + round) % stations]]
      load = draw_kit(edit rng, exercise, edit used)
      class.clients[at].avoids = []
      if exercise.is_weighted() { class.clients[at].loads[exercise.name] = load }
    }

    for at, count in used { class.stock[at].owned = max(class.stock[at].owned, count) }
  }

  class
}

pub fn Sample.file(self) -> Text {
  var file = "[class]\nlaps: {@laps}\nmuscles: {muscles.join(",")}\n"
  if @unit != "kg" { file.add("unit: {@unit}\n") }
  if @leeway != 10 { file.add("leeway: {@leeway}%\n") }
  file.add("movements: {movements.join(",")}\n[equipment]\n")
  for gear, items in @stock.group_by(stock => stock.gear) {
    counts = items.map(item => if is_device(gear) {
      "{item.owned}"
    } else {
      "{item.owned} x {item.weight}"
    })

    limits = @sleeves.get(gear)?.parts() else []
    file.add("{gear}: {(counts + limits).join(",")}\n")
  }

  for at, exercise in @exercises {
    file.add("[{if at < @stations { "station" } else { "exercise" }} {exercise.name}]\n")
    if exercise.alternatives is some(listed) {
      file.add("alternatives: {listed.map(other => "E{other}").join(",")}\n")
    }

    file.add("works: {exercise.muscles.join(",")}\nmovements: {exercise.movements.join(",")}\n")
    file.add("needs: {exercise.needs.map(((count, gear)) => "{count} x {gear}").join(",")}\n")
  }

  for client in @clients {
    file.add("[client {client.name}]\navoid: {client.avoids.join(",")}\n")
    for name, load in client.loads { file.add("{name}: {load} {@unit}\n") }
  }

  file
}

test "the samples vary in each thing that a class file can say" {
  classes = List.filled_by(40, seed => sample(seed, 4, 4, has_weights: true))
  stations = classes.flat_map(class => class.exercises[..4])
  expect stations.any(station => station.movements.size == 2)
  expect stations.any(station => station.alternatives is some(listed) and listed.any(at => at < 4))
  expect classes.any(
    class => class.exercises[0].alternatives is none and class.offered_at(0).size > 1
  )
  expect classes.any(class => class.clients[0].avoids.size == 2)
  expect [0, 10, 100].all(leeway => classes.any(class => class.leeway == leeway))
  expect ["kg", "lb"].all(unit => classes.any(class => class.unit == unit))
}

test "the samples vary in their kinds and sleeves" {
  classes = List.filled_by(40, seed => sample(seed, 4, 4, has_weights: true).with_kinds(seed))
  sleeves = classes.flat_map(class => class.sleeves.values())
  expect [1, 2, 3].all(count => sleeves.any(sleeve => sleeve.takes.size == count))
  expect sleeves.any(sleeve => sleeve.a_side == 1 and sleeve.none_over is none)
  expect sleeves.any(sleeve => sleeve.a_side is none and sleeve.none_over == 5.0)
  expect classes.any(class => class.exercises.any(it => it.needs.has((1, "bumper plate"))))
}
