// Classes like Saturday's, and a model that tells whether one has a perfect plan: one in which
// every load is within the leeway, and an alternative is only given for what a client avoids. The
// model tries every plan, and shares only the reading of the class file with the program.
import random
import /src/class { Class, Client, Station }
import /src/equipment { Weight }

pub const saturday: Str = embed "../examples/saturday.txt"

// Each exercise's loads, from the weakest client's to the strongest's.
const loads: List<(Text, List<F64>)> = [
  ("Deadlift", [40.0, 45.0, 50.0, 55.0, 60.0, 65.0, 70.0, 75.0, 80.0, 85.0, 90.0]),
  ("Front squat", [25.0, 30.0, 35.0, 40.0, 45.0, 50.0, 55.0, 60.0]),
  ("Dumbbell bench", [7.0, 7.0, 9.5, 9.5, 12.0, 12.0, 14.5, 17.0]),
  ("Press", [5.0, 8.0]),
  ("Swing", [8.0, 12.0, 12.0, 16.0, 16.0, 20.0]),
  ("Curl", [3.0, 5.0, 5.0, 5.0, 8.0, 8.0, 8.0]),
  ("Twist", [2.5, 5.0, 5.0, 5.0, 10.0, 10.0]),
  ("Lateral raise", [3.0, 5.0]),
  ("Goblet squat", [12.0]),
]

const movements: List<Text> = ["squat", "hinge", "overhead", "jumping", "twisting"]

pub fn shuffled(file: Str, seed: Int) -> Text {
  var rng = random.stream(seed, 1)
  var sections = file.split('[').list()[1..].map(section => "[{section}")
  rng.shuffle(edit sections)
  sections.join("")
}

// Saturday's stations and equipment, and six to eight clients with similar loads.
pub fn like_saturday(seed: Int) -> Text {
  var rng = random.stream(seed, 0)
  var file = Text(saturday.cut_text("[client").0)
  for client in 0..min(rng.between(6, 9), 8) {
    file.add("[client C{client}]\navoid: {rng.sample(movements, rng.below(3)).join(", ")}\n")
    strength = rng.below(100)
    for (exercise, range) in loads {
      percentile = (strength + rng.between(-20, 20)).clamp(0, 99)
      file.add("{exercise}: {range[percentile * range.size / 100]}\n")
    }
  }

  shuffled(file, seed)
}

// Gives a class like Saturday's three kinds of plates, and bars that don't take them all.
pub fn with_three_kinds(file: Str) -> Text {
  file
    .replace(
      "plates: 2 x 15, 4 x 10, 4 x 5, 4 x 2.5, 4 x 1.25",
      "bumper plates: 2 x 15, 2 x 10, 2 x 5\nplates: 2 x 10, 2 x 5, 2 x 2.5, 2 x 1.25\n"
        + "small plates: 4 x 2.5, 4 x 1.25, 4 x 5",
    )
    .replace(
      "1 x 15, takes plates",
      "1 x 15, takes plates, takes bumper plates, takes small plates",
    )
    .replace("2 x 2, takes plates", "2 x 2, takes small plates, 2 a side, none over 5")
}

// `takes` has an item for each piece, and `weight` is that of each weighted one.
data Way { takes: List<Size>, weight: Weight }

// Returns every way to make `count` matching pieces from one item, with any plates on a bar.
fn ways_from(class: Class, item: Size, count: Size) -> List<Way> {
  items = class.equipment.items
  var ways: List<Way> = [Way { takes: List.filled(count, item), weight: items[item].weight }]
  if class.equipment.role(item) != :bar { return ways }
  sleeve = class.equipment.gear[items[item].gear].sleeve
  for plate, stock in items {
    if not sleeve.kinds.has(stock.gear) or stock.weight > (sleeve.heaviest else stock.weight) {
      continue
    }

    ways = ways.flat_map(way => List.filled_by(stock.owned / (2 * count) + 1, pairs => Way {
      takes: way.takes + List.filled(2 * count * pairs, plate),
      weight: way.weight + stock.weight * (2 * pairs),
    }))
  }

  most = sleeve.most_plates else return ways
  ways.filter(way => way.takes.size <= count + 2 * count * most)
}

// Returns what each way to give the client a perfect turn takes from the stock.
fn perfect_kits(class: Class, client: Client, station: Station) -> List<List<Size>> {
  offered = [station.exercise] + station.alternatives
  exercise = offered.first_where(at => client.objection(class.exercises[at]) is none) else return []
  var kits: List<List<Size>> = [[]]
  for need in class.exercises[exercise].needs {
    var ways = List<Way>()
    for item, stock in class.equipment.items {
      if stock.gear == need.gear { ways.append(ways_from(class, item, need.count)) }
    }

    if class.equipment.gear[need.gear].role != :device {
      load = client.loads.get(exercise) else return []
      ways.retain(way => way.weight <= load and (load - way.weight) * 100 <= load * class.leeway)
    }

    kits = kits.flat_map(kit => ways.map(way => kit + way.takes))
  }

  kits
}

// `kits` is by client and then station. `known` has the verdict on each round that's been tried, by
// the number whose digits are its clients' stations.
data Model { kits: List<List<List<List<Size>>>>, spare: List<Int>, known: List<Bool?> }

// Says that the clients from `client` on can all be equipped at their stations.
fn Model.can_equip(edit self, stations: [Size], client: Size) -> Bool {
  if client == stations.size { return true }
  for kit in copy @kits[client][stations[client]] {
    for item in kit { @spare[item] -= 1 }
    fits = kit.all(item => @spare[item] >= 0) and @can_equip(stations, client + 1)
    for item in kit { @spare[item] += 1 }
    if fits { return true }
  }

  false
}

fn Model.can_equip_lap(edit self, order: [Size], starts: [Size]) -> Bool {
  for round in 0..8 {
    var key = 0
    for start in starts { key = key * 8 + order[(start + round) % 8] }
    if @known[key] is none {
      @known[key] = @can_equip(starts.map(start => order[(start + round) % 8]), 0)
    }

    if @known[key] == false { return false }
  }

  true
}

// Returns each list of `size` different numbers below 8 that begins with 0.
fn arrangements(size: Size) -> List<List<Size>> {
  all: List<Size> = [0, 1, 2, 3, 4, 5, 6, 7]
  var found: List<List<Size>> = [[0]]
  for _ in 1..size {
    found = found.flat_map(list => all.filter(at => not list.has(at)).map(at => list + [at]))
  }

  found
}

// Saturday's alternatives work no muscle that their stations don't, so it's enough that the
// stations' muscles alternate. A lap is a circle, so any station and any round may come first.
pub fn has_perfect_plan(class: Class) -> Bool {
  require class.stations.size == 8, class.clients.size <= 8

  var model = Model {
    kits: class.clients.map(
      client => class.stations.map(station => perfect_kits(class, client, station))
    ),
    spare: class.equipment.items.map(item => Int(item.owned)),
    known: List.filled(8.pow(class.clients.size), none),
  }

  exercises = class.stations.map(station => class.exercises[station.exercise])
  all_starts = arrangements(class.clients.size)
  for order in arrangements(8) {
    alternates = every stop in 0..8 {
      exercises[order[stop]].shared_muscle(exercises[order[(stop + 1) % 8]]) is none
    }

    if not alternates { continue }
    for starts in all_starts {
      if model.can_equip_lap(order, starts) { return true }
    }
  }

  false
}
