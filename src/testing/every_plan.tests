// A model that tries every plan for a class of three stations, however light its loads. A rest
// costs 100 and an alternative 1.
import ../plan { Plan }
import ./samples { Sample, Stock }

// `given` has an exercise, or none, for each turn so far, by round and then client. It returns none
// if the rests aren't shared out in any plan that begins that way.
fn least_cost(class: Sample, order: [Int], starts: [Int], edit given: List<Int?>) -> Int? {
  clients = starts.size
  if given.size == clients * class.stations {
    return if shares_its_rests(class, order, starts, given) { 0 } else { none }
  }

  round = given.size / clients
  client = given.size % clients
  station = order[(starts[client] + round) % class.stations]

  var options: List<(Int?, Int)> = [(none, 100), (station, 0)]
  for alternative in class.offered_at(station)[1..] { options.push((alternative, 1)) }
  var costs = List<Int>()
  for (option, cost) in options {
    given.push(option)
    if last_turn_is_allowed(class, given) {
      if least_cost(class, order, starts, edit given) is some(later) { costs.push(cost + later) }
    }

    _ = given.pop()
  }

  costs.min()
}

fn shares_its_rests(class: Sample, order: [Int], starts: [Int], given: [Int?]) -> Bool {
  clients = starts.size
  var rests = List.filled(clients, 0)
  for turn, exercise in given { rests[turn % clients] += Int(exercise is none) }
  for turn, exercise in given {
    (round, client) = (turn / clients, turn % clients)
    for other in 0..clients {
      if exercise is not none or rests[other] > rests[client] - 2 { continue }
      for option in class.offered_at(order[(starts[client] + round) % class.stations]) {
        var swapped = copy given
        swapped[round * clients + other] = none
        swapped[turn] = option
        if every end in 1..=given.size { last_turn_is_allowed(class, swapped[..end]) } {
          return false
        }
      }
    }
  }

  true
}

fn last_turn_is_allowed(class: Sample, given: [Int?]) -> Bool {
  clients = class.clients.size
  turn = given.size - 1
  exercise = class.exercises[given[turn] else return true]
  if class.clients[turn % clients].avoided(exercise) is not none { return false }

  var neighbors = List<Int?>()
  if turn >= clients { neighbors.push(given[turn - clients]) }
  if class.laps > 1 and turn / clients == class.stations - 1 {
    neighbors.push(given[turn % clients])
  }

  for neighbor in neighbors {
    muscles = class.exercises[neighbor else continue].muscles
    if muscles.any(muscle => exercise.muscles.has(muscle)) { return false }
  }

  var wants = List<Want>()
  for client, at in given[turn - turn % clients..] {
    other = class.exercises[at else continue]
    load = class.clients[client].loads.get(other.name) else 0.0
    for (count, gear) in other.needs { wants.push(Want { count, gear, load }) }
  }

  can_supply(class.stock, wants)
}

data Want { count: Int, gear: Text, load: F64 }

// Tries each size for each want. Bars are left empty, since that leaves the most for others.
fn can_supply(stock: [Stock], wants: [Want]) -> Bool {
  want = wants.first() else return true
  for at, size in stock {
    if size.gear != want.gear or size.weight > want.load or size.owned < want.count { continue }
    var left = copy stock
    left[at].owned -= want.count
    if can_supply(left, wants[1..]) { return true }
  }

  false
}

pub fn cost_of(plan: Plan) -> Int {
  var cost = 0
  for at, round in plan.rounds {
    for client, exercise in round.exercises {
      station = plan.order[plan.stop(client, at)]
      cost += if exercise is none { 100 } else if exercise != station { 1 } else { 0 }
    }
  }

  cost
}

const orders: List<List<Int>> = [[0, 1, 2], [0, 2, 1], [1, 0, 2], [1, 2, 0], [2, 0, 1], [2, 1, 0]]

pub fn least_of_all_plans(class: Sample) -> Int {
  var least = Int.max_value(), given = List<Int?>()
  for order in orders {
    for starts in orders {
      cost = least_cost(class, order, starts[..class.clients.size], edit given)
      least = min(least, cost else panic("a plan in which everyone rests is fair"))
    }
  }

  least
}
