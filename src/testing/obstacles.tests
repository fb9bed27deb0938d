// A slow model of what else a client could have been given, and what stood in the way. It works
// from a sample and its printed cards, and shares no code with the program.
import ./printout { CardRow }
import ./samples { Sample, SampleExercise, Stock, kind_of }

// Returns the exercise on a row of the client's card and their load for it, if it has weights.
pub fn lift_in(class: Sample, client: Int, row: CardRow) -> (SampleExercise, F64)? {
  exercise = class.exercises[try row.exercise]
  (exercise, try class.clients[client].loads.get(exercise.name))
}

// Returns the stock that the other clients' cards leave for this one.
pub fn left_for(class: Sample, cards: [List<CardRow>], client: Int, round: Int) -> List<Stock> {
  var taken = List<Text>()
  for other, card in cards {
    if other == client { continue }
    for thing in card[round].kit {
      taken.push(thing.kind())
      for plate in thing.side { taken.grow_by(2, plate.name(class.unit)) }
    }
  }

  class.stock.map(stock => Stock {
    ..stock,
    owned: stock.owned - taken.count(it => it == kind_of(class, stock)),
  })
}

// Tries every way to equip the exercise from `stock`, and returns the heaviest that's within the
// load. That's 0 if it needs no weights, and none if it can't be equipped.
pub fn heaviest(class: Sample, stock: [Stock], exercise: SampleExercise, load: F64) -> F64? {
  var best = 0.0
  for (count, gear) in exercise.needs {
    // Each way is a weight, and the fewest plates on a side that make it.
    var ways = stock.filter(it => it.gear == gear and it.owned >= count).map(it => (it.weight, 0))
    if class.sleeves.get(gear) is some(sleeve) {
      for plate in stock.filter(it => sleeve.fits(it.gear, it.weight)) {
        for _ in 0..plate.owned / (2 * count) {
          ways += ways.map(((weight, plates)) => (weight + 2.0 * plate.weight, plates + 1))
          ways.retain(
            ((weight, plates)) => weight <= load and plates <= (sleeve.a_side else plates)
          )
          ways.sort_by(way => way)
          ways.dedup_by(way => way.0)
        }
      }
    }

    best = max(best, (try ways.filter(way => way.0 <= load).max_by(way => way.0)).0)
  }

  best
}

pub fn is_short_by_more_than(percent: Int, weight: F64, load: F64) -> Bool {
  (load - weight) * 100.0 > F64(percent) * load
}

// Returns why the client can't have the exercise in this round, or none if they could have had it.
pub fn obstacle(class: Sample, cards: [List<CardRow>], client: Int, round: Int, at: Int) -> Text? {
  person = class.clients[client]
  exercise = class.exercises[at]
  if person.avoided(exercise) is some(name) { return "avoids {name}" }
  if exercise.is_weighted() and not person.loads.has(exercise.name) { return "no load is set" }
  load = person.loads.get(exercise.name) else 0.0
  best = heaviest(class, class.stock, exercise, load) else return "no equipment suits"

  for neighbor in [round - 1, round + 1] {
    if class.laps == 1 and not 0 <= neighbor < class.stations { continue }
    other =
      class.exercises[cards[client][neighbor.floor_mod(class.stations)].exercise else continue]
    if exercise.muscles.first_where(muscle => other.muscles.has(muscle)) is some(muscle) {
      return "it would work {muscle} twice in a row"
    }
  }

  // Any load is better than a rest, but only one that's near enough is better than an alternative.
  tolerated = if cards[client][round].exercise is none { 100 } else { max(class.leeway, 30) }
  if is_short_by_more_than(tolerated, best, load) { return "the weights are much too light" }
  free = heaviest(class, left_for(class, cards, client, round), exercise, load)
  if free is some(weight) and not is_short_by_more_than(tolerated, weight, load) { return none }
  "the equipment is in use"
}
