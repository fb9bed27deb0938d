// A plan for one lap and the finisher, and the rules that it has to pass before it can be printed.
// Every lap is the same. Nothing here depends on how the plan was found.
import ./class { Class }
import ./equipment { Equipment, Weight }
import ./rehearsal { can_be_set_up, leads_to }

// One bar, kettlebell, bench or hand-held plate, as it is during one round. A *stop* is a position
// in the circuit, and a piece that's at none is in the pile. A bar has one list of plates, so that
// its two sides can't differ.
pub data Piece {
  item: Size,
  stop: Size?,
  user: Size?,
  side: List<Size> = [],  // the plates on each side of a bar, from the inside out
}

// Some plates for each side of the bar that's at `stop`, in the order that they come off or go on.
// `bar` is a position in a round's pieces.
pub data Plates { bar: Size, stop: Size?, side: List<Size> }

// Carries `count` pieces that can't be told apart from the one at the position `like`.
pub data Trip { like: Size, count: Size, from: Size?, to: Size? }

// One line of the changes between rounds.
pub type Step = take_off(Plates) | carry(Trip) | put_on(Plates)

// `exercises` has one for each client, or none for a rest. `pieces` has the same pieces in the same
// order in every round.
pub data Round { exercises: List<Size?>, pieces: List<Piece>, steps_after: List<Step> = [] }

// `order` has the station at each stop, and `starts` has each client's first stop. `finishers`
// has the exercise that each client does after the final lap, if any.
pub data Plan { order: List<Size>, starts: List<Size>, rounds: List<Round>, finishers: List<Size?> }

pub fn Plan.stop(self, client: Size, round: Size) -> Size {
  (@starts[client] + round) % @order.size
}

pub fn Piece.weight(self, equipment: Equipment) -> Weight {
  equipment.items[@item].weight + @side.sum(plate => equipment.items[plate].weight) * 2
}

pub spec fn out_of_pile(pieces: [Piece], item: Int) -> Int {
  pieces.sum(
    piece => Int(piece.item == item and piece.stop is not none)
      + 2 * piece.side.count(plate => plate == item)
  )
}

// Counts the item wherever it's out of the pile, even on a bar that nobody is using.
pub fn count_out(pieces: [Piece], item: Size) -> Int {
  claim result == out_of_pile(pieces, item)

  pieces.count(piece => piece.item == item and piece.stop is not none)
    + 2 * pieces.sum(piece => piece.side.count(plate => plate == item))
}

pub spec fn is_owned(equipment: Equipment, pieces: [Piece]) -> Bool {
  every item, stock in equipment.items { out_of_pile(pieces, item) <= stock.owned }
}

fn stays_within_stock(class: Class, plan: Plan) -> Bool {
  claim result == every round in plan.rounds { is_owned(class.equipment, round.pieces) }

  plan.rounds.all(round => {
    every item, stock in class.equipment.items { count_out(round.pieces, item) <= stock.owned }
  })
}

// Says that only a bar has plates, that they all fit it, and that they sit in their proper order.
pub fn Piece.is_well_loaded(self, equipment: Equipment) -> Bool {
  sleeve = equipment.sleeve(@item)
  if sleeve.most_plates is some(most) and @side.size > most { return false }
  for at, plate in @side {
    if equipment.role(@item) != :bar or equipment.role(plate) != :plate { return false }
    outer = equipment.items[plate]
    if not sleeve.kinds.has(outer.gear) { return false }
    if sleeve.heaviest is some(limit) and outer.weight > limit { return false }
    if at == 0 { continue }
    inner = equipment.items[@side[at - 1]]
    if inner.weight < outer.weight { return false }
    if inner.weight == outer.weight and inner.gear > outer.gear { return false }
  }

  true
}

fn loads_bars_properly(class: Class, plan: Plan) -> Bool {
  plan.rounds.all(round => round.pieces.all(piece => piece.is_well_loaded(class.equipment)))
}

fn has_no_excluded_movement(class: Class, plan: Plan) -> Bool {
  for given in plan.rounds.map(round => round.exercises) + [plan.finishers] {
    for at, client in class.clients {
      exercise = class.exercises[given[at] else continue]
      if client.avoids.has(exercise.name) { return false }
      if exercise.movements.any(movement => client.avoids.has(movement)) { return false }
    }
  }

  true
}

fn overloads_nobody(class: Class, plan: Plan) -> Bool {
  for round in plan.rounds {
    for piece in round.pieces {
      client = piece.user else continue
      if class.equipment.role(piece.item) == :device { continue }
      exercise = round.exercises[client] else return false
      load = class.clients[client].loads.get(exercise) else return false
      if piece.weight(class.equipment) > load { return false }
    }
  }

  true
}

// `before` and `after` have each client's exercise in two rounds.
fn can_follow(class: Class, before: [Size?], after: [Size?]) -> Bool {
  for client in 0..class.clients.size {
    first = class.exercises[before[client] else continue]
    second = class.exercises[after[client] else continue]
    if first.muscles.any(muscle => second.muscles.has(muscle)) { return false }
  }

  true
}

fn repeats_no_muscle(class: Class, plan: Plan) -> Bool {
  for at, round in plan.rounds {
    is_last = at + 1 == plan.rounds.size
    if is_last and not can_follow(class, round.exercises, plan.finishers) { return false }
    if is_last and class.laps == 1 { break }
    next = plan.rounds[(at + 1) % plan.rounds.size]
    if not can_follow(class, round.exercises, next.exercises) { return false }
  }

  true
}

fn visits_every_station(class: Class, plan: Plan) -> Bool {
  stops = class.stations.size
  plan.order.size == stops
    and plan.rounds.size == stops
    and plan.starts.size == class.clients.size
    and plan.finishers.size == class.clients.size
    and (every station in 0..stops { plan.order.has(station) })
    and (plan.starts.all(start => start < stops))
    and (plan.rounds.all(round => round.exercises.size == class.clients.size))
}

// A client does the station's exercise or one of its alternatives, and has just what that needs. A
// pair of dumbbells or bars has to match.
fn is_equipped(class: Class, plan: Plan, client: Size, round: Size) -> Bool {
  stop = plan.stop(client, round)
  station = class.stations[plan.order[stop]]
  held = plan.rounds[round].pieces.filter(piece => piece.user == client)
  exercise = plan.rounds[round].exercises[client] else return held.is_empty()
  needs = class.exercises[exercise].needs
  (exercise == station.exercise or station.alternatives.has(exercise))
    and held.all(piece => piece.stop == stop)
    and held.size == needs.sum(need => need.count)
    and needs.all(need => {
      pieces = held.filter(piece => class.equipment.items[piece.item].gear == need.gear)
      pieces.size == need.count and pieces.all(piece => piece == pieces[0])
    })
}

// The equipment is being packed away by then.
fn can_finish(class: Class, given: Size?) -> Bool {
  exercise = given else return true
  class.finisher.has(exercise) and class.exercises[exercise].needs.is_empty()
}

fn equips_everyone(class: Class, plan: Plan) -> Bool {
  every client in 0..class.clients.size {
    can_finish(class, plan.finishers[client])
      and every round in 0..plan.rounds.size { is_equipped(class, plan, client, round) }
  }
}

fn changes_match_the_cards(class: Class, plan: Plan) -> Bool {
  for at, round in plan.rounds {
    if at == 0 and not can_be_set_up(round, plan.order.size) { return false }
    if at + 1 == plan.rounds.size and class.laps == 1 { break }
    next = plan.rounds[(at + 1) % plan.rounds.size]
    if not leads_to(class.equipment, round, next) { return false }
  }

  true
}

pub type BrokenRule =
  | skipped_station
  | too_much_equipment
  | misplaced_plate
  | excluded_movement
  | overload
  | repeated_muscle
  | wrong_equipment
  | wrong_changes

pub type Approved { pub readonly class: Class, pub readonly plan: Plan }
  claim visits_every_station(@class, @plan)
  claim stays_within_stock(@class, @plan)
  claim loads_bars_properly(@class, @plan)
  claim has_no_excluded_movement(@class, @plan)
  claim overloads_nobody(@class, @plan)
  claim repeats_no_muscle(@class, @plan)
  claim equips_everyone(@class, @plan)
  claim changes_match_the_cards(@class, @plan)

pub fn approve(take class: Class, take plan: Plan) -> Approved {
  claim if fails BrokenRule.too_much_equipment {
    any round in plan.rounds { not is_owned(class.equipment, round.pieces) }
  }

  if not visits_every_station(class, plan) { fail BrokenRule.skipped_station }
  if not stays_within_stock(class, plan) { fail BrokenRule.too_much_equipment }
  if not loads_bars_properly(class, plan) { fail BrokenRule.misplaced_plate }
  if not has_no_excluded_movement(class, plan) { fail BrokenRule.excluded_movement }
  if not overloads_nobody(class, plan) { fail BrokenRule.overload }
  if not repeats_no_muscle(class, plan) { fail BrokenRule.repeated_muscle }
  if not equips_everyone(class, plan) { fail BrokenRule.wrong_equipment }
  if not changes_match_the_cards(class, plan) { fail BrokenRule.wrong_changes }
  Approved { class, plan }
}

// Returns the pieces that make up a client's load in a round. They all weigh the same.
pub fn Approved.weighted_pieces(self, client: Size, round: Size) -> List<Piece> {
  @plan.rounds[round].pieces.filter(
    piece => piece.user == client and @class.equipment.role(piece.item) != :device
  )
}
