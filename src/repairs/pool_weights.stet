// A menu has only a few of a bar's loadings, so the search may leave a load below the leeway even
// though another client could make room for it, and stay within their own.
import ../class { Class }
import ../menu { Task, menu_for }
import ../rotation { Choices, Draft, deal }
import ./additions { Addition }
import ./splitting { Request, split }

// A client whose turn has weights. `request` is what it takes to be within the leeway.
data Lifter { client: Size, station: Size, task: Task, request: Request }

fn is_near_enough(class: Class, task: Task, exercise: Size?) -> Bool {
  task.exercise == exercise and not task.is_light(class)
}

// Returns none if the task has no weights, or if not even the whole stock makes any near enough.
fn lifter(class: Class, choices: Choices, client: Size, station: Size, task: Task) -> Lifter? {
  exercise = try task.exercise
  need = try class.exercises[exercise].weighted_need(class.equipment)
  menu = choices.menus[client][station]
  if not menu.any(other => is_near_enough(class, other, exercise)) { return none }
  load = class.clients[client].loads.get(exercise) else panic("a weighted task has a load")
  least = (load.units * (100 - class.leeway)).ceil_div(100)
  Lifter { client, station, task, request: Request { need, least, most: load.units } }
}

// The task comes from a menu, as all others do, so that it's known to be safe.
fn Lifter.task_from(self, class: Class, weights: [Int]) -> Task? {
  available = class.equipment.with_all_devices(weights)
  menu = menu_for(class, class.clients[@client], class.stations[@station], available)
  menu.first_where(task => is_near_enough(class, task, @task.exercise))
}

// Brings both within the leeway if their own weights and the spare ones are enough for that.
fn pool(class: Class, edit spare: List<Int>, edit one: Lifter, edit other: Lifter) -> Bool {
  var pile = copy spare
  one.task.return_to(edit pile)

  // `one` already has the heaviest that's spare, so it only helps to pool what they're short of.
  if other.task.uses.all(
    use => pile[use.item] >= one.request.could_use(class.equipment, use.item)
  ) {
    return false
  }

  other.task.return_to(edit pile)
  shares = split(class.equipment, pile, one.request, other.request) else return false
  one_task = one.task_from(class, shares.0) else return false
  other.task = other.task_from(class, shares.1) else return false
  one.task = one_task
  one.task.take_from(edit pile)
  other.task.take_from(edit pile)
  spare = pile
  true
}

// Pools the weights of each client who has a light load with those of one other, wherever that
// helps. Returns the tasks that have changed.
fn pool_round(class: Class, take spare: List<Int>, before: [Lifter]) -> List<Addition> {
  var lifters = copy before
  for at in 0..lifters.size {
    for partner in 0..lifters.size {
      if partner == at or not lifters[at].task.is_light(class) { continue }
      _ = lifters.edit_two(
        at,
        partner,
        (one, other) => pool(class, edit spare, edit one, edit other),
      )
    }
  }

  lifters.retain(it => not before.has(it))
  lifters.map(it => Addition { client: it.client, station: it.station, task: it.task })
}

// Each light load has to be the heaviest that the others leave. Returns false if there was none
// that one other client could make room for.
pub fn pool_weights(class: Class, edit choices: Choices, edit draft: Draft) -> Bool {
  rotation = deal(class, choices, draft)
  draft.pin(rotation)
  var additions = List<Addition>()
  for round, turns in rotation.turns {
    var lifters = List<Lifter>()
    for client, turn in turns {
      station = draft.station(client, round)
      lifters.push(lifter(class, choices, client, station, turn.task) else continue)
    }

    additions.append(pool_round(class, rotation.spare[round], lifters))
  }

  // An offer wouldn't do, since neither of a pair fits until the other has given way.
  for addition in additions { addition.assign(edit choices, draft) }
  not additions.is_empty()
}
