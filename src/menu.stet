// What each client could be given at each station, if nobody else needed the equipment.
import ./class { Class, Client, Exercise, Need, Station }
import ./equipment { Equipment, Weight }
import ./loading { fits, loadings, plates_weigh }

// Pieces of one item. For a bar, `side` counts the plates of each size on each side.
pub data Kit { item: Size, count: Size, side: List<Size> = [] }

pub data Use { item: Size, count: Int }

// How many of `item` it takes to make one piece, which is a `base` with `side` on each side.
pub spec fn piece_takes(base: Int, side: [Size], item: Int) -> Int {
  Int(base == item) + 2 * (side.get(item) else 0)
}

pub spec fn kit_takes(kit: [Kit], item: Int) -> Int {
  claim result >= 0

  kit.sum(pieces => pieces.count * piece_takes(pieces.item, pieces.side, item))
}

pub spec fn total_of(uses: [Use], item: Int) -> Int {
  uses.sum(use => if use.item == item { use.count } else { 0 })
}

// Dealing compares each use with the stock by itself, which is only enough if no item has two.
spec fn has_each_item_once(uses: [Use]) -> Bool {
  every i, use in uses {
    every j in 0..i { uses[j].item != use.item }
  }
}

// One way to spend a round. A rest has no exercise.
pub type Task {
  pub readonly exercise: Size?,
  pub readonly kit: List<Kit> = [],
  pub readonly uses: List<Use> = [],  // all that the kit takes from the stock, with its plates
  pub readonly weight: Weight = 0,    // of each weighted piece
  pub readonly shortfall: Int = 0,    // the percentage by which that's under the client's load
  pub readonly compromise: Int = 0,   // how far this is from what the trainer asked for
}
  claim every item: Size { total_of(@uses, item) == kit_takes(@kit, item) }
  claim has_each_item_once(@uses)

// The best task is first, and the last is a rest.
pub type Menu = List<Task>

pub fn position_of_rest(menu: Menu) -> Size { menu.size - 1 }

// A load beyond the leeway costs `too_light`, plus 1 for each percent that it's short. So the first
// alternative costs just more than a load that's `tolerated_shortfall` percent short.
const too_light = 10
const tolerated_shortfall = 30
const worst_tolerated = too_light + tolerated_shortfall
const alternative = worst_tolerated + 1
const each_later_alternative = 2
const rest = 1000

pub fn Task.is_light(self, class: Class) -> Bool { @shortfall > class.leeway }

pub fn Task.is_much_too_light(self, class: Class) -> Bool {
  @is_light(class) and @shortfall > tolerated_shortfall
}

pub fn Task.is_heavier_than(self, other: Task) -> Bool {
  @exercise == other.exercise and @weight > other.weight
}

// A light load is improved by any heavier one, even if both are short by the same whole percentage.
pub fn Task.improves_on(self, other: Task, class: Class) -> Bool {
  @compromise < other.compromise or (other.is_light(class) and @is_heavier_than(other))
}

// `spare` is by item, here and below.
pub fn Task.is_in_stock(self, spare: [Int]) -> Bool {
  @uses.all(use => use.count <= spare[use.item])
}

// If the task isn't in stock, this leaves a count below 0.
pub fn Task.take_from(self, edit spare: List<Int>) {
  claim spare.size == (old spare).size
  claim every item, had in old spare { spare[item] == had - kit_takes(@kit, item) }
  claim if @is_in_stock(old spare) {
    every item, had in old spare { had < 0 or spare[item] >= 0 }
  }

  for at, use in @uses {
    invariant every item, had in old spare { spare[item] == had - total_of(@uses[..at], item) }

    spare[use.item] -= use.count
  }
}

pub fn Task.return_to(self, edit spare: List<Int>) {
  for use in @uses { spare[use.item] += use.count }
}

fn add_use(edit uses: List<Use>, item: Size, count: Int) {
  proved require has_each_item_once(uses)
  claim has_each_item_once(uses)
  claim every other: Size {
    total_of(uses, other) == total_of(old uses, other) + if other == item { count } else { 0 }
  }

  if uses.find_where(use => use.item == item) is some(at) {
    uses[at].count += count
  } else {
    uses.push(Use { item, count })
  }
}

fn uses_of(kit: [Kit]) -> List<Use> {
  claim has_each_item_once(result)
  claim every item: Size { total_of(result, item) == kit_takes(kit, item) }

  var uses = List<Use>()
  for at, pieces in kit {
    invariant every item: Size { total_of(uses, item) == kit_takes(kit[..at], item) }

    add_use(edit uses, pieces.item, pieces.count)
    for plate, count in pieces.side {
      invariant every item: Size {
        total_of(uses, item)
          == kit_takes(kit[..at], item)
            + pieces.count * piece_takes(pieces.item, pieces.side[..plate], item)
      }

      if count > 0 { add_use(edit uses, plate, 2 * count * pieces.count) }
    }
  }

  uses
}

spec fn is_excluded(client: Client, exercise: Exercise) -> Bool {
  client.avoids.has(exercise.name)
    or any movement in exercise.movements { client.avoids.has(movement) }
}

// What one piece weighs with its plates, in a Weight's units.
spec fn piece_weighs(equipment: Equipment, kit: Kit) -> Int {
  stock = equipment.items.get(kit.item) else return 0
  stock.weight.units + plates_weigh(equipment, kit.side)
}

spec fn is_device(equipment: Equipment, kit: Kit) -> Bool {
  equipment.items.get(kit.item) is some(stock)
    and equipment.gear.get(stock.gear) is some(gear)
    and gear.role == :device
}

spec fn has_fitting_plates(equipment: Equipment, kit: Kit) -> Bool {
  kit.side.is_empty()
    or (equipment.items.get(kit.item) is some(stock)
      and equipment.gear.get(stock.gear) is some(bar)
      and fits(equipment, bar.sleeve, kit.side))
}

// A task is one that the client may do, at no more than their load, with plates that fit their bar.
spec fn is_safe(class: Class, client: Client, task: Task) -> Bool {
  exercise = task.exercise else return true
  exercise < class.exercises.size
    and not is_excluded(client, class.exercises[exercise])
    and (every kit in task.kit { has_fitting_plates(class.equipment, kit) })
    and every kit in task.kit {
      is_device(class.equipment, kit)
        or (client.loads.get(exercise) is some(load)
          and piece_weighs(class.equipment, kit) <= load.units)
    }
}

// Returns each way to meet the need, and what one piece then weighs.
fn weighted_kits(
  equipment: Equipment,
  available: [Int],
  need: Need,
  load: Weight,
) -> List<(Kit, Weight)> {
  claim every kit in result { piece_weighs(equipment, kit.0) <= load.units }
  claim every kit in result { has_fitting_plates(equipment, kit.0) }

  var kits = List<(Kit, Weight)>()
  for item, stock in equipment.items {
    if stock.gear != need.gear or stock.weight > load { continue }
    if equipment.role(item) == :bar {
      room = load - stock.weight
      for loading in loadings(equipment, available, equipment.sleeve(item), need.count, room) {
        kit = Kit { item, count: need.count, side: loading.side }
        kits.push((kit, stock.weight + loading.weight))
      }
    } else {
      kits.push((Kit { item, count: need.count }, stock.weight))
    }
  }

  kits
}

fn device_kits(equipment: Equipment, exercise: Exercise) -> List<Kit> {
  claim every kit in result { is_device(equipment, kit) and kit.side.is_empty() }

  exercise.needs.filter(need => equipment.gear[need.gear].role == :device).map(need => {
    item = equipment.items.find_where(item => item.gear == need.gear)
      else panic("every device has an item")
    Kit { item, count: need.count }
  })
}

pub fn percent_short(weight: Weight, load: Weight) -> Int {
  ((load - weight).units * 100).ceil_div(load.units)
}

// Returns the ways for a client to do one exercise. Without a set load, there's no safe weight.
pub fn tasks_for(class: Class, client: Client, exercise: Size, available: [Int]) -> List<Task> {
  claim every task in result { task.exercise == exercise and is_safe(class, client, task) }

  wanted = class.exercises[exercise]
  if client.objection(wanted) is not none { return [] }
  devices = device_kits(class.equipment, wanted)
  var tasks = List<Task>()
  if wanted.weighted_need(class.equipment) is some(need) {
    load = client.loads.get(exercise) else return []
    for (weighted, weight) in weighted_kits(class.equipment, available, need, load) {
      kit: List<Kit> = [weighted] + devices
      shortfall = percent_short(weight, load)
      compromise = if shortfall > class.leeway { too_light + shortfall } else { 0 }
      tasks.push(Task { exercise, kit, uses: uses_of(kit), weight, shortfall, compromise })
    }
  } else {
    tasks.push(Task { exercise, kit: devices, uses: uses_of(devices) })
  }

  tasks.filter(task => task.is_in_stock(available))
}

// `available` counts each item that the tasks may use.
pub fn menu_for(class: Class, client: Client, station: Station, available: [Int]) -> Menu {
  claim every task in result { is_safe(class, client, task) }

  // There's always something to give, since a rest needs no equipment and works no muscle.
  claim result.last() is some(last) and last.exercise is none and last.uses.is_empty()

  // However many alternatives there are, the last comes before a load that's much too light, even
  // if its own load is as short as is tolerated.
  all_alternatives = station.alternatives.size * each_later_alternative
  var menu = List<Task>()
  for rank, exercise in [station.exercise] + station.alternatives {
    for task in tasks_for(class, client, exercise, available) {
      var compromise = task.compromise
      if rank > 0 {
        compromise += alternative + (rank - 1) * each_later_alternative
      }

      if task.is_much_too_light(class) { compromise += all_alternatives + worst_tolerated }
      menu.push(Task { ..task, compromise })
    }
  }

  menu.sort_by(task => (task.compromise, -task.weight.units, task.uses.sum(use => use.count)))
  menu.push(Task { exercise: none, compromise: rest + 2 * all_alternatives })
  menu
}
