// Turns any draft into a rotation that keeps the rules, by giving each client their wish where it
// fits, and otherwise the best task that does. So the search is free to try any draft.
import ./class { Class }
import ./equipment { Equipment }
import ./menu { Menu, Task, kit_takes, menu_for }

// What's worked out once for a class. `menus` is by client and then station, and `clashes` says
// which pairs of exercises share a muscle.
pub data Choices { menus: List<List<Menu>>, clashes: List<List<Bool>> }

pub fn Choices.new(class: Class) -> Choices {
  claim every a, first in class.exercises {
    every b, second in class.exercises {
      share_a_muscle(result, a, b) == any muscle in first.muscles { second.muscles.has(muscle) }
    }
  }

  stock = class.equipment.whole_stock()
  Choices {
    menus: class.clients.map(
      client => class.stations.map(station => menu_for(class, client, station, stock))
    ),
    clashes: class.exercises.map(a => class.exercises.map(b => a.shared_muscle(b) is not none)),
  }
}

spec fn share_a_muscle(choices: Choices, a: Size?, b: Size?) -> Bool {
  a is some(first)
    and b is some(second)
    and first < choices.clashes.size
    and second < choices.clashes[first].size
    and choices.clashes[first][second]
}

pub fn Choices.clash(self, a: Size?, b: Size?) -> Bool {
  claim result == share_a_muscle(self, a, b)

  a is some(first) and b is some(second) and @clashes[first][second]
}

// `order` and `starts` are as in a Plan. `wishes` has a position in each of the menus.
pub data Draft { order: List<Size>, starts: List<Size>, wishes: List<List<Size>> }

// The stations are as listed, and the clients are spread evenly around them.
pub fn Draft.new(class: Class) -> Draft {
  stops = class.stations.size
  clients = class.clients.size
  Draft {
    order: List.filled_by(stops, stop => stop),
    starts: List.filled_by(clients, client => client * stops / clients),
    wishes: List.filled(clients, List.filled(stops, 0)),
  }
}

fn Draft.stop(self, client: Size, round: Size) -> Size { (@starts[client] + round) % @order.size }

pub fn Draft.station(self, client: Size, round: Size) -> Size { @order[@stop(client, round)] }

// What one client does in one round. `pick` is the task's position in its menu.
pub data Turn { stop: Size, pick: Size, task: read Task }

// Says that the client rests, though the menu has something that another plan might give them.
pub fn Turn.is_crowded_out(self) -> Bool { @task.exercise is none and @pick > 0 }

// `turns` is by round and then client. `spare` is by round and then item.
pub data Rotation { turns: List<List<Turn>>, spare: List<List<Int>>, compromise: Int }

fn Rotation.exercise(self, round: Size?, client: Size) -> Size? {
  @turns[try round][client].task.exercise
}

// `neighbors` are the client's exercises in the rounds before and after, where those are settled.
fn Choices.pick(self, menu: Menu, wish: Size, spare: [Int], neighbors: (Size?, Size?)) -> Size {
  claim result < menu.size
    and every use in menu[result].uses { use.item < spare.size and use.count <= spare[use.item] }

  if @fits(menu[wish], spare, neighbors) { return wish }
  menu.find_where(task => @fits(task, spare, neighbors)) else panic("a rest always fits")
}

fn Choices.fits(self, task: Task, spare: [Int], neighbors: (Size?, Size?)) -> Bool {
  task.is_in_stock(spare)
    and not @clash(task.exercise, neighbors.0)
    and not @clash(task.exercise, neighbors.1)
}

// Says that nobody's exercises in these two rounds share a muscle.
spec fn alternate(choices: Choices, first: [Turn], second: [Turn]) -> Bool {
  second.size <= first.size and every client, turn in second {
    not share_a_muscle(choices, turn.task.exercise, first[client].task.exercise)
  }
}

pub spec fn handed_out(turns: [Turn], item: Int) -> Int {
  turns.sum(turn => kit_takes(turn.task.kit, item))
}

// Says that the turns take no more of anything than is owned, and that `spare` is the rest.
pub spec fn shares_out(equipment: Equipment, turns: [Turn], spare: [Int]) -> Bool {
  spare.size == equipment.items.size and every item, stock in equipment.items {
    spare[item] >= 0 and handed_out(turns, item) + spare[item] == stock.owned
  }
}

pub spec fn is_affordable(equipment: Equipment, rotation: Rotation) -> Bool {
  rotation.spare.size == rotation.turns.size
    and every round, turns in rotation.turns { shares_out(equipment, turns, rotation.spare[round]) }
}

pub fn deal(class: Class, choices: Choices, draft: Draft) -> Rotation {
  from choices
  claim result.turns.size == draft.order.size and is_affordable(class.equipment, result)
  claim every round in 1..result.turns.size {
    alternate(choices, result.turns[round - 1], result.turns[round])
  }

  claim if class.laps > 1 and draft.order.size == class.stations.size and result.turns.size > 1 {
    alternate(choices, result.turns[0], result.turns[result.turns.size - 1])
  }

  var rotation = Rotation { turns: [], spare: [], compromise: 0 }
  for round in 0..draft.order.size {
    var spare = class.equipment.whole_stock(), turns = List<Turn>()
    turns.reserve(draft.starts.size)
    leads_to_first = class.round_after(round) == 0
    for client in 0..draft.starts.size {
      // Each client chooses from what those before them have left.
      invariant shares_out(class.equipment, turns, spare)

      stop = draft.stop(client, round)
      station = draft.station(client, round)
      menu = choices.menus[client][station]
      before = if round > 0 { rotation.exercise(round - 1, client) } else { none }
      after = if leads_to_first { rotation.exercise(0, client) } else { none }
      pick = choices.pick(menu, draft.wishes[client][station], spare, (before, after))
      menu[pick].take_from(edit spare)
      rotation.compromise += menu[pick].compromise
      turns.push(Turn { stop, pick, task: menu[pick] })
    }

    rotation.turns.push(turns)
    rotation.spare.push(spare)
  }

  rotation
}

// Returns the stock that one turn can have without taking anything from any other.
pub fn Rotation.left_for(self, round: Size, client: Size) -> List<Int> {
  var spare = copy @spare[round]
  @turns[round][client].task.return_to(edit spare)
  spare
}

// Changes one turn, which is far quicker than dealing again. The caller sees to it that the task
// fits.
pub fn Rotation.give(edit self, round: Size, client: Size, menu: Menu, pick: Size) {
  from menu

  edit turn = @turns[round][client]
  turn.task.return_to(edit @spare[round])
  menu[pick].take_from(edit @spare[round])
  @compromise += menu[pick].compromise - turn.task.compromise
  turn = Turn { stop: turn.stop, pick, task: menu[pick] }
}

// Returns a better task for one turn, if there's one that `spare` is enough for.
pub fn upgrade(
  class: Class,
  choices: Choices,
  menu: Menu,
  rotation: Rotation,
  round: Size,
  client: Size,
  spare: [Int],
) -> Size? {
  current = rotation.turns[round][client].task
  before = rotation.exercise(class.round_before(round), client)
  after = rotation.exercise(class.round_after(round), client)
  menu.find_where(
    task => task.improves_on(current, class) and choices.fits(task, spare, (before, after))
  )
}

// Returns the positions in the menu of heavier loads for one turn's exercise, that take nothing
// from any other turn.
pub fn Rotation.heavier_picks(self, menu: Menu, round: Size, client: Size) -> List<Size> {
  current = @turns[round][client].task
  spare = @left_for(round, client)
  var picks = List<Size>()
  for pick, task in menu {
    if task.is_heavier_than(current) and task.is_in_stock(spare) { picks.push(pick) }
  }

  picks
}

// Has everyone wish for what they have, so that an upgrade for one leaves the others as they are.
pub fn Draft.pin(edit self, rotation: Rotation) {
  for round, turns in rotation.turns {
    for client, turn in turns { @wishes[client][@station(client, round)] = turn.pick }
  }
}
