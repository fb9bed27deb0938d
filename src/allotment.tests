import ./class_file { read_class }
import ./menu { Menu }
import ./testing/samples { sample }

test "a client gives up the plates that another can't do without" {
  class = read_class("""
    [class]
    muscles: legs, core
    [equipment]
    plates: 2 x 10, 4 x 5
    barbell: 1 x 20, takes plates
    [station Squat]
    works: legs
    needs: barbell
    [station Twist]
    works: core
    needs: plate
    [client Ann]
    Squat: 40
    [client Ben]
    Twist: 10
    """)
  choices = Choices(class)
  allotment = best_allotment(class.equipment, choices, [0, 1]).0 else panic("the round is easy")
  expect choices.menus[0][0][0].kit[0].side == [1, 0]
  expect choices.menus[0][0][allotment.picks[0]].kit[0].side == [0, 2]
  expect allotment.excess == 0
}

// A model that tries every task of each menu.
fn least_compromise(menus: [Menu], spare: [Int]) -> Int {
  menu = menus.first() else return 0
  var least = Int.max_value()
  for task in menu {
    var left = copy spare
    for use in task.uses { left[use.item] -= use.count }
    if left.all(count => count >= 0) {
      least = min(least, task.compromise + least_compromise(menus[1..], left))
    }
  }

  least
}

test "a round's allotment is within the stock, and has the least compromise of all" {
  seed = each(0..600)
  class = read_class(sample(seed, 3, 1 + seed % 4, has_weights: true).file())
  choices = Choices(class)
  stations = List.filled_by(class.clients.size, client => Size(client * (seed % 3) % 3))
  menus = List.filled_by(stations.size, client => choices.menus[client][stations[client]])
  allotment = best_allotment(class.equipment, choices, stations).0 else panic("the round is small")

  owned = class.equipment.items.map(item => Int(item.owned))
  var spare = copy owned, compromise = 0
  for client, pick in allotment.picks {
    compromise += menus[client][pick].compromise
    for use in menus[client][pick].uses { spare[use.item] -= use.count }
  }

  expect spare.all(count => count >= 0)
  expect compromise == least_compromise(menus, owned)
  expect allotment.excess == compromise - menus.sum(menu => menu[0].compromise)
}

test "a round with too many disputes is given up" {
  var file =
    "[class]\nmuscles: core\n[equipment]\nmat: 1\n[station Plank]\nworks: core\nneeds: mat\n"
  for client in 0..400 { file.add("[client C{client}]\n") }
  class = read_class(file)
  expect best_allotment(class.equipment, Choices(class), List.filled(400, Size(0)))
    == (none, max_disputes + 1)
}
