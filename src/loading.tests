import ./equipment { Gear, Item }

fn plates(sizes: [(Size, Weight)]) -> Equipment {
  items = sizes.map(((owned, weight)) => Item { gear: 0, weight, owned })
  Equipment { gear: [Gear { name: "plate", role: :plate }], items }
}

fn loadings_of(equipment: Equipment, sleeve: Sleeve, bars: Size, room: Weight) -> List<Loading> {
  loadings(equipment, equipment.whole_stock(), sleeve, bars, room)
}

const open = Sleeve { kinds: [0] }

fn sides_weighing(found: [Loading], weight: Weight) -> List<List<Size>> {
  found.filter(loading => loading.weight == weight).map(loading => loading.side).sorted()
}

test "a weight can be made in several ways, and an odd plate is left over" {
  found = loadings_of(plates([(3, 10), (4, 5), (4, 2.5)]), open, 1, 20)
  expect sides_weighing(found, 20) == [[0, 1, 2], [0, 2, 0], [1, 0, 0]]
  expect sides_weighing(loadings_of(plates([(3, 10)]), open, 1, 100), 40).is_empty()
}

test "two bars share the plates" {
  found = loadings_of(plates([(6, 2.5)]), open, 2, 100)
  expect found.map(loading => loading.weight).sorted() == [0, 5]
}

test "the heaviest plates aren't always the way to the heaviest load" {
  expect sides_weighing(loadings_of(plates([(2, 15), (4, 10)]), open, 1, 40), 40) == [[0, 2]]
}

test "a bar that takes more kinds is offered more ways to make a weight" {
  var equipment = Equipment { gear: [], items: [] }
  for name in ["plate", "bumper plate", "steel plate"] {
    equipment.gear.push(Gear { name, role: :plate })
  }

  for weight in [Weight(10), 5] {
    for gear in 0..3 { equipment.items.push(Item { gear, weight, owned: 2 }) }
  }

  found = loadings_of(equipment, Sleeve { kinds: [0, 1, 2] }, 1, 30)
  expect sides_weighing(found, 30).size == 3 * 3 + 1
}

test "a huge pile gives a short list" {
  found = loadings_of(plates([(10_000, 20), (10_000, 1.001), (10_000, 0.007)]), open, 1, 10_000)
  expect found.size <= 56 and found.any(loading => loading.weight >= 9_990)
}

type Few = Int where 0 <= it <= 9

test "the heaviest and the lightest match trying every loading" (a: Few, b: Few, c: Few, room: u8) {
  found = loadings_of(plates([(a, 15), (b, 10), (c, 1.5)]), open, 1, Weight(room))
  var heaviest = 0
  for i in 0..=a / 2 {
    for j in 0..=b / 2 {
      for k in 0..=c / 2 {
        weight = 30 * i + 20 * j + 3 * k
        if weight <= room { heaviest = max(heaviest, weight) }
      }
    }
  }

  weights = found.map(loading => loading.weight)
  expect weights.max() == Weight(heaviest) and weights.min() == 0
  for loading in found {
    [i, j, k] = loading.side else panic("there are three sizes")
    expect 2 * i <= a and 2 * j <= b and 2 * k <= c
    expect loading.weight == Weight(30 * i + 20 * j + 3 * k)
    expect found.count(other => other.side == loading.side) == 1
  }
}

test "on a short sleeve, the heaviest matches trying every loading that fits" (
  a: Few,
  b: Few,
  c: Few,
  most: Few,
  room: u8,
) {
  limit = each(15, 10)
  sleeve = Sleeve { kinds: [0], most_plates: most + 1, heaviest: Weight(limit) }
  found = loadings_of(plates([(a, 15), (b, 10), (c, 1.5)]), sleeve, 1, Weight(room))
  var fitting = List<List<Size>>(), heaviest = 0
  for i in 0..=if limit == 15 { a / 2 } else { 0 } {
    for j in 0..=b / 2 {
      for k in 0..=c / 2 {
        weight = 30 * i + 20 * j + 3 * k
        if weight > room or i + j + k > most + 1 { continue }
        fitting.push([i, j, k])
        heaviest = max(heaviest, weight)
      }
    }
  }

  expect found.all(loading => fitting.has(loading.side))
  expect found.map(loading => loading.weight).max() == Weight(heaviest)
}
