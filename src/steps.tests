import ./equipment { Gear, Item }

const ten = 0
const five = 1
const barbell = 2
const mat = 3

fn gym() -> Equipment {
  Equipment {
    gear: [
      Gear { name: "plate", role: :plate },
      Gear { name: "barbell", role: :bar },
      Gear { name: "mat", role: :device },
    ],
    items: [
      Item { gear: 0, weight: 10, owned: 4 },
      Item { gear: 0, weight: 5, owned: 4 },
      Item { gear: 1, weight: 20, owned: 2 },
      Item { gear: 2, weight: 0, owned: 3 },
    ],
  }
}

fn placed(item: Size, stops: [Size?]) -> List<Piece> {
  stops.map(stop => Piece { item, stop, user: none })
}

test "plates come off where a bar was, and go on where it has been carried" {
  before = [Piece { item: barbell, stop: 0, user: none, side: [ten, five] }]
  after = [Piece { item: barbell, stop: 1, user: none, side: [five, five] }]
  expect steps_between(gym(), before, after) == [
    :take_off(Plates { bar: 0, stop: 0, side: [ten] }),
    :carry(Trip { like: 0, count: 1, from: 0, to: 1 }),
    :put_on(Plates { bar: 0, stop: 1, side: [five] }),
  ]
}

test "two mats needn't swap places, but two bars do" {
  expect steps_between(gym(), placed(mat, [0, 1]), placed(mat, [1, 0])).is_empty()
  expect steps_between(gym(), placed(barbell, [0, 1]), placed(barbell, [1, 0])).size == 2
}

test "pieces that go the same way are carried together" {
  expect steps_between(gym(), placed(mat, [0, 1, 0]), placed(mat, [2, 1, 2]))
    == [:carry(Trip { like: 0, count: 2, from: 0, to: 2 })]
}
