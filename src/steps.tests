import random
import ./equipment { Gear, Item, Sleeve }
import ./plan { Round }
import ./rehearsal { leads_to }

const ten = 0
const five = 1
const barbell = 2
const mat = 3

fn gym() -> Equipment {
  Equipment {
    gear: [
      Gear { name: "plate", role: :plate },
      Gear { name: "barbell", role: :bar, sleeve: Sleeve { kinds: [0] } },
      Gear { name: "mat", role: :device },
    ],
    items: [
      Item { gear: 0, weight: 10, owned: 4 },
      Item { gear: 0, weight: 5, owned: 4 },
      Item { gear: 1, weight: 20, owned: 2 },
      Item { gear: 2, weight: 0, owned: 3 },
    ],
  }
}

fn placed(item: Size, stops: [Size?]) -> List<Piece> {
  stops.map(stop => Piece { item, stop, user: none })
}

test "plates come off where a bar was, and go on where it has been carried" {
  before = [Piece { item: barbell, stop: 0, user: none, side: [ten, five] }]
  after = [Piece { item: barbell, stop: 1, user: none, side: [five, five] }]
  expect steps_between(gym(), before, after) == [
    :take_off(Plates { bar: 0, stop: 0, side: [five, ten] }),
    :carry(Trip { like: 0, count: 1, from: 0, to: 1 }),
    :put_on(Plates { bar: 0, stop: 1, side: [five, five] }),
  ]
}

test "the plates inside a change stay on, and those outside it come off and go back on" {
  before = [Piece { item: barbell, stop: 0, user: none, side: [ten, five] }]
  after = [Piece { item: barbell, stop: 0, user: none, side: [ten, ten, five] }]
  expect steps_between(gym(), before, after) == [
    :take_off(Plates { bar: 0, stop: 0, side: [five] }),
    :put_on(Plates { bar: 0, stop: 0, side: [ten, five] }),
  ]
}

test "two mats needn't swap places, but two bars do" {
  expect steps_between(gym(), placed(mat, [0, 1]), placed(mat, [1, 0])).is_empty()
  expect steps_between(gym(), placed(barbell, [0, 1]), placed(barbell, [1, 0])).size == 2
}

test "pieces that go the same way are carried together" {
  expect steps_between(gym(), placed(mat, [0, 1, 0]), placed(mat, [2, 1, 2]))
    == [:carry(Trip { like: 0, count: 2, from: 0, to: 2 })]
}

// Any way to spread the gym's equipment over three stations, and not just one that a search finds.
fn scattered(edit rng: random.Rng) -> List<Piece> {
  var pieces = placed(barbell, [Size(rng.below(3)), Size(rng.below(3))])
  for item in [ten, five, mat] {
    var left = gym().items[item].owned
    for _ in 0..rng.below(3) {
      if item == mat { break }
      pieces[rng.below(2)].side.push(item)
      left -= 2
    }

    for at in 0..3 {
      is_out = at < left and rng.chance(0.7)
      pieces.push(Piece { item, stop: if is_out { rng.below(3) } else { none }, user: none })
    }
  }

  pieces
}

test "the steps lead from any layout to any other, with only what's owned" {
  var rng = random.new(each(0..1000))
  before = scattered(edit rng)
  after = scattered(edit rng)
  round = Round { exercises: [], pieces: before, steps_after: steps_between(gym(), before, after) }
  expect leads_to(gym(), round, Round { exercises: [], pieces: after })
}
