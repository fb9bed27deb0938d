// The ways to load a bar from the plates that are available.
import ./equipment { Equipment, Sleeve, Weight }

// `side` counts the plates of each size on each side, and `weight` is that of both sides together.
pub data Loading { side: List<Size>, weight: Weight }

// There can be exponentially many loadings, so only the simplest few of each weight are kept.
// Weights that are within one `resolution`th of the whole count as the same.
const ways_per_weight = 6
const resolution = 2000

// A bar that mixes kinds has many more ways to make a weight, and when plates are scarce, only one
// of them may leave what the other bars can take. So more are kept while there are few in all.
const ways_with_kinds = 54
const few_loadings = 1000

// Below the heaviest few weights, a loading is only a fallback, so a coarser choice will do.
const heaviest_weights = 6
const fallback_bands = 10
const ways_per_band = 2

// What the plates on both sides weigh, in a Weight's units.
pub spec fn plates_weigh(equipment: Equipment, side: [Size]) -> Int {
  count = side.last() else return 0
  plate = equipment.items.get(side.size - 1) else return 0
  plates_weigh(equipment, side[..side.size - 1]) + 2 * count * plate.weight.units
}

// Says that the sleeve has space for all of `side`, and that each plate is of a kind that it takes,
// and isn't too heavy.
pub spec fn fits(equipment: Equipment, sleeve: Sleeve, side: [Size]) -> Bool {
  (if sleeve.most_plates is some(most) { side.sum() <= most } else { true })
    and every plate, count in side {
      count == 0
        or (equipment.items.get(plate) is some(stock)
          and sleeve.kinds.has(stock.gear)
          and stock.weight <= (sleeve.heaviest else stock.weight))
    }
}

spec fn is_sound(equipment: Equipment, loading: Loading) -> Bool {
  loading.side.size <= equipment.items.size
    and loading.weight.units == plates_weigh(equipment, loading.side)
}

fn Loading.with_more(self, equipment: Equipment, plate: Size, count: Size) -> Loading {
  claim if is_sound(equipment, self) { is_sound(equipment, result) }

  var side = copy @side
  side[plate] += count

  Loading { side, weight: @weight + equipment.items[plate].weight * (2 * count) }
}

// Divides the weights up to `room` into bands, and keeps the loadings with fewest plates in each,
// which also leave the most space on a sleeve.
fn thin(loadings: [Loading], room: Weight, bands: Int, ways: Int) -> List<Loading> {
  claim every loading in result { loadings.has(loading) }

  width = room.units / bands + 1
  var kept = Map<Int, List<Loading>>()
  for loading in loadings.sorted_by(loading => (loading.side.sum(), -loading.weight.units)) {
    edit band = kept.get_or_insert(loading.weight.units / width, [])
    if band.size < ways { band.push_unique(loading) }
  }

  kept.values().flat_map(band => band)
}

fn all_weights(
  equipment: Equipment,
  available: [Int],
  sleeve: Sleeve,
  bars: Size,
  room: Weight,
) -> List<Loading> {
  require bars >= 1, room >= 0
  claim every loading in result { is_sound(equipment, loading) and loading.weight <= room }
  claim every loading in result { fits(equipment, sleeve, loading.side) }

  sizes = equipment.plate_sizes()
  var found: List<Loading> = [Loading { side: List.filled(sizes, 0), weight: 0 }]
  for plate, item in equipment.items[..sizes] {
    if not sleeve.takes(item) { continue }

    // Bundles of 1, 2, 4 and so on make up every count, in few passes.
    var left = available[plate] / (2 * bars), bundle = 1
    while left > 0 {
      count = min(bundle, left)
      heavier = found.map(loading => loading.with_more(equipment, plate, count))
      found.append(
        heavier.filter(loading => loading.weight <= room and sleeve.holds(loading.side.sum()))
      )
      keeps_more = sleeve.kinds.size > 1 and found.size <= few_loadings
      found =
        thin(found, room, resolution, if keeps_more { ways_with_kinds } else { ways_per_weight })
      left -= count
      bundle *= 2
    }
  }

  found
}

// Returns a short list of loadings that fit the sleeve and weigh at most `room`, and that `bars`
// bars can have at once from `available`, which is by item. It always has the empty bar.
pub fn loadings(
  equipment: Equipment,
  available: [Int],
  sleeve: Sleeve,
  bars: Size,
  room: Weight,
) -> List<Loading> {
  require bars >= 1, room >= 0
  claim every loading in result {
    loading.weight.units == plates_weigh(equipment, loading.side) and loading.weight <= room
  }

  claim every loading in result { fits(equipment, sleeve, loading.side) }

  found = all_weights(equipment, available, sleeve, bars, room)
  var weights = found.map(loading => loading.weight).sorted()
  weights.dedup()
  cutoff = weights.last_items(heaviest_weights)[0]
  lighter = found.filter(loading => loading.weight < cutoff)

  // A long menu slows the search, so only the very heaviest keeps all of its ways.
  heaviest = weights[weights.size - 1]
  near = found.filter(loading => cutoff <= loading.weight < heaviest)
  found.filter(loading => loading.weight == heaviest)
    + thin(near, room, resolution, ways_per_weight)
    + thin(lighter, room, fallback_bands, ways_per_band)
}
