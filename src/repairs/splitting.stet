// Splits a pile of weights between two clients, so that each gets a load in their range. Unlike a
// menu, this leaves out no way to load a bar.
import ../class { Need }
import ../equipment { Equipment, Item, Sleeve, Weight }

// There can be exponentially many ways, so two bars are given up after this many.
const max_tries = 200_000

// Each piece has to weigh from `least` to `most`, in a Weight's units.
pub data Request { need: Need, least: Int, most: Int }

// What's left to put on each of a client's bars: at least `lacking`, and at most `room`. `slots` is
// the space that's left on a sleeve that has a limit.
data Gap { lacking: Int, room: Int, slots: Int? }

const filled = Gap { lacking: 0, room: 0, slots: none }

fn Gap.after(self, plate: Item, pairs: Int) -> Gap {
  added = 2 * pairs * plate.weight.units
  if added >= @lacking { return filled }
  Gap { lacking: @lacking - added, room: @room - added, slots: @slots.map(left => left - pairs) }
}

// The most pairs of the plate that fit and are of any use.
fn Gap.most_pairs(self, plate: Item) -> Int {
  pair = 2 * plate.weight.units
  pairs = min(@lacking.ceil_div(pair), @room / pair)
  min(pairs, @slots else pairs)
}

// `count` matching pieces. One that isn't a bar has a sleeve that takes nothing.
data Bars { count: Size, sleeve: Sleeve }

// `pairs` is by plate, and counts what goes on each of the first's and the second's bars. Other
// plates often leave the same gaps, so `tried` remembers those.
data Search {
  plates: List<Item>,
  first: Bars,
  second: Bars,
  pairs: List<(Int, Int)>,
  tried: Set<(Size, Gap, Gap)> = Set(),
  tries: Int = 0,
}

fn Search.new(equipment: Equipment, pile: [Int], first: Bars, second: Bars) -> Search {
  sizes = equipment.plate_sizes()
  plates = List.filled_by(sizes, plate => Item { ..equipment.items[plate], owned: pile[plate] })
  Search { plates, first, second, pairs: List.filled(sizes, (0, 0)) }
}

fn Bars.most_pairs(self, plate: Item, owned: Int) -> Int {
  if @sleeve.takes(plate) { owned / (2 * @count) } else { 0 }
}

// Says that the plates weigh enough, as far as a quick count shows.
fn Bars.could_fill(self, gap: Gap, plates: [Item]) -> Bool {
  var left = gap
  for plate in plates {
    pairs = @most_pairs(plate, plate.owned)
    left = left.after(plate, min(pairs, left.slots else pairs))
  }

  left == filled
}

// Tries to fill both gaps with the plates from `at` on.
fn Search.fill(edit self, at: Size, first: Gap, second: Gap) -> Bool {
  if first == filled and second == filled { return true }
  @tries += 1
  if not @tried.add((at, first, second)) { return false }
  left = @plates[at..]
  lacking = @first.count * first.lacking + @second.count * second.lacking
  if lacking > left.sum(plate => plate.owned / 2 * 2 * plate.weight.units) { return false }
  if not @first.could_fill(first, left) or not @second.could_fill(second, left) { return false }

  plate = @plates[at]
  for one in reverse 0..=min(first.most_pairs(plate), @first.most_pairs(plate, plate.owned)) {
    owned = plate.owned - 2 * one * @first.count
    for other in reverse 0..=min(second.most_pairs(plate), @second.most_pairs(plate, owned)) {
      if @tries > max_tries { return false }
      if @fill(at + 1, first.after(plate, one), second.after(plate, other)) {
        @pairs[at] = (one, other)
        return true
      }
    }
  }

  false
}

fn Request.bars(self, equipment: Equipment) -> Bars {
  Bars { count: @need.count, sleeve: equipment.gear[@need.gear].sleeve }
}

fn Request.gap(self, equipment: Equipment, item: Size) -> Gap {
  weight = equipment.items[item].weight.units
  if weight >= @least { return filled }
  Gap {
    lacking: @least - weight,
    room: @most - weight,
    slots: equipment.sleeve(item).most_plates.map(most => Int(most)),
  }
}

// The most of an item that the request could take.
pub fn Request.could_use(self, equipment: Equipment, item: Size) -> Int {
  stock = equipment.items[item]
  if stock.gear == @need.gear { return @need.count }
  if not equipment.gear[@need.gear].sleeve.takes(stock) { return 0 }
  @most / (2 * stock.weight.units) * 2 * @need.count
}

// Returns the sizes of its gear that the request could be met with, if it had the pile to itself.
// Most splits fail on this, and it's far quicker to find out for one bar than for two.
fn Request.bases(self, equipment: Equipment, pile: [Int]) -> List<Size> {
  var bases = List<Size>()
  for item, stock in equipment.items {
    if stock.gear != @need.gear or stock.weight.units > @most or pile[item] < @need.count {
      continue
    }

    var search = Search(equipment, pile, @bars(equipment), @bars(equipment))
    if search.fill(0, @gap(equipment, item), filled) { bases.push(item) }
  }

  bases
}

// Returns how many of each item the first gets and the second gets, out of `pile`.
pub fn split(
  equipment: Equipment,
  pile: [Int],
  first: Request,
  second: Request,
) -> (List<Int>, List<Int>)? {
  first_bases = first.bases(equipment, pile)
  if first_bases.is_empty() { return none }
  for other in second.bases(equipment, pile) {
    for one in first_bases {
      var shares = (List.filled(pile.size, 0), List.filled(pile.size, 0))
      shares.0[one] = first.need.count
      shares.1[other] = second.need.count
      left = List.filled_by(pile.size, item => pile[item] - shares.0[item] - shares.1[item])
      if left.any(count => count < 0) { continue }

      var search = Search(equipment, left, first.bars(equipment), second.bars(equipment))
      if not search.fill(0, first.gap(equipment, one), second.gap(equipment, other)) { continue }
      for plate, pairs in search.pairs {
        shares.0[plate] += 2 * pairs.0 * first.need.count
        shares.1[plate] += 2 * pairs.1 * second.need.count
      }

      return shares
    }
  }

  none
}
