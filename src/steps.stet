// Works out the steps that turn one round's equipment into the next round's.
import ./equipment { Equipment }
import ./plan { Piece, Plates, Step, Trip }

// Returns what's left of `from` when each of `removed` is taken out once.
fn without<T: Equal + Copy>(from: [T], removed: [T]) -> List<T> {
  var left = copy from
  for one in removed {
    if left.find(one) is some(at) { _ = left.remove(at) }
  }

  left
}

// Returns the plates that each bar has in `pieces`, from the first that differs in `others`
// outward.
fn outer_plates(pieces: [Piece], others: [Piece]) -> List<Plates> {
  var outer = List<Plates>()
  for bar, piece in pieces {
    side = piece.side[piece.side.common_prefix(others[bar].side).size..]
    if not side.is_empty() { outer.push(Plates { bar, stop: piece.stop, side }) }
  }

  outer
}

// Two pieces can be told apart only if they differ in this. Bars are numbered, and nothing else is.
fn identity(equipment: Equipment, pieces: [Piece], at: Size) -> (Size, Size?) {
  item = pieces[at].item
  (item, if equipment.role(item) == :bar { at } else { none })
}

// Two pieces that can't be told apart, and would swap places, are left alone.
fn trips(equipment: Equipment, before: [Piece], after: [Piece]) -> List<Trip> {
  var found = List<Trip>()
  positions = List.filled_by(before.size, at => at)
  for _, alike in positions.group_by(at => identity(equipment, before, at)) {
    were = alike.map(at => before[at].stop)
    will_be = alike.map(at => after[at].stop)
    leaving = without(were, will_be).sorted_by(stop => stop else Int.max_value())
    arriving = without(will_be, were).sorted_by(stop => stop else Int.max_value())
    var counts = Map<(Size?, Size?), Int>()
    for at, from in leaving { counts.increment((from, arriving[at])) }
    for (from, to), count in counts { found.push(Trip { like: alike[0], count, from, to }) }
  }

  found
}

// Plates come off before any go on, so the steps can be followed in order.
pub fn steps_between(equipment: Equipment, before: [Piece], after: [Piece]) -> List<Step> {
  outer_plates(before, after)
      .map(plates => Step.take_off(Plates { ..plates, side: plates.side.reversed() }))
    + trips(equipment, before, after).map(trip => Step.carry(trip))
    + outer_plates(after, before).map(plates => Step.put_on(plates))
}
