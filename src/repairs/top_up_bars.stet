// Loads are restored one client at a time, which adds a change to a bar that several of them share.
// So this adds plates to such a bar for all of its users at once, after the floor is laid out.
import graph
import ../class { Class }
import ../equipment { Equipment, Weight }
import ../plan { Piece, Round, count_out, is_owned, out_of_pile }

// Groups the bars that have to match, because a client holds them together in some round. A bar is
// a position in each round's pieces.
fn matching_bars(equipment: Equipment, rounds: [Round]) -> List<List<Size>> {
  pieces = rounds[0].pieces
  bars = List
    .filled_by(pieces.size, at => Size(at))
    .filter(at => equipment.role(pieces[at].item) == :bar)
  var sets = graph.UnionFind()
  for round in rounds {
    var first_held = Map<Size, Size>()
    for bar in bars {
      user = round.pieces[bar].user else continue
      _ = sets.union(bar, first_held.get_or_insert(user, bar))
    }
  }

  labels = sets.labels(pieces.size)
  bars.group_by(bar => labels[bar]).values()
}

fn is_never_changed(rounds: [Round], bar: Size) -> Bool {
  rounds.all(round => round.pieces[bar].side == rounds[0].pieces[bar].side)
}

// Says that one more pair of the plate fits the bar, and takes none of its users over their load.
fn can_take(class: Class, rounds: [Round], bar: Size, plate: Size) -> Bool {
  stock = class.equipment.items[plate]
  for round in rounds {
    piece = round.pieces[bar]
    sleeve = class.equipment.sleeve(piece.item)
    if not sleeve.takes(stock) or not sleeve.holds(piece.side.size + 1) { return false }
    user = piece.user else continue
    exercise = round.exercises[user] else panic("a client who rests holds nothing")
    load = class.clients[user].loads.get(exercise) else panic("a bar's user has a load")
    if piece.weight(class.equipment) + stock.weight * 2 > load { return false }
  }

  true
}

fn add_pair(edit pieces: List<Piece>, bar: Size, plate: Size) {
  claim every item: Size {
    out_of_pile(pieces, item) == out_of_pile(old pieces, item) + 2 * Int(item == plate)
  }

  edit side = pieces[bar].side
  side.insert(side.partition_point(inner => inner <= plate), plate)
}

fn add_to_each(edit pieces: List<Piece>, bars: [Size], plate: Size) {
  claim every item: Size {
    out_of_pile(pieces, item)
      == out_of_pile(old pieces, item) + if item == plate { 2 * bars.size } else { 0 }
  }

  for bar in bars { add_pair(edit pieces, bar, plate) }
}

// Puts a pair of the plate on each of the bars for the whole lap. Returns false if too few stay in
// the pile for that.
fn add_from_pile(
  equipment: Equipment,
  edit rounds: List<Round>,
  bars: [Size],
  plate: Size,
) -> Bool {
  proved require every round in rounds { is_owned(equipment, round.pieces) }
  claim rounds.size == (old rounds).size
  claim every round in rounds { is_owned(equipment, round.pieces) }

  may_be_out = equipment.items[plate].owned - 2 * bars.size
  if rounds.any(round => count_out(round.pieces, plate) > may_be_out) { return false }
  for at in 0..rounds.size { add_to_each(edit rounds[at].pieces, bars, plate) }

  true
}

// Puts plates that never leave the pile on the bars that are never changed, heaviest first.
pub fn top_up_bars(class: Class, edit rounds: List<Round>) {
  proved require every round in rounds { is_owned(class.equipment, round.pieces) }
  claim rounds.size == (old rounds).size
  claim every round in rounds { is_owned(class.equipment, round.pieces) }

  for bars in matching_bars(class.equipment, rounds) {
    if not bars.all(bar => is_never_changed(rounds, bar)) { continue }
    for plate in 0..class.equipment.plate_sizes() {
      while bars.all(bar => can_take(class, rounds, bar, plate)) {
        if not add_from_pile(class.equipment, edit rounds, bars, plate) { break }
      }
    }
  }
}
