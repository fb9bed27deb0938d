// Follows a plan's steps as the trainer would, to check them. It shares no code with what works
// them out.
import ./equipment { Equipment }
import ./plan { Piece, Plates, Round, Trip, count_out }

// The set-up only lists what's at a station.
pub fn can_be_set_up(first: Round, stops: Size) -> Bool {
  first.pieces.all(piece => if piece.stop is some(stop) {
    stop < stops
  } else {
    piece.side.is_empty()
  })
}

data Room { pieces: List<Piece> }

fn Room.has_bar(self, equipment: Equipment, plates: Plates) -> Bool {
  @pieces.get(plates.bar) is some(bar)
    and equipment.role(bar.item) == :bar
    and bar.stop == plates.stop
}

fn Room.owns_enough(self, equipment: Equipment, item: Size) -> Bool {
  count_out(@pieces, item) <= equipment.items[item].owned
}

// Each of these returns false if the step can't be followed.
fn Room.take_off(edit self, equipment: Equipment, plates: Plates) -> Bool {
  if not @has_bar(equipment, plates) { return false }
  edit side = @pieces[plates.bar].side
  for plate in plates.side {
    if side.pop() != plate { return false }
  }

  true
}

fn Room.put_on(edit self, equipment: Equipment, plates: Plates) -> Bool {
  if not @has_bar(equipment, plates) { return false }
  @pieces[plates.bar].side.extend(plates.side)
  @pieces[plates.bar].is_well_loaded(equipment)
    and Set.of(plates.side).all(plate => @owns_enough(equipment, plate))
}

fn Room.carry(edit self, equipment: Equipment, trip: Trip) -> Bool {
  item = @pieces.get(trip.like)?.item else return false
  is_numbered = equipment.role(item) == :bar
  var left = trip.count
  for at, edit piece in @pieces {
    is_meant = if is_numbered { at == trip.like } else { piece.item == item }
    if left > 0 and is_meant and piece.stop == trip.from {
      piece.stop = trip.to
      left -= 1
    }
  }

  left == 0 and @owns_enough(equipment, item)
}

// What the trainer sees of a piece. A bar's `position` stands for its number.
data Sight { item: Size, position: Size?, stop: Size?, side: List<Size> }

fn Room.sights(self, equipment: Equipment) -> Map<Sight, Int> {
  var counts = Map<Sight, Int>()
  for at, piece in @pieces {
    position: Size? = if equipment.role(piece.item) == :bar { at } else { none }
    counts.increment(Sight { item: piece.item, position, stop: piece.stop, side: piece.side })
  }

  counts
}

// Says that each step after `round` can be followed in turn, with only what the trainer owns, and
// that the equipment is then as `next` has it.
pub fn leads_to(equipment: Equipment, round: Round, next: Round) -> Bool {
  var room = Room { pieces: round.pieces }
  for step in round.steps_after {
    is_followed = match step {
      :take_off(plates) => room.take_off(equipment, plates)
      :carry(trip) => room.carry(equipment, trip)
      :put_on(plates) => room.put_on(equipment, plates)
    }

    if not is_followed { return false }
  }

  room.sights(equipment) == Room { pieces: next.pieces }.sights(equipment)
}
