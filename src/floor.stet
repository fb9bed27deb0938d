// Decides which actual bar or kettlebell serves each turn of a rotation, and where each one waits
// in between. Equipment stays where it is, with its plates on, until it's needed elsewhere.
part floor_stock

import ./class { Class }
import ./equipment { Equipment }
import ./menu { kit_takes, piece_takes }
import ./plan { Piece, out_of_pile }
import ./rotation { Rotation, Turn, handed_out, is_affordable }

// The effort of a change between rounds.
const carry_effort = 10
const plate_pair_effort = 20

data Place { stop: Size?, user: Size? }

// One piece's whole lap. It's settled for the rounds before `free_from`. For a bar, `sides` has
// `width` counts of plates for each round, and for anything else `width` is 0.
data Track { item: Size, places: List<Place>, sides: List<Size>, width: Size, free_from: Size }

fn Track.side(self, round: Size) -> [Size] { @sides[round * @width..(round + 1) * @width] }

// A client's need for one piece in one round.
data Job { round: Size, client: Size, stop: Size, item: Size, side: [Size] }

// `tracks` is by item. `spare` is by round and then item, and leaves out the plates that are
// waiting.
pub type Floor { tracks: List<List<Track>>, spare: List<List<Int>>, plate_sizes: Size }
  claim has_no_debt(@spare) and are_filed_by_item(@tracks, @plate_sizes)

// How many of an item are out of the pile in a round, even on a bar that nobody is using.
pub spec fn Floor.out(self, round: Int, item: Int) -> Int { held(@tracks, round, item) }

// Returns how many of `wanted` lots of a plate nobody needs in any of the rounds.
fn spare_lots(rounds: [List<Int>], plate: Size, lot: Int, wanted: Int) -> Int {
  claim if lot == 1 or lot == 2 {
    every spare in rounds {
      plate < spare.size and (spare[plate] < 0 or result * lot <= spare[plate])
    }
  }

  var lots = wanted
  for spare in rounds { lots = min(lots, spare[plate] / lot) }
  lots
}

// Counts the pairs of plates that come off or go on, for a bar that waits through `idle` rounds.
// Plates sit in the order of their items, so once one moves, so do all those of later items.
fn pairs_moved(idle: [List<Int>], from: [Size], to: [Size]) -> Int {
  var pairs = 0
  for plate, had in from {
    kept = if pairs > 0 or had == 0 { 0 } else { spare_lots(idle, plate, 2, min(had, to[plate])) }
    pairs += had + to[plate] - 2 * kept
  }

  pairs
}

fn Track.set_plates(edit self, round: Size, plate: Size, count: Size) {
  require plate < @width
  claim identical(self, Track { ..old self, sides: @sides })
  claim every at: Size {
    every other: Size {
      @plates(at, other)
        == if at == round and other == plate { count } else { (old self).plates(at, other) }
    }
  }

  @sides[round * @width + plate] = count
}

// Leaves a piece at `stop` until the round `until`. A bar keeps `side` as far out as the first
// plate that somebody else needs meanwhile. A hand-held plate that's needed goes back to the pile.
fn Track.wait(
  edit self,
  edit spare: List<List<Int>>,
  plate_sizes: Size,
  until: Size,
  stop: Size?,
  side: [Size],
) {
  proved require has_no_debt(spare)
  claim @is_paid_for(spare, old self, old spare, plate_sizes)

  from = @free_from
  item = @item
  is_plate = item < plate_sizes
  stays = not is_plate or spare_lots(spare[from..until], item, 1, 1) == 1
  for round in from..until {
    invariant if is_plate and stays {
      every later in round..until { count_in(spare, later, item) >= 1 }
    }

    @places[round].stop = if stays { stop } else { none }
    if is_plate and stays { spend(edit spare, round, item, 1) }
  }

  for plate, wanted in side {
    invariant @is_paid_for(spare, old self, old spare, plate_sizes)

    kept = spare_lots(spare[from..until], plate, 2, wanted)
    for round in from..until {
      invariant every later in round..until { count_in(spare, later, plate) >= 2 * kept }

      @set_plates(round, plate, kept)
      spend(edit spare, round, plate, 2 * kept)
    }

    if kept < wanted { break }
  }
}

fn spend(edit spare: List<List<Int>>, round: Size, plate: Size, count: Int) {
  claim every at: Size {
    every other: Size {
      count_in(spare, at, other)
        == count_in(old spare, at, other) - if at == round and other == plate { count } else { 0 }
    }
  }

  spare[round][plate] -= count
}

// Returns the inner plates that can stay on a bar while it goes from one loading to the other.
fn common(a: [Size], b: [Size]) -> List<Size> {
  same = a.common_prefix(b).size
  List.filled_by(a.size, at => if at <= same { min(a[at], b[at]) } else { 0 })
}

// A piece that hasn't been out yet is set up for its first job before the class begins.
fn Track.wait_for(edit self, edit spare: List<List<Int>>, plate_sizes: Size, job: Job) {
  proved require has_no_debt(spare)
  claim @is_paid_for(spare, old self, old spare, plate_sizes)

  if @free_from == 0 {
    @wait(edit spare, plate_sizes, job.round, job.stop, job.side)
  } else if @free_from < job.round {
    last = @free_from - 1
    @wait(edit spare, plate_sizes, job.round, @places[last].stop, common(@side(last), job.side))
  }
}

fn Track.work(edit self, job: Job) {
  proved require @item == job.item
  claim @is_same_piece(old self) and @free_from == job.round + 1
  claim every round: Size {
    every item: Size {
      @holds(round, item) <= (old self).holds(round, item) + job.takes(round, item)
    }
  }

  @places[job.round] = Place { stop: job.stop, user: job.client }
  for plate, count in job.side { @set_plates(job.round, plate, count) }

  @free_from = job.round + 1
}

// Adds a track for a piece that's in the pile.
fn Floor.bring_out(edit self, item: Size, width: Size) {
  require width <= @plate_sizes
  claim identical(self, Floor { ..old self, tracks: @tracks })
  claim @tracks.size == (old @tracks).size and every other, tracks in @tracks {
    tracks.size == (old @tracks)[other].size + Int(other == item)
  }

  claim every round: Size {
    every other: Size {
      @out(round, other) == (old self).out(round, other)
        and @busy(round, other) == (old self).busy(round, other)
    }
  }

  claim every round: Size {
    if (old self).is_free_from(round) { @is_free_from(round) }
  }

  places = List.filled(@spare.size, Place { stop: none, user: none })
  sides = List.filled(@spare.size * width, Size(0))
  track = Track { item, places, sides, width, free_from: 0 }
  @tracks[item].push(track)
}

fn Floor.assign(edit self, job: Job, at: Size) {
  claim @plate_sizes == old @plate_sizes
  claim @tracks.size == (old @tracks).size
    and every item, tracks in @tracks { tracks.size == (old @tracks)[item].size }
  claim every round: Size {
    every plate in 0..@plate_sizes {
      @tally(round, plate) <= (old self).tally(round, plate) + job.takes(round, plate)
    }
  }

  claim every item: Size {
    @busy(job.round, item) <= (old self).busy(job.round, item) + job.takes(job.round, item)
  }

  claim if (old self).is_free_from(job.round + 1) { @is_free_from(job.round + 1) }

  @tracks[job.item][at].wait_for(edit @spare, @plate_sizes, job)
  @tracks[job.item][at].work(job)
}

// `at` is a position in an item's tracks, or just past them for a piece that isn't out yet.
data Offer { at: Size, effort: Int, is_in_place: Bool }

fn Floor.best_offer(self, job: Job, owned: Size) -> Offer {
  proved require @busy(job.round, job.item) < owned
  claim job.item < @tracks.size and (result.at < @tracks[job.item].size or result.at < owned)

  tracks = @tracks[job.item]
  var best: Offer? = none
  for at, track in tracks {
    invariant if best is some(offer) {
      offer.at < at
    } else {
      tracks[..at].count(it => it.free_from > job.round) == at
    }

    if track.free_from > job.round { continue }
    last = track.free_from - 1
    is_in_place = track.places[last].stop == job.stop
    pairs = pairs_moved(@spare[track.free_from..job.round], track.side(last), job.side)
    effort = pairs * plate_pair_effort + if is_in_place { 0 } else { carry_effort }
    if effort == 0 { return Offer { at, effort, is_in_place } }
    if best is some(other) and other.effort <= effort { continue }
    best = Offer { at, effort, is_in_place }
  }

  if tracks.size < owned {
    effort = pairs_moved(@spare[..job.round], job.side, job.side) * plate_pair_effort
    if best is some(other) and other.effort <= effort { return other }
    return Offer { at: tracks.size, effort, is_in_place: true }
  }

  // This shows that the panic can't happen.
  prove best is not none
  best else panic("a rotation never uses more pieces than there are")
}

// Jobs are filled in three passes, so that none takes away a piece that suits another better.
type Pass = ready | in_place | rest

fn Pass.accepts(self, offer: Offer) -> Bool {
  match self {
    :ready => offer.effort == 0
    :in_place => offer.is_in_place
    :rest => true
  }
}

fn jobs_of(round: Size, turns: [Turn]) -> List<Job> {
  claim every job in result { job.round == round }
  claim every item: Size { taken_by(result, round, item) == handed_out(turns, item) }

  var jobs = List<Job>()
  jobs.reserve(turns.sum(turn => turn.task.kit.sum(kit => kit.count)))
  for client, turn in turns {
    for at, kit in turn.task.kit {
      invariant every item: Size {
        taken_by(jobs, round, item)
          == handed_out(turns[..client], item) + kit_takes(turn.task.kit[..at], item)
      }

      job = Job { round, client, stop: turn.stop, item: kit.item, side: kit.side }
      jobs.grow_by(kit.count, job)
    }
  }

  jobs
}

// Fills the jobs that the pass accepts, and returns the others.
fn Floor.fill(
  edit self,
  equipment: Equipment,
  round: Size,
  pass: Pass,
  take jobs: List<Job>,
) -> List<Job> {
  from jobs
  proved require @has_room_for(equipment, round, jobs)
  claim @has_room_for(equipment, round, result) and @plate_sizes == old @plate_sizes
  claim every at: Size {
    every plate in 0..@plate_sizes {
      @tally(at, plate) + taken_by(result, at, plate)
        <= (old self).tally(at, plate) + taken_by(jobs, at, plate)
    }
  }

  var left = List<Job>()
  for done, job in jobs {
    invariant @has_only_owned_pieces(equipment)
      and @is_free_from(round + 1)
      and @plate_sizes == old @plate_sizes
    invariant every other in left { other.round == round }
    invariant every item, stock in equipment.items {
      @busy(round, item) + taken_by(left, round, item) + taken_by(jobs[done..], round, item)
        <= stock.owned
    }

    offer = @best_offer(job, equipment.items[job.item].owned)
    if not pass.accepts(offer) {
      left.push(job)
      continue
    }

    if offer.at == @tracks[job.item].size { @bring_out(job.item, job.side.size) }
    @assign(job, offer.at)
  }

  left
}

fn Floor.serve(edit self, equipment: Equipment, round: Size, turns: [Turn]) {
  proved require @has_only_owned_pieces(equipment) and @is_free_from(round)
  proved require every item, stock in equipment.items { handed_out(turns, item) <= stock.owned }
  claim @has_only_owned_pieces(equipment)
    and @is_free_from(round + 1)
    and @plate_sizes == old @plate_sizes
  claim every at: Size {
    every plate in 0..@plate_sizes {
      @tally(at, plate)
        <= (old self).tally(at, plate) + if at == round { handed_out(turns, plate) } else { 0 }
    }
  }

  var jobs = jobs_of(round, turns)
  for pass in Pass.all {
    invariant every at: Size {
      every plate in 0..@plate_sizes {
        @tally(at, plate) + taken_by(jobs, at, plate)
          <= (old self).tally(at, plate) + if at == round { handed_out(turns, plate) } else { 0 }
      }
    }

    jobs = @fill(equipment, round, pass, jobs)
  }
}

// After its last job, a bar only keeps the plates that the next lap starts with.
fn Floor.retire(edit self, item: Size, at: Size, laps: Size) {
  claim @is_no_fuller_than(old self)

  edit track = @tracks[item][at]
  last = track.free_from - 1
  side = common(track.side(last), track.side(if laps > 1 { 0 } else { last }))
  track.wait(edit @spare, @plate_sizes, @spare.size, track.places[last].stop, side)
}

// Bars go before hand-held plates, since it's less work to carry a plate back to the pile than to
// strip a bar down to it.
fn Floor.finish(edit self, laps: Size) {
  claim @is_no_fuller_than(old self)

  for item in reverse 0..@tracks.size {
    for at in 0..@tracks[item].size { @retire(item, at, laps) }
  }
}

pub fn lay_out(class: Class, rotation: Rotation) -> Floor {
  proved require is_affordable(class.equipment, rotation)
  claim every round in 0..rotation.turns.size {
    every item, stock in class.equipment.items { result.out(round, item) <= stock.owned }
  }

  var floor = Floor {
    tracks: List.filled_by(class.equipment.items.size, _ => List<Track>()),
    spare: rotation.spare,
    plate_sizes: class.equipment.plate_sizes(),
  }

  for round, turns in rotation.turns {
    invariant floor.has_only_owned_pieces(class.equipment) and floor.is_free_from(round)
    invariant every at, dealt in rotation.turns {
      every plate in 0..floor.plate_sizes {
        floor.tally(at, plate)
          <= count_in(rotation.spare, at, plate)
            + if at < round { handed_out(dealt, plate) } else { 0 }
      }
    }

    floor.serve(class.equipment, round, turns)
  }

  floor.finish(class.laps)
  prove every round in 0..rotation.turns.size {
    every item in floor.plate_sizes..floor.tracks.size {
      floor.out(round, item) <= floor.tracks[item].size
    }
  } by {
    only_tracks_hold_pieces(floor.tracks, floor.plate_sizes, round, item)
  }

  floor
}

// The effort of all the changes in one lap. Setting up before the class is free.
pub fn Floor.effort(self, class: Class) -> Int {
  var effort = 0
  for round in 0..@spare.size {
    before = class.round_before(round) else continue
    for tracks in @tracks {
      for track in tracks {
        if track.places[before].stop != track.places[round].stop { effort += carry_effort }
        effort += pairs_moved([], track.side(before), track.side(round)) * plate_pair_effort
      }
    }
  }

  effort
}

pub fn Floor.changes_plates(self) -> Bool {
  @tracks.any(tracks => tracks.any(track => {
    any round in 1..@spare.size { track.side(round) != track.side(0) }
  }))
}

fn Track.piece(self, round: Size) -> Piece {
  claim every item: Size { out_of_pile([result], item) == @holds(round, item) }

  var side = List<Size>()
  for plate, count in @side(round) {
    invariant every item: Size {
      side.count(it => it == item) == if item < plate { @plates(round, item) } else { 0 }
    }

    side.grow_by(count, plate)
  }

  Piece { item: @item, stop: @places[round].stop, user: @places[round].user, side }
}

pub fn Floor.pieces(self, round: Size) -> List<Piece> {
  claim every item: Size { out_of_pile(result, item) == @out(round, item) }

  var pieces = List<Piece>()
  for done, tracks in @tracks {
    for at, track in tracks {
      invariant every item: Size {
        out_of_pile(pieces, item)
          == held(@tracks[..done], round, item) + held_by(tracks[..at], round, item)
      }

      pieces.push(track.piece(round))
    }
  }

  pieces
}
