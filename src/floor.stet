// Decides which actual bar or kettlebell serves each turn of a rotation, and where each one waits
// in between. Equipment stays where it is, with its plates on, until it's needed elsewhere.
import ./class { Class }
import ./plan { Piece }
import ./rotation { Rotation, Turn }

// The effort of a change between rounds.
const carry_effort = 10
const plate_pair_effort = 20

data Place { stop: Size?, user: Size? }

// One piece's whole lap. It's settled for the rounds before `free_from`. For a bar, `sides` has
// `width` counts of plates for each round, and for anything else `width` is 0.
data Track { places: List<Place>, sides: List<Size>, width: Size, free_from: Size }

fn Track.side(self, round: Size) -> [Size] { @sides[round * @width..(round + 1) * @width] }

// A client's need for one piece in one round.
data Job { round: Size, client: Size, stop: Size, item: Size, side: [Size] }

// `tracks` is by item. `spare` is by round and then item, and leaves out the plates that are
// waiting.
pub type Floor { tracks: List<List<Track>>, spare: List<List<Int>>, plate_sizes: Size }

// Returns how many of `wanted` lots of a plate nobody needs in any of the rounds.
fn spare_lots(rounds: [List<Int>], plate: Size, lot: Int, wanted: Int) -> Int {
  var lots = wanted
  for spare in rounds { lots = min(lots, spare[plate] / lot) }
  lots
}

// Counts the pairs of plates that come off or go on, for a bar that waits through `idle` rounds.
fn pairs_moved(idle: [List<Int>], from: [Size], to: [Size]) -> Int {
  var pairs = 0
  for plate, had in from {
    pairs += had + to[plate] - 2 * spare_lots(idle, plate, 2, min(had, to[plate]))
  }

  pairs
}

// Leaves a piece at `stop` until the round `until`. A bar keeps the plates of `side` that nobody
// else needs meanwhile, and a hand-held plate that somebody needs goes back to the pile.
fn Floor.wait(edit self, item: Size, at: Size, until: Size, stop: Size?, side: [Size]) {
  edit track = @tracks[item][at]
  from = track.free_from
  is_plate = item < @plate_sizes
  stays = not is_plate or spare_lots(@spare[from..until], item, 1, 1) == 1
  for round in from..until {
    track.places[round].stop = if stays { stop } else { none }
    if is_plate and stays { @spare[round][item] -= 1 }
  }

  for plate, wanted in side {
    kept = spare_lots(@spare[from..until], plate, 2, wanted)
    for round in from..until {
      track.sides[round * track.width + plate] = kept
      @spare[round][plate] -= 2 * kept
    }
  }
}

fn common(a: [Size], b: [Size]) -> List<Size> { List.filled_by(a.size, at => min(a[at], b[at])) }

// A piece that hasn't been out yet is set up for its first job before the class begins.
fn Floor.assign(edit self, job: Job, at: Size) {
  rounds = @spare.size
  if at == @tracks[job.item].size {
    places = List.filled(rounds, Place { stop: none, user: none })
    sides = List.filled(rounds * job.side.size, Size(0))
    @tracks[job.item].push(Track { places, sides, width: job.side.size, free_from: 0 })
    @wait(job.item, at, job.round, job.stop, job.side)
  } else if @tracks[job.item][at].free_from < job.round {
    last = @tracks[job.item][at].free_from - 1
    stop = @tracks[job.item][at].places[last].stop
    side = common(@tracks[job.item][at].side(last), job.side)
    @wait(job.item, at, job.round, stop, side)
  }

  edit track = @tracks[job.item][at]
  track.places[job.round] = Place { stop: job.stop, user: job.client }
  for plate, count in job.side { track.sides[job.round * track.width + plate] = count }
  track.free_from = job.round + 1
}

// `at` is a position in an item's tracks, or just past them for a piece that isn't out yet.
data Offer { at: Size, effort: Int, is_in_place: Bool }

fn Floor.best_offer(self, job: Job, owned: Size) -> Offer {
  tracks = @tracks[job.item]
  var best: Offer? = none
  for at, track in tracks {
    if track.free_from > job.round { continue }
    last = track.free_from - 1
    is_in_place = track.places[last].stop == job.stop
    pairs = pairs_moved(@spare[track.free_from..job.round], track.side(last), job.side)
    effort = pairs * plate_pair_effort + if is_in_place { 0 } else { carry_effort }
    if effort == 0 { return Offer { at, effort, is_in_place } }
    if best is some(other) and other.effort <= effort { continue }
    best = Offer { at, effort, is_in_place }
  }

  if tracks.size < owned {
    effort = pairs_moved(@spare[..job.round], job.side, job.side) * plate_pair_effort
    if best is some(other) and other.effort <= effort { return other }
    return Offer { at: tracks.size, effort, is_in_place: true }
  }

  best else panic("a rotation never uses more pieces than there are")
}

// Jobs are filled in three passes, so that none takes away a piece that suits another better.
type Pass = ready | in_place | rest

fn Pass.accepts(self, offer: Offer) -> Bool {
  match self {
    :ready => offer.effort == 0
    :in_place => offer.is_in_place
    :rest => true
  }
}

fn Floor.serve(edit self, class: Class, round: Size, turns: [Turn]) {
  var jobs = List<Job>()
  for client, turn in turns {
    for kit in turn.task.kit {
      jobs.grow_by(kit.count, Job {
        round,
        client,
        stop: turn.stop,
        item: kit.item,
        side: kit.side,
      })
    }
  }

  for pass in Pass.all {
    jobs.retain(job => {
      offer = @best_offer(job, class.equipment.items[job.item].owned)
      if pass.accepts(offer) { @assign(job, offer.at) }
      not pass.accepts(offer)
    })
  }
}

// After its last job, a bar only keeps the plates that the next lap starts with.
fn Floor.finish(edit self, laps: Size) {
  for item in 0..@tracks.size {
    for at in 0..@tracks[item].size {
      last = @tracks[item][at].free_from - 1
      stop = @tracks[item][at].places[last].stop
      side = common(
        @tracks[item][at].side(last),
        @tracks[item][at].side(if laps > 1 { 0 } else { last }),
      )
      @wait(item, at, @spare.size, stop, side)
    }
  }
}

pub fn lay_out(class: Class, rotation: Rotation) -> Floor {
  var floor = Floor {
    tracks: List.filled_by(class.equipment.items.size, _ => List<Track>()),
    spare: rotation.spare,
    plate_sizes: class.equipment.plate_sizes(),
  }

  for round, turns in rotation.turns { floor.serve(class, round, turns) }
  floor.finish(class.laps)
  floor
}

// The effort of all the changes in one lap. Setting up before the class is free.
pub fn Floor.effort(self, class: Class) -> Int {
  var effort = 0
  for round in 0..@spare.size {
    before = class.round_before(round) else continue
    for tracks in @tracks {
      for track in tracks {
        if track.places[before].stop != track.places[round].stop { effort += carry_effort }
        effort += pairs_moved([], track.side(before), track.side(round)) * plate_pair_effort
      }
    }
  }

  effort
}

pub fn Floor.pieces(self, round: Size) -> List<Piece> {
  var pieces = List<Piece>()
  for item, tracks in @tracks {
    for track in tracks {
      var side = List<Size>()
      for plate, count in track.side(round) { side.grow_by(count, plate) }
      place = track.places[round]
      pieces.push(Piece { item, stop: place.stop, user: place.user, side })
    }
  }

  pieces
}
