// The terms and lemmas of the proof that a floor never has more out than the trainer owns.
//
// Plates are counted: whatever a waiting piece keeps is taken from `spare`. Anything else can
// always stay out, since there's a track for each piece at most.
part of floor

spec fn Track.plates(self, round: Int, plate: Int) -> Int {
  claim result >= 0

  if 0 <= plate < @width { @sides.get(round * @width + plate) else 0 } else { 0 }
}

spec fn Track.is_out(self, round: Int) -> Bool {
  @places.get(round) is some(place) and place.stop is not none
}

// How many of `item` this piece keeps out of the pile in a round, whether it's in use or waiting.
spec fn Track.holds(self, round: Int, item: Int) -> Int {
  Int(@item == item and @is_out(round)) + 2 * @plates(round, item)
}

spec fn held_by(tracks: [Track], round: Int, item: Int) -> Int {
  tracks.sum(track => track.holds(round, item))
}

spec fn held(tracks: [List<Track>], round: Int, item: Int) -> Int {
  tracks.sum(of_item => held_by(of_item, round, item))
}

spec fn Job.takes(self, round: Int, item: Int) -> Int {
  claim result >= 0

  if round == @round { piece_takes(@item, @side, item) } else { 0 }
}

spec fn taken_by(jobs: [Job], round: Int, item: Int) -> Int {
  claim result >= 0

  jobs.sum(job => job.takes(round, item))
}

spec fn count_in(spare: [List<Int>], round: Int, item: Int) -> Int {
  counts = spare.get(round) else return 0
  counts.get(item) else 0
}

spec fn has_no_debt(spare: [List<Int>]) -> Bool {
  every round: Size {
    every item: Size { count_in(spare, round, item) >= 0 }
  }
}

// The plates of one size that this piece holds in a round, or that are still spare.
spec fn Track.tally(self, spare: [List<Int>], round: Int, plate: Int) -> Int {
  @holds(round, plate) + count_in(spare, round, plate)
}

// The same, for all the pieces.
spec fn Floor.tally(self, round: Int, plate: Int) -> Int {
  held(@tracks, round, plate) + count_in(@spare, round, plate)
}

spec fn Track.is_same_piece(self, was: Track) -> Bool { @item == was.item and @width == was.width }

// Says that whatever more the piece holds in any round has been taken from what was spare.
spec fn Track.is_paid_for(
  self,
  spare: [List<Int>],
  was: Track,
  had: [List<Int>],
  plate_sizes: Int,
) -> Bool {
  @is_same_piece(was) and has_no_debt(spare) and every round: Size {
    every plate in 0..plate_sizes { @tally(spare, round, plate) <= was.tally(had, round, plate) }
  }
}

spec fn are_filed_by_item(tracks: [List<Track>], plate_sizes: Int) -> Bool {
  every item, of_item in tracks {
    every track in of_item { track.item == item and track.width <= plate_sizes }
  }
}

spec fn Floor.has_only_owned_pieces(self, equipment: Equipment) -> Bool {
  @tracks.size == equipment.items.size
    and every item, tracks in @tracks { tracks.size <= equipment.items[item].owned }
}

// Counts the pieces of an item that already have a job in the round.
spec fn Floor.busy(self, round: Int, item: Int) -> Int {
  tracks = @tracks.get(item) else return 0
  tracks.count(track => track.free_from > round)
}

spec fn Floor.is_free_from(self, round: Int) -> Bool {
  every tracks in @tracks {
    every track in tracks { track.free_from <= round }
  }
}

// Says that there are enough free pieces for the jobs that are left in the round.
spec fn Floor.has_room_for(self, equipment: Equipment, round: Int, jobs: [Job]) -> Bool {
  @has_only_owned_pieces(equipment)
    and @is_free_from(round + 1)
    and (every job in jobs { job.round == round })
    and every item, stock in equipment.items {
      @busy(round, item) + taken_by(jobs, round, item) <= stock.owned
    }
}

spec fn Floor.is_no_fuller_than(self, was: Floor) -> Bool {
  @plate_sizes == was.plate_sizes
    and @tracks.size == was.tracks.size
    and (every item, tracks in @tracks { tracks.size == was.tracks[item].size })
    and every round: Size {
      every plate in 0..@plate_sizes { @tally(round, plate) <= was.tally(round, plate) }
    }
}

proof fn only_tracks_hold_pieces(tracks: [List<Track>], plate_sizes: Int, round: Int, item: Int) {
  require are_filed_by_item(tracks, plate_sizes), item >= plate_sizes, item >= 0
  claim held(tracks, round, item) <= if item < tracks.size { tracks[item].size } else { 0 }

  if tracks.size > 0 {
    last = tracks.size - 1
    only_tracks_hold_pieces(tracks[..last], plate_sizes, round, item)
  }
}
