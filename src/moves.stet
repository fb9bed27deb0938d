// The small random changes that the search makes to a draft.
import random
import ./rotation { Choices, Draft, Rotation }

// A client only moves to an emptier stop, so that the class stays evenly spread.
fn move_client(edit draft: Draft, edit rng: random.Rng) {
  client = rng.below(draft.starts.size)
  from = draft.starts[client]
  to = rng.below(draft.order.size)
  if draft.starts.count(start => start == to) < draft.starts.count(start => start == from) {
    draft.starts[client] = to
  } else {
    draft.starts.swap(client, rng.below(draft.starts.size))
  }
}

// Has two clients wish for the same kit at a station, so that nothing changes between them.
fn copy_wish(edit draft: Draft, choices: Choices, edit rng: random.Rng) {
  station = rng.below(draft.order.size)
  leader = rng.below(draft.starts.size)
  follower = rng.below(draft.starts.size)
  kit = choices.menus[leader][station][draft.wishes[leader][station]].kit
  if choices.menus[follower][station].find_where(task => task.kit == kit) is some(pick) {
    draft.wishes[follower][station] = pick
  }
}

// Favors the top of the menu.
fn change_wish(edit draft: Draft, choices: Choices, edit rng: random.Rng) {
  client = rng.below(draft.starts.size)
  station = rng.below(draft.order.size)
  size = choices.menus[client][station].size
  draft.wishes[client][station] = rng.below(min(size, 2 << rng.below(7)))
}

fn swap_stations(edit draft: Draft, edit rng: random.Rng) {
  stops = draft.order.size
  draft.order.swap(rng.below(stops), rng.below(stops))
}

fn move_station(edit draft: Draft, edit rng: random.Rng) {
  stops = draft.order.size
  station = draft.order.remove(rng.below(stops))
  draft.order.insert(rng.below(stops), station)
}

// The stations in the run keep their neighbors, so muscles that alternate there still do.
fn reverse_stations(edit draft: Draft, edit rng: random.Rng) {
  one = rng.below(draft.order.size)
  other = rng.below(draft.order.size)
  draft.order[min(one, other)..=max(one, other)].reverse()
}

pub fn nudge(edit draft: Draft, choices: Choices, edit rng: random.Rng) {
  match rng.below(10) {
    0 => swap_stations(edit draft, edit rng)
    1 => move_station(edit draft, edit rng)
    2 | 3 => move_client(edit draft, edit rng)
    4 | 5 => copy_wish(edit draft, choices, edit rng)
    else => change_wish(edit draft, choices, edit rng)
  }
}

// Changes who meets whom at which stations, and leaves the wishes alone.
pub fn rearrange(edit draft: Draft, edit rng: random.Rng) {
  match rng.below(6) {
    0 => swap_stations(edit draft, edit rng)
    1 => move_station(edit draft, edit rng)
    2 => reverse_stations(edit draft, edit rng)
    else => move_client(edit draft, edit rng)
  }
}

// A pinned draft wishes for its rests and alternatives, and would keep them in an order that has no
// need of them.
pub fn forget_compromises(edit draft: Draft, choices: Choices) {
  for client, edit wishes in draft.wishes {
    for station, edit wish in wishes {
      menu = choices.menus[client][station]
      if menu[wish].exercise != menu[0].exercise { wish = 0 }
    }
  }
}

fn wish_for_anything(
  edit draft: Draft,
  choices: Choices,
  client: Size,
  round: Size,
  edit rng: random.Rng,
) {
  station = draft.station(client, round)
  draft.wishes[client][station] = rng.below(choices.menus[client][station].size)
}

// Has a client who rests wish for a task, and changes the wishes that stand in its way.
fn end_rest(edit draft: Draft, choices: Choices, rotation: Rotation, edit rng: random.Rng) {
  var rests = List<(Size, Size)>()
  for round, turns in rotation.turns {
    for client, turn in turns {
      if turn.is_crowded_out() { rests.push((round, client)) }
    }
  }

  (round, client) = rng.choice(rests) else return
  turns = rotation.turns[round]
  station = draft.station(client, round)
  wish = rng.below(turns[client].pick)
  draft.wishes[client][station] = wish
  task = choices.menus[client][station][wish]

  lacking =
    task.uses.filter(use => use.count > rotation.spare[round][use.item]).map(use => use.item)
  var rivals = List<Size>()
  for other, turn in turns {
    if turn.task.uses.any(use => lacking.has(use.item)) { rivals.push(other) }
  }

  if rng.choice(rivals) is some(rival) {
    wish_for_anything(edit draft, choices, rival, round, edit rng)
  }

  for offset in [1, -1] {
    neighbor = (round + offset).floor_mod(rotation.turns.size)
    if choices.clash(task.exercise, rotation.turns[neighbor][client].task.exercise) {
      wish_for_anything(edit draft, choices, client, neighbor, edit rng)
    }
  }
}

// Makes a change that may end a rest. `rotation` is what the draft deals.
pub fn shake(edit draft: Draft, choices: Choices, rotation: Rotation, edit rng: random.Rng) {
  match rng.below(10) {
    0 => swap_stations(edit draft, edit rng)
    1 => move_station(edit draft, edit rng)
    2 => reverse_stations(edit draft, edit rng)
    3..=5 => move_client(edit draft, edit rng)
    6 => change_wish(edit draft, choices, edit rng)
    else => end_rest(edit draft, choices, rotation, edit rng)
  }
}
