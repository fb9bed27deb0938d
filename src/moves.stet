// The small random changes that the search makes to a draft.
import random
import ./rotation { Choices, Draft }

// A client only moves to an emptier stop, so that the class stays evenly spread.
fn move_client(edit draft: Draft, edit rng: random.Rng) {
  client = rng.below(draft.starts.size)
  from = draft.starts[client]
  to = rng.below(draft.order.size)
  if draft.starts.count(start => start == to) < draft.starts.count(start => start == from) {
    draft.starts[client] = to
  } else {
    draft.starts.swap(client, rng.below(draft.starts.size))
  }
}

// Has two clients wish for the same kit at a station, so that nothing changes between them.
fn copy_wish(edit draft: Draft, choices: Choices, edit rng: random.Rng) {
  station = rng.below(draft.order.size)
  leader = rng.below(draft.starts.size)
  follower = rng.below(draft.starts.size)
  kit = choices.menus[leader][station][draft.wishes[leader][station]].kit
  if choices.menus[follower][station].find_where(task => task.kit == kit) is some(pick) {
    draft.wishes[follower][station] = pick
  }
}

// Favors the top of the menu.
fn change_wish(edit draft: Draft, choices: Choices, edit rng: random.Rng) {
  client = rng.below(draft.starts.size)
  station = rng.below(draft.order.size)
  size = choices.menus[client][station].size
  draft.wishes[client][station] = rng.below(min(size, 2 << rng.below(7)))
}

pub fn nudge(edit draft: Draft, choices: Choices, edit rng: random.Rng) {
  stops = draft.order.size
  match rng.below(10) {
    0 => draft.order.swap(rng.below(stops), rng.below(stops))
    1 => {
      station = draft.order.remove(rng.below(stops))
      draft.order.insert(rng.below(stops), station)
    }
    2 | 3 => move_client(edit draft, edit rng)
    4 | 5 => copy_wish(edit draft, choices, edit rng)
    else => change_wish(edit draft, choices, edit rng)
  }
}
