// The search only counts the rests of the whole class, so it may give them all to one client.
import ../class { Class }
import ../menu { Menu, position_of_rest }
import ../rotation { Choices, Draft, Rotation, deal, upgrade }

// `other` rests, so that a client who was resting can have the task at `pick` in their menu.
// `added` is how much more compromise that task is than the one that `other` gives up.
data Handover { other: Size, pick: Size, added: Int }

// Returns the least costly way for a resting client to work in place of one who has at least two
// fewer rests. With just one fewer, they'd only trade places.
fn best_handover(
  class: Class,
  choices: Choices,
  menu: Menu,
  rotation: Rotation,
  rests: [Int],
  round: Size,
  client: Size,
) -> Handover? {
  var found = List<Handover>()
  for other, turn in rotation.turns[round] {
    if turn.task.exercise is none or rests[other] > rests[client] - 2 { continue }
    spare = rotation.left_for(round, other)
    pick = upgrade(class, choices, menu, rotation, round, client, spare) else continue
    found.push(Handover { other, pick, added: menu[pick].compromise - turn.task.compromise })
  }

  found.min_by(handover => (handover.added, rests[handover.other]))
}

// Hands rests on to clients who have fewer, one for one. Returns false if it handed on none.
pub fn share_rests(class: Class, choices: Choices, edit draft: Draft) -> Bool {
  var rotation = deal(class, choices, draft)
  var rests = List.filled_by(
    draft.starts.size,
    client => Int(rotation.turns.count(turns => turns[client].task.exercise is none)),
  )
  var is_changed = false
  for round in 0..draft.order.size {
    for client in 0..draft.starts.size {
      if not rotation.turns[round][client].is_crowded_out() { continue }
      menu = choices.menus[client][draft.station(client, round)]
      handover = best_handover(class, choices, menu, rotation, rests, round, client) else continue
      other = handover.other
      other_menu = choices.menus[other][draft.station(other, round)]
      rotation.give(round, other, other_menu, position_of_rest(other_menu))
      rotation.give(round, client, menu, handover.pick)
      rests[other] += 1
      rests[client] -= 1
      is_changed = true
    }
  }

  if is_changed { draft.pin(rotation) }
  is_changed
}
