// A search may end with a rest, an alternative or a load below the leeway that nothing calls for.
import ../class { Class }
import ../menu { menu_for }
import ../rotation { Choices, Draft, deal, upgrade }
import ./additions { Addition }

// Takes back one needless compromise, or returns false if the menus have no way to.
fn improve(class: Class, choices: Choices, edit draft: Draft) -> Bool {
  rotation = deal(class, choices, draft)
  draft.pin(rotation)
  for round, turns in rotation.turns {
    for client in 0..turns.size {
      station = draft.station(client, round)
      menu = choices.menus[client][station]
      spare = rotation.left_for(round, client)
      draft.wishes[client][station] =
        upgrade(class, choices, menu, rotation, round, client, spare) else continue
      return true
    }
  }

  false
}

// A menu has only a few of a bar's lighter loadings, so the plates that the others leave may make a
// better one than it offers.
fn missing_tasks(class: Class, choices: Choices, draft: Draft) -> List<Addition> {
  rotation = deal(class, choices, draft)
  var additions = List<Addition>()
  for round, turns in rotation.turns {
    for client, turn in turns {
      if turn.task.compromise == 0 { continue }
      spare = rotation.left_for(round, client)
      station = draft.station(client, round)
      menu = menu_for(class, class.clients[client], class.stations[station], spare)
      task = menu[upgrade(class, choices, menu, rotation, round, client, spare) else continue]
      additions.push(Addition { client, station, task })
    }
  }

  additions
}

// Gives each client the best that the others leave. After this, each compromise has a cause, which
// the plan's notes can name.
pub fn take_back_compromises(class: Class, edit choices: Choices, edit draft: Draft) {
  loop {
    if improve(class, choices, edit draft) { continue }
    additions = missing_tasks(class, choices, draft)
    if additions.is_empty() { return }
    for addition in additions { addition.offer(edit choices, edit draft) }
  }
}
