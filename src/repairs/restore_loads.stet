// The leeway is only for saving changes, but a search may end with a lighter load that saves none.
import ../class { Class }
import ../floor { lay_out }
import ../menu { menu_for }
import ../plan { count_out }
import ../rotation { Choices, Draft, deal }
import ./additions { Addition }

// Counts how many of each item stay in the pile for the whole lap.
fn unused_stock(class: Class, choices: Choices, draft: Draft) -> List<Int> {
  floor = lay_out(class, deal(class, choices, draft))
  var pile = class.equipment.whole_stock()
  for round in 0..draft.order.size {
    pieces = floor.pieces(round)
    for item, stock in class.equipment.items {
      pile[item] = min(pile[item], stock.owned - count_out(pieces, item))
    }
  }

  pile
}

// A menu has only a few of a bar's loadings, so it may lack a heavier one that could be set up
// before the class from what nobody uses.
fn unlisted_loads(class: Class, choices: Choices, draft: Draft) -> List<Addition> {
  unused = class.equipment.with_all_devices(unused_stock(class, choices, draft))
  var additions = List<Addition>()
  for round, turns in deal(class, choices, draft).turns {
    for client, turn in turns {
      if turn.task.shortfall == 0 { continue }
      station = draft.station(client, round)
      menu = menu_for(class, class.clients[client], class.stations[station], unused)
      task = menu.first_where(task => task.is_heavier_than(turn.task)) else continue
      if not choices.menus[client][station].has(task) {
        additions.push(Addition { client, station, task })
      }
    }
  }

  additions
}

// Gives each client a heavier load wherever that adds no effort to the changes, and takes nothing
// from anyone else. Returns false if there was none to give.
pub fn restore_loads(class: Class, edit choices: Choices, edit draft: Draft) -> Bool {
  draft.pin(deal(class, choices, draft))
  for addition in unlisted_loads(class, choices, draft) { addition.offer(edit choices, edit draft) }

  var rotation = deal(class, choices, draft)
  var effort = lay_out(class, rotation).effort(class), is_changed = false
  for round in 0..draft.order.size {
    for client in 0..draft.starts.size {
      station = draft.station(client, round)
      for pick in rotation.heavier_picks(choices.menus[client][station], round, client) {
        var trial = draft
        trial.wishes[client][station] = pick
        dealt = deal(class, choices, trial)
        trial_effort = lay_out(class, dealt).effort(class)
        if trial_effort > effort { continue }

        draft = trial
        rotation = dealt
        effort = trial_effort
        is_changed = true
        break
      }
    }
  }

  is_changed
}
