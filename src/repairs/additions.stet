// A menu has only a few of a bar's loadings, so a repair may find a task that has to be added to
// it.
import ../menu { Task }
import ../rotation { Choices, Draft }

pub data Addition { client: Size, station: Size, task: Task }

// Each goes just before the task that it improves on, which is still the client's wish.
pub fn add_to_menus(edit choices: Choices, edit draft: Draft, additions: [Addition]) {
  for addition in additions {
    edit wish = draft.wishes[addition.client][addition.station]
    choices.menus[addition.client][addition.station].insert(wish, addition.task)
    wish += 1
  }
}
