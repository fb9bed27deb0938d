// A menu has only a few of a bar's loadings, so a repair may find a task to add to it.
import ../menu { Task }
import ../rotation { Choices, Draft }

pub data Addition { client: Size, station: Size, task: Task }

// Puts the task in the menu just before the client's wish, so that it's what they now wish for.
pub fn Addition.assign(self, edit choices: Choices, draft: Draft) {
  choices.menus[@client][@station].insert(draft.wishes[@client][@station], @task)
}

// Puts the task in the same place, but the client goes on wishing for what they had.
pub fn Addition.offer(self, edit choices: Choices, edit draft: Draft) {
  @assign(edit choices, draft)
  draft.wishes[@client][@station] += 1
}
