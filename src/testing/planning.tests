// Plans a class for a test, and measures the plan.
import ../class_file { read_class }
import ../compromises { compromises }
import ../plan { Approved, Plan }
import ../planner { arrange }
import ../search { steps_for }

pub fn planned(file: Str) -> Approved {
  class = read_class(file)
  arrange(class, steps_for(class))
}

pub fn notes_of(approved: Approved) -> List<Text> {
  notes = compromises(approved) else return []
  notes.lines()[1..].map(line => Text(line))
}

pub fn pairs_moved(approved: Approved) -> Int {
  steps = approved.plan.rounds.flat_map(round => round.steps_after)
  steps.sum(step => if step is :take_off(plates) | :put_on(plates) { plates.side.size } else { 0 })
}

// Counts each client's rests in a lap.
pub fn rests_by_client(plan: Plan) -> List<Int> {
  List.filled_by(
    plan.starts.size,
    client => plan.rounds.count(round => round.exercises[client] is none),
  )
}
