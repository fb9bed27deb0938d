// Plans a class for a test, and measures the plan.
import ../class_file { read_class }
import ../compromises { compromises }
import ../plan { Approved, Plan }
import ../planner { arrange }
import ../report { report }
import ../search { steps_for }
import ./printout { Printout, read_printout }
import ./samples { Sample }

pub fn planned(file: Str) -> Approved {
  class = read_class(file)
  arrange(class, steps_for(class))
}

// A test of many classes searches each for only a few steps, which also leaves more to repair.
pub fn plan_text(file: Str, steps: Int) -> Text { report(arrange(read_class(file), steps)) }

pub fn printed_plan(class: Sample, steps: Int) -> Printout {
  read_printout(class, plan_text(class.file(), steps))
}

pub fn notes_of(approved: Approved) -> List<Text> {
  notes = compromises(approved) else return []
  notes.lines()[1..].map(line => Text(line))
}

pub fn pairs_moved(approved: Approved) -> Int {
  steps = approved.plan.rounds.flat_map(round => round.steps_after)
  steps.sum(step => if step is :take_off(plates) | :put_on(plates) { plates.side.size } else { 0 })
}

// Counts each client's rests in a lap.
pub fn rests_by_client(plan: Plan) -> List<Int> {
  List.filled_by(
    plan.starts.size,
    client => plan.rounds.count(round => round.exercises[client] is none),
  )
}
