// Counts how often the search misses a perfect plan that's known to exist, for README.md. It takes
// about ten minutes:
//
//     stet build slow/misses.stet -o tmp/misses && tmp/misses
import parallel
import /src/class_file { read_class }
import /src/compromises { compromises }
import /src/planner { arrange }
import /src/search { steps_for }
import /test/saturdays { has_perfect_plan, like_saturday, saturday, shuffled, with_three_kinds }

// Returns none if the class has no perfect plan to miss.
fn is_missed(file: Str) -> Bool? {
  class = read_class(file)
  if not has_perfect_plan(class) { return none }
  notes = compromises(arrange(class, steps_for(class))) else return false
  not notes.lines()[1..].all(note => note.contains("(avoids "))
}

// `verdicts` is by seed.
fn report(title: Str, verdicts: [Bool?]) {
  possible = verdicts.count(verdict => verdict is not none)
  missed = List.filled_by(verdicts.size, seed => seed).filter(seed => verdicts[seed] == true)
  Console.print("{verdicts.size} {title}: {possible} have a perfect plan")
  Console.print("  missed in {missed.size}, with the seeds {missed}")
}

fn main() {
  report(
    "shuffles of Saturday",
    parallel.filled_by(200, seed => is_missed(shuffled(saturday, seed))),
  )
  report("classes like it", parallel.filled_by(1000, seed => is_missed(like_saturday(seed))))
  report(
    "such classes with three kinds of plates",
    parallel.filled_by(200, seed => is_missed(with_three_kinds(like_saturday(seed)))),
  )
}
