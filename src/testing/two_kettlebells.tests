// A class that's small enough to deal by hand.
import ../class { Class }
import ../rotation { Choices, Draft, deal }

pub const file = """
  [class]
  muscles: legs, back, core
  [equipment]
  kettlebell: 1 x 16, 1 x 12
  [station Squat]
  works: legs
  needs: kettlebell
  [station Row]
  works: back
  needs: kettlebell
  [station Plank]
  works: core
  [client Ann]
  Squat: 16
  Row: 16
  [client Ben]
  Squat: 16
  Row: 16
  """

// Returns a client's lap, as each round's exercise and weight.
pub fn lap(class: Class, draft: Draft, client: Size) -> Text {
  choices = Choices(class)
  names = deal(class, choices, draft).turns.map(turns => {
    task = turns[client].task
    name = if task.exercise is some(exercise) { class.exercises[exercise].name } else { "Rest" }
    "{name} {task.weight.to_int(:down)}"
  })

  names.join(", ")
}
