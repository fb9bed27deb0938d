import ./class_file { read_class }
import ./menu { position_of_rest }
import ./repairs/take_back_compromises { take_back_compromises }

const file = """
  [class]
  muscles: legs, back, core
  [equipment]
  kettlebell: 1 x 16, 1 x 12
  [station Squat]
  works: legs
  needs: kettlebell
  [station Row]
  works: back
  needs: kettlebell
  [station Plank]
  works: core
  [client Ann]
  Squat: 16
  Row: 16
  [client Ben]
  Squat: 16
  Row: 16
  """

// Returns a client's lap, as each round's exercise and weight.
fn lap(class: Class, draft: Draft, client: Size) -> Text {
  choices = Choices(class)
  names = deal(class, choices, draft).turns.map(turns => {
    task = turns[client].task
    name = if task.exercise is some(exercise) { class.exercises[exercise].name } else { "Rest" }
    "{name} {task.weight.to_int(:down)}"
  })

  names.join(", ")
}

test "of two clients who want the same weight, the second gets a lighter one" {
  class = read_class(file)
  expect lap(class, Draft(class), 0) == "Squat 16, Row 16, Plank 0"
  expect lap(class, Draft(class), 1) == "Row 12, Plank 0, Squat 16"
}

test "a wish for the lighter weight leaves the heavier one free" {
  class = read_class(file)
  var draft = Draft(class)
  draft.wishes[0][0] = 1
  expect lap(class, draft, 0) == "Squat 12, Row 16, Plank 0"
  expect lap(class, draft, 1) == "Row 16, Plank 0, Squat 16"
}

test "a client rests when nothing is left" {
  class = read_class(file.replace(", 1 x 12", ""))
  expect lap(class, Draft(class), 1) == "Rest 0, Plank 0, Squat 16"
}

test "a muscle isn't repeated, in a lap or across two" {
  var class = read_class(file.replace("works: core", "works: core, legs"))
  expect lap(class, Draft(class), 0) == "Squat 16, Row 16, Plank 0"
  expect lap(class, Draft(class), 1) == "Row 12, Plank 0, Rest 0"
  class.laps = 2
  expect lap(class, Draft(class), 0) == "Squat 16, Row 16, Rest 0"
}

test "clients share stations evenly, and only when they outnumber them" {
  clients = each(1..8)
  var class = read_class(file)
  class.clients = List.filled(clients, class.clients[0])
  starts = Draft(class).starts
  for stop in 0..3 {
    expect clients / 3 <= starts.count(start => start == stop) <= clients.ceil_div(3)
  }
}

test "a needless rest or light load is taken back, and nobody else loses by it" {
  class = read_class(file)
  var choices = Choices(class), draft = Draft(class)
  draft.wishes = choices.menus.map(menus => menus.map(menu => position_of_rest(menu)))
  draft.wishes[1][1] = 0
  expect lap(class, draft, 0) == "Rest 0, Rest 0, Rest 0"

  take_back_compromises(class, edit choices, edit draft)
  expect lap(class, draft, 0) == "Squat 12, Row 16, Plank 0"
  expect lap(class, draft, 1) == "Row 16, Plank 0, Squat 16"
}
