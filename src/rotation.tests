import ./class_file { read_class }
import ./testing/two_kettlebells { file, lap }

test "of two clients who want the same weight, the second gets a lighter one" {
  class = read_class(file)
  expect lap(class, Draft(class), 0) == "Squat 16, Row 16, Plank 0"
  expect lap(class, Draft(class), 1) == "Row 12, Plank 0, Squat 16"
}

test "a wish for the lighter weight leaves the heavier one free" {
  class = read_class(file)
  var draft = Draft(class)
  draft.wishes[0][0] = 1
  expect lap(class, draft, 0) == "Squat 12, Row 16, Plank 0"
  expect lap(class, draft, 1) == "Row 16, Plank 0, Squat 16"
}

test "a client rests when nothing is left" {
  class = read_class(file.replace(", 1 x 12", ""))
  expect lap(class, Draft(class), 1) == "Rest 0, Plank 0, Squat 16"
}

test "a muscle isn't repeated, in a lap or across two" {
  var class = read_class(file.replace("works: core", "works: core, legs"))
  expect lap(class, Draft(class), 0) == "Squat 16, Row 16, Plank 0"
  expect lap(class, Draft(class), 1) == "Row 12, Plank 0, Rest 0"
  class.laps = 2
  expect lap(class, Draft(class), 0) == "Squat 16, Row 16, Rest 0"
}

test "clients share stations evenly, and only when they outnumber them" {
  clients = each(1..8)
  var class = read_class(file)
  class.clients = List.filled(clients, class.clients[0])
  starts = Draft(class).starts
  for stop in 0..3 {
    expect clients / 3 <= starts.count(start => start == stop) <= clients.ceil_div(3)
  }
}
