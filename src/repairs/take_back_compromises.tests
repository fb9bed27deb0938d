import ../class_file { read_class }
import ../menu { position_of_rest }
import ../testing/two_kettlebells { file, lap }

test "a needless rest or light load is taken back, and nobody else loses by it" {
  class = read_class(file)
  var choices = Choices(class), draft = Draft(class)
  draft.wishes = choices.menus.map(menus => menus.map(menu => position_of_rest(menu)))
  draft.wishes[1][1] = 0
  expect lap(class, draft, 0) == "Rest 0, Rest 0, Rest 0"

  take_back_compromises(class, edit choices, edit draft)
  expect lap(class, draft, 0) == "Squat 12, Row 16, Plank 0"
  expect lap(class, draft, 1) == "Row 16, Plank 0, Squat 16"
}
