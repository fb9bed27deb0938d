import ./class_file { read_class }
import ./rotation { Choices, Draft, deal }
import ./steps { steps_between }
import ./testing/samples { sample }

// Ann squats in the first round, and Ben in the third, so the bar waits through the second.
const file = """
  [class]
  muscles: legs, core, chest, back
  [equipment]
  plates: 2 x 10, 2 x 5
  barbell: 1 x 20, takes plates
  [station Squat]
  works: legs
  needs: barbell
  [station Twist]
  works: core
  [station Push-up]
  works: chest
  [station Superman]
  works: back
  [client Ann]
  Squat: 40
  [client Ben]
  Squat: 50
  """

const ten = 0
const five = 1
const barbell = 2

data Laid { rounds: List<List<Piece>>, effort: Int, changes_plates: Bool }

fn laid(text: Str) -> Laid {
  class = read_class(text)
  choices = Choices(class)
  floor = lay_out(class, deal(class, choices, Draft(class)))
  Laid {
    rounds: List.filled_by(4, round => floor.pieces(round)),
    effort: floor.effort(class),
    changes_plates: floor.changes_plates(),
  }
}

fn Laid.sides(self) -> List<List<Size>> {
  @rounds.map(pieces => pieces.filter(piece => piece.item == barbell)[0].side)
}

fn with_twists(text: Str) -> Text {
  text.replace("works: core", "works: core\nneeds: plate").replace("Squat: ", "Twist: 10\nSquat: ")
}

test "an idle bar keeps its plates" {
  result = laid(file)
  expect result.sides() == [[ten], [ten], [ten, five], [ten, five]]
  expect result.rounds.map(pieces => pieces[0].user) == [0, none, 1, none]
  expect result.effort == plate_pair_effort and result.changes_plates
}

test "going back to the first round counts when there's another lap" {
  result = laid(file.replace("[class]", "[class]\nlaps: 2"))
  expect result.sides() == [[ten], [ten], [ten, five], [ten]]
  expect result.effort == 2 * plate_pair_effort
}

test "a second bar is loaded before the class, if there are plates for it" {
  two_bars = file.replace("1 x 20", "2 x 20")
  expect laid(two_bars).rounds[0].size == 1
  result = laid(two_bars.replace("2 x 10", "4 x 10"))
  expect result.rounds[0].map(piece => piece.side) == [[ten], [ten, five]]
  expect result.effort == 0 and not result.changes_plates
}

test "an idle bar gives up plates that somebody needs, and they go back afterward" {
  result = laid(with_twists(file))
  expect result.sides() == [[ten], [], [ten, five], []]
  expect result.rounds.map(pieces => pieces[0].stop) == [none, 1, none, 1]
}

test "an idle bar keeps the plates inside the one that somebody needs" {
  result = laid(with_twists(file).replace("Twist: 10", "Twist: 5"))
  expect result.sides() == [[ten], [ten], [ten, five], [ten]]
}

test "a plate that has to come off to reach another counts both ways, and doesn't wait on the bar" {
  result = laid(file.replace("Squat: 40", "Squat: 30"))
  expect result.sides() == [[five], [], [ten, five], [ten, five]]
  expect result.effort == 3 * plate_pair_effort
}

test "a hand-held plate stays at its station if it can be spared" {
  result = laid(with_twists(file).replace("2 x 10", "3 x 10"))
  expect result.rounds.map(pieces => pieces[0].stop) == [1, 1, 1, 1]
  expect result.effort == plate_pair_effort
}

test "a hand-held plate goes back to the pile before an idle bar is stripped for it" {
  text = file
    .replace("2 x 10", "3 x 10")
    .replace("works: core", "works: core\nneeds: plate")
    .replace("works: chest", "works: chest\nneeds: plate")
    .replace("Squat: 50", "Push-up: 10")
    .replace("Squat: 40", "Squat: 50\nTwist: 10")
  result = laid(text)
  expect result.sides() == List.filled(4, [ten, five])
  expect result.effort == 2 * carry_effort
}

test "a device is only carried when there aren't enough to go around" {
  mats = file
    .replace("[equipment]", "[equipment]\nmat: 1")
    .replace("works: core", "works: core\nneeds: mat")
    .replace("works: chest", "works: chest\nneeds: mat")
  expect laid(mats).effort == plate_pair_effort + 3 * carry_effort
  expect laid(mats.replace("mat: 1", "mat: 2")).effort == plate_pair_effort
}

test "the effort counts just the pairs of plates that the steps move" {
  seed = each(0..500)
  plain = sample(seed, 2 + seed % 6, 1 + seed % 5, has_weights: true)
  class = read_class(each(plain, plain.with_kinds(seed)).file())
  choices = Choices(class)
  floor = lay_out(class, deal(class, choices, Draft(class)))
  var effort = 0
  for round in 0..class.stations.size {
    before = floor.pieces(class.round_before(round) else continue)
    after = floor.pieces(round)
    for at, piece in before {
      if piece.stop != after[at].stop { effort += carry_effort }
    }

    for step in steps_between(class.equipment, before, after) {
      if step is :take_off(plates) | :put_on(plates) {
        effort += plates.side.size * plate_pair_effort
      }
    }
  }

  expect floor.effort(class) == effort
}
