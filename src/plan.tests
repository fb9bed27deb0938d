// These tests spoil a good plan in each way, and expect the right rule to catch it.
import ./class_file { read_class }

const file = """
  [class]
  muscles: legs, core, arms
  movements: bending
  [equipment]
  plates: 3 x 10
  barbell: 2 x 20, takes plates
  dumbbell: 2 x 6, 2 x 4
  [station Squat]
  works: legs
  movements: bending
  needs: barbell
  [station Curl]
  works: arms
  needs: 2 x dumbbell
  [station Plank]
  works: core
  [client Ann]
  Squat: 40
  Curl: 6
  """

const plate = 0
const barbell = 1
const heavy_dumbbell = 2
const light_dumbbell = 3

fn round_of(exercise: Size) -> Round {
  bar = Piece { item: barbell, stop: 0, user: if exercise == 0 { 0 } else { none }, side: [plate] }
  dumbbell = Piece { item: heavy_dumbbell, stop: 1, user: if exercise == 1 { 0 } else { none } }
  Round { exercises: [exercise], pieces: [bar, dumbbell, dumbbell] }
}

fn good_plan() -> Plan {
  Plan {
    order: [0, 1, 2],
    starts: [0],
    rounds: [round_of(0), round_of(1), round_of(2)],
    finishers: [none],
  }
}

fn approve_with(before: Str, after: Str) -> Approved {
  approve(read_class(file.replace(before, after)), good_plan())
}

test "a good plan is approved as it is" {
  expect approve(read_class(file), good_plan()).plan == good_plan()
}

test "each plate on a side counts twice" {
  _ = approve_with("3 x 10", "2 x 10")
  expect approve_with("3 x 10", "1 x 10") fails :too_much_equipment
  expect approve_with("2 x 6", "1 x 6") fails :too_much_equipment
}

test "plates on an idle bar, and in a client's hands, aren't there to be used" {
  var plan = good_plan()
  plan.rounds[2].pieces.push(Piece { item: barbell, stop: 2, user: none, side: [plate] })
  expect approve(read_class(file), plan) fails :too_much_equipment

  plan = good_plan()
  plan.rounds[2].pieces.grow_by(2, Piece { item: plate, stop: 2, user: none })
  expect approve(read_class(file), plan) fails :too_much_equipment
}

test "only plates go on only bars" {
  var plan = good_plan()
  plan.rounds[2].pieces[0].side = [light_dumbbell]
  expect approve(read_class(file), plan) fails :misplaced_plate
  expect approve_with(", takes plates", "") fails :misplaced_plate
}

// Items 0 and 1 are then the 10 kg plates of each kind, and item 2 is the plain 5.
fn approve_loading(bar: Str, side: [Size]) -> Approved {
  text = file
    .replace("3 x 10", "4 x 10, 2 x 5\nbumper plates: 2 x 10")
    .replace("takes plates", "{bar}\nrod: 1 x 5, takes bumper plates")
    .replace("Squat: 40", "Squat: 100")
  var plan = good_plan()
  for edit round in plan.rounds {
    for edit piece in round.pieces {
      piece.item += if piece.item == barbell { 2 } else { 3 }
    }

    round.pieces[0].side = side
  }

  approve(read_class(text), plan)
}

const takes_both = "takes plates, takes bumper plates"

test "a plate of a kind that the bar doesn't take is caught" {
  expect approve_loading(takes_both, [0, 1, 2]) succeeds
  expect approve_loading(each("takes plates", "takes bumper plates"), [0, 1]) fails :misplaced_plate
}

test "a plate that's too heavy for the bar, or one too many, is caught" {
  expect approve_loading("{takes_both}, 3 a side, none over 10", [0, 1, 2]) succeeds
  limit = each("2 a side", "none over 9.999")
  expect approve_loading("{takes_both}, {limit}", [0, 1, 2]) fails :misplaced_plate
}

test "a sleeve can't be overfilled even in the middle of a change" {
  class =
    read_class(file.replace("3 x 10", "4 x 10").replace("takes plates", "takes plates, 2 a side"))
  var plan = good_plan()
  plan.rounds[0].steps_after = [:put_on(Plates { bar: 0, stop: 0, side: [plate] }), off_first]
  expect approve(class, plan) succeeds

  var short = copy class
  short.equipment.gear[1].sleeve.most_plates = 1
  expect approve(short, plan) fails :wrong_changes
}

test "plates that sit in the wrong order are caught" {
  expect approve_loading(takes_both, each([Size(2), 0], [Size(1), 0])) fails :misplaced_plate
}

test "an avoided movement or exercise is caught" {
  expect approve_with(
    "Curl: 6",
    "Curl: 6\navoid: {each("bending", "Plank")}",
  ) fails :excluded_movement
}

test "a load that's too heavy, or was never set, is caught" {
  expect approve_with("Squat: 40", "Squat: 39.999") fails :overload
  expect approve_with("Curl: 6", each("Curl: 5", "")) fails :overload
}

test "a weight in the hands of a client who rests is caught" {
  var plan = good_plan()
  plan.rounds[0].exercises = [none]
  expect approve(read_class(file), plan) fails :overload
}

test "a repeated muscle is caught, even from one lap to the next" {
  expect approve_with("works: arms", "works: arms, legs") fails :repeated_muscle
  var class = read_class(file.replace("works: core", "works: core, legs"))
  _ = approve(class, good_plan())
  class.laps = 2
  expect approve(class, good_plan()) fails :repeated_muscle
}

test "a skipped station, round or client is caught" {
  plan = good_plan()
  spoiled = each(
    Plan { ..plan, order: [0, 1, 1] },
    Plan { ..plan, starts: [] },
    Plan { ..plan, starts: [3] },
    Plan { ..plan, finishers: [] },
    Plan { ..plan, rounds: [round_of(0), round_of(1)] },
  )
  expect approve(read_class(file), spoiled) fails :skipped_station
}

test "equipment that's missing, elsewhere, odd or extra is caught, and so is a wrong exercise" {
  var plan = good_plan()
  match each(0..5) {
    0 => plan.rounds[1].pieces[1].user = none
    1 => plan.rounds[0].pieces[0].stop = 2
    2 => plan.rounds[1].pieces[1].item = light_dumbbell
    3 => plan.rounds[0].pieces[1].user = 0
    else => plan.rounds[0] = round_of(2)
  }

  expect approve(read_class(file), plan) fails :wrong_equipment
}

const off_first: Step = :take_off(Plates { bar: 0, stop: 0, side: [plate] })
const on_second: Step = :put_on(Plates { bar: 3, stop: 2, side: [plate] })
const fetch_plate: Step = :carry(Trip { like: 4, count: 1, from: none, to: 2 })

// After the first round, one pair of plates goes to a second bar, and the odd plate is fetched.
fn plan_with(steps: [Step]) -> Plan {
  var plan = good_plan()
  for at, edit round in plan.rounds {
    round.pieces.push(Piece { item: barbell, stop: 2, user: none })
    round.pieces.push(Piece { item: plate, stop: if at > 0 { 2 } else { none }, user: none })
    if at > 0 {
      round.pieces[3].side = replace(edit round.pieces[0].side, [])
    }
  }

  plan.rounds[0].steps_after = steps
  plan
}

test "a step that's missing, extra, too early or about the wrong thing is caught" {
  expect approve(read_class(file), plan_with([off_first, fetch_plate, on_second])) succeeds

  steps: List<Step> = match each(0..13) {
    0 => [fetch_plate, on_second]
    1 => [off_first, on_second]
    2 => [off_first, fetch_plate]
    3 => [on_second, off_first, fetch_plate]
    4 => [off_first, off_first, fetch_plate, on_second]
    5 => [off_first, fetch_plate, fetch_plate, on_second]
    6 => [:take_off(Plates { bar: 0, stop: 1, side: [plate] }), fetch_plate, on_second]
    7 => [off_first, fetch_plate, :put_on(Plates { bar: 0, stop: 0, side: [plate] })]
    8 => [off_first, :carry(Trip { like: 4, count: 1, from: none, to: 1 }), on_second]
    9 => [off_first, :carry(Trip { like: 4, count: 2, from: none, to: 2 }), on_second]
    10 => [off_first, fetch_plate, :put_on(Plates { bar: 3, stop: 0, side: [plate] })]
    11 => [off_first, :carry(Trip { like: 5, count: 1, from: none, to: 2 }), on_second]
    else => [
      fetch_plate,
      :carry(Trip { like: 0, count: 1, from: 0, to: 2 }),
      :carry(Trip { like: 3, count: 1, from: 2, to: 0 }),
    ]
  }

  expect approve(read_class(file), plan_with(steps)) fails :wrong_changes
}

test "another lap needs the steps back to the first round" {
  class = read_class(file.replace("[class]", "[class]\nlaps: 2"))
  var plan = plan_with([off_first, fetch_plate, on_second])
  expect approve(class, plan) fails :wrong_changes

  plan.rounds[2].steps_after = [
    :take_off(Plates { bar: 3, stop: 2, side: [plate] }),
    :carry(Trip { like: 4, count: 1, from: 2, to: none }),
    :put_on(Plates { bar: 0, stop: 0, side: [plate] }),
  ]
  expect approve(class, plan) succeeds
}

test "a plate that's taken from behind another, or put on in the wrong order, is caught" {
  class = read_class(file.replace("3 x 10", "2 x 10, 2 x 5").replace("Squat: 40", "Squat: 50"))
  (ten, five) = (Size(0), Size(1))
  var plan = good_plan()
  for edit round in plan.rounds {
    for edit piece in round.pieces { piece.item += 1 }
    round.pieces[0].side = [ten, five]
  }

  choices: List<(List<Size>, List<Size>, Bool)> = [
    ([five, ten], [ten, five], true),
    ([five], [five], true),
    ([ten], [ten], false),
    ([ten, five], [ten, five], false),
    ([five, ten], [five, ten], false),
  ]
  (off, on, is_possible) = choices[each(0..choices.size)]
  plan.rounds[0].steps_after = [
    :take_off(Plates { bar: 0, stop: 0, side: off }),
    :put_on(Plates { bar: 0, stop: 0, side: on }),
  ]
  if is_possible {
    expect approve(class, plan) succeeds
  } else {
    expect approve(class, plan) fails :wrong_changes
  }
}

test "a piece that the set-up wouldn't list is caught" {
  unlisted = each(
    Piece { item: light_dumbbell, stop: 3, user: none },
    Piece { item: barbell, stop: none, user: none, side: [plate] },
  )
  var plan = good_plan()
  for edit round in plan.rounds { round.pieces.push(unlisted) }
  expect approve(read_class(file.replace("3 x 10", "4 x 10")), plan) fails :wrong_changes
}

// Ann finishes with Hops, which is exercise 3.
fn approve_finisher(hops: Str, ann: Str = "", finisher: [Size] = [3], laps: Size = 1) -> Approved {
  class = read_class("{file}\n{ann}\n[exercise Hops]\n{hops}")
  approve(Class { ..class, finisher, laps }, Plan { ..good_plan(), finishers: [3] })
}

test "a finisher that's avoided, or repeats a muscle of the last round, is caught" {
  laps = each(Size(1), 2)
  expect approve_finisher("works: legs, arms", laps: laps) succeeds
  expect approve_finisher("works: legs", "avoid: Hops", laps: laps) fails :excluded_movement
  expect approve_finisher("works: legs, core", laps: laps) fails :repeated_muscle
}

test "a finisher that needs equipment, or isn't on the line, is caught" {
  expect approve_finisher("works: legs\nneeds: dumbbell") fails :wrong_equipment
  expect approve_finisher("works: legs", finisher: [2]) fails :wrong_equipment
}
