import ./class_file { read_class }

const tuesday: Str = embed "../examples/tuesday.txt"

const ann = 0
const ben = 1
const cleo = 2
const dev = 3
const back_squat = 0
const swing = 1
const bench_press = 2
const shoulder_press = 3

fn full_menu(class: Class, client: Size, station: Size) -> Menu {
  menu_for(class, class.clients[client], class.stations[station], class.equipment.whole_stock())
}

// Names each exercise and weight on a menu once, best first.
fn offers(file: Str, client: Size, station: Size) -> List<Text> {
  class = read_class(file)
  var names = full_menu(class, client, station).map(task => {
    name = if task.exercise is some(exercise) { class.exercises[exercise].name } else { "Rest" }
    "{name} {task.weight.text().without_trailing_zeros()}"
  })

  names.dedup()
  names
}

test "the set load comes first, an alternative before a much lighter load, and a rest last" {
  expect offers(tuesday, dev, swing) == [
    "Kettlebell swing 16",
    "Kettlebell swing 12",
    "Goblet squat 16",
    "Glute bridge 0",
    "Goblet squat 12",
    "Kettlebell swing 8",
    "Goblet squat 8",
    "Rest 0",
  ]
}

test "a load that the plates can't make is rounded down" {
  expect offers(tuesday, dev, back_squat)[0] == "Back squat 40"
}

test "an avoided exercise isn't offered, even with a load" {
  file = tuesday.replace("avoid: overhead", "avoid: overhead\nShoulder press: 10")
  expect offers(file, ann, shoulder_press) == ["Lateral raise 4", "Rest 0"]
  expect offers(tuesday, cleo, back_squat) == ["Glute bridge 0", "Rest 0"]
}

test "an exercise isn't offered with no load, a load below the bar's weight, or no equipment" {
  (right, wrong) =
    each(("Bench press: 45", ""), ("Bench press: 45", "Bench press: 14"), ("bench: 1", "bench: 0"))
  expect offers(tuesday.replace(right, wrong), ben, bench_press) == ["Push-up 0", "Rest 0"]
}

test "a task uses both sides of both bars" {
  expect uses_of([Kit { item: 2, count: 2, side: [0, 3] }])
    == [Use { item: 2, count: 2 }, Use { item: 1, count: 12 }]
}

test "only a load within the leeway is no compromise" {
  class = read_class(tuesday)
  for task in tasks_for(class, class.clients[ben], back_squat, class.equipment.whole_stock()) {
    expect (task.compromise == 0) == (task.weight >= 54)
  }
}

test "a load that's 30% short comes before every alternative, and one that's shorter comes after" {
  names = List.filled_by(each(1, 3, 600), at => "Other {at}")
  var file = "[class]\nmuscles: legs\n[equipment]\nkettlebell: 1 x 70, 1 x 69.9\n"
  file.add("[station Swing]\nworks: legs\nneeds: kettlebell\n[client Ann]\nSwing: 100\n")
  for name in names { file.add("[exercise {name}]\nworks: legs\n") }
  expect offers(file, ann, 0)
    == ["Swing 70"] + names.map(name => "{name} 0") + ["Swing 69.9", "Rest 0"]

  class = read_class(file)
  costs = full_menu(class, ann, 0).map(task => task.compromise)
  expect every at in 1..costs.size { costs[at - 1] < costs[at] }
}

test "a plate that's both held and on a bar is one use" {
  expect uses_of([Kit { item: 2, count: 1, side: [1] }, Kit { item: 0, count: 1 }])
    == [Use { item: 2, count: 1 }, Use { item: 0, count: 3 }]
}
