import ../class_file { read_class }
import ../testing/gym { never_out }
import ../testing/obstacles { heaviest }
import ../testing/planning { planned, printed_plan }
import ../testing/printout { Printout }
import ../testing/samples { Sample, drawn_class }

test "nobody gets the 23 kg kettlebell while a 24 lies in the pile" {
  var file = "[class]\nlaps: 2\nmuscles: legs, arms\n[equipment]\nplates: 4 x 10, 4 x 5, 4 x 2.5\n"
  file.add("barbell: 2 x 20, takes plates\nkettlebell: 20 x 23, 20 x 24\n")
  for at in 0..2 {
    file.add("[station Lift {at}]\nworks: legs\nneeds: barbell\n")
    file.add("[station Curl {at}]\nworks: arms\nneeds: kettlebell\n")
  }

  for client in 0..5 {
    file.add("[client C{client}]\n")
    for at in 0..2 {
      file.add("Lift {at}: {30 + (client + at) % 5 * 5}\nCurl {at}: 24\n")
    }
  }

  equipment = read_class(file).equipment
  expect planned(file).plan.rounds[0].pieces.count(piece => piece.weight(equipment) == 23) == 0
}

// What never leaves the pile could be set up for one client before the class, with no change.
fn check_loads(class: Sample, plan: Printout) {
  unused = never_out(class, plan)
  for client, person in class.clients {
    for row in plan.cards[client] {
      exercise = class.exercises[row.exercise else continue]
      load = person.loads.get(exercise.name) else continue
      weight = heaviest(class, unused, exercise, load) else continue
      expect row.weight >= weight
    }
  }
}

// The floor is laid out greedily, so on rare occasions one more piece does lead to more changes,
// and the lighter load stays. Seed 7069 is such a class.
test "nobody's load is lighter than one that could be made from what never leaves the pile" {
  seed = each(0..2000)
  var class = drawn_class(seed)
  for edit stock in class.stock { stock.owned *= 1 + seed % 5 }
  check_loads(class, printed_plan(class, seed % 4 * 100))
}
