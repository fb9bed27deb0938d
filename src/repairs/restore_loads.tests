import ../class_file { read_class }
import ../testing/planning { planned }

test "nobody gets the 23 kg kettlebell while a 24 lies in the pile" {
  var file = "[class]\nlaps: 2\nmuscles: legs, arms\n[equipment]\nplates: 4 x 10, 4 x 5, 4 x 2.5\n"
  file.add("barbell: 2 x 20, takes plates\nkettlebell: 20 x 23, 20 x 24\n")
  for at in 0..2 {
    file.add("[station Lift {at}]\nworks: legs\nneeds: barbell\n")
    file.add("[station Curl {at}]\nworks: arms\nneeds: kettlebell\n")
  }

  for client in 0..5 {
    file.add("[client C{client}]\n")
    for at in 0..2 {
      file.add("Lift {at}: {30 + (client + at) % 5 * 5}\nCurl {at}: 24\n")
    }
  }

  equipment = read_class(file).equipment
  expect planned(file).plan.rounds[0].pieces.count(piece => piece.weight(equipment) == 23) == 0
}
