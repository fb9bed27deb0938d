// Random classes with little equipment, for tests. A sample keeps what it wrote in its class file,
// so that a test can judge a plan without trusting the program's own reading of it.
import random

pub data SampleExercise {
  name: Text,
  muscles: List<Text>,
  movement: Text,
  needs: List<(Int, Text)>,
}

pub data SampleClient { name: Text, avoids: Text, loads: Map<Text, F64> }
pub data Stock { gear: Text, weight: F64, owned: Int }

// The first `stations` exercises are the stations, and the rest are alternatives at all of them.
pub data Sample {
  laps: Int,
  stations: Int,
  stock: List<Stock>,
  exercises: List<SampleExercise>,
  clients: List<SampleClient>,
}

const muscles: List<Text> = ["legs", "back", "chest", "core", "arms"]
const movements: List<Text> = ["jumping", "overhead", "twisting"]

const unweighted_needs: List<List<(Int, Text)>> = [[], [(1, "mat")], [(1, "bench")], [(2, "mat")]]

const weighted_needs: List<List<(Int, Text)>> = [
  [(1, "barbell")],
  [(1, "barbell"), (1, "bench")],
  [(2, "handle")],
  [(1, "kettlebell")],
  [(2, "kettlebell")],
  [(1, "plate"), (1, "mat")],
]

const sizes: List<(Text, F64, Int)> = [
  ("plate", 10.0, 5),
  ("plate", 5.0, 6),
  ("plate", 1.25, 9),
  ("barbell", 20.0, 2),
  ("barbell", 7.5, 1),
  ("handle", 2.0, 4),
  ("kettlebell", 8.0, 3),
  ("kettlebell", 16.0, 2),
  ("mat", 0.0, 3),
  ("bench", 0.0, 1),
]

fn one_of<T: Copy>(edit rng: random.Rng, items: [T]) -> T { items[rng.below(items.size)] }

fn is_device(gear: Str) -> Bool { gear is "mat" | "bench" }

pub fn sample(seed: Int, stations: Int, clients: Int, has_weights: Bool) -> Sample {
  var rng = random.new(u64(seed))
  needs = if has_weights {
    unweighted_needs + weighted_needs + weighted_needs
  } else {
    unweighted_needs
  }

  exercises = List.filled_by(stations + rng.below(3), at => SampleExercise {
    name: "E{at}",
    muscles: rng.sample(muscles, 1 + rng.below(3) / 2),
    movement: one_of(edit rng, movements),
    needs: one_of(edit rng, needs),
  })

  people = List.filled_by(clients, at => {
    var loads = Map<Text, F64>()
    for exercise in exercises {
      if exercise.needs.any(((_, gear)) => not is_device(gear)) and rng.below(10) > 0 {
        loads[exercise.name] = F64(rng.between(2, 24)) * 2.5
      }
    }

    SampleClient { name: "C{at}", avoids: one_of(edit rng, movements + ["E0", "", "", ""]), loads }
  })

  Sample {
    laps: if stations > 1 { rng.between(1, 2) } else { 1 },
    stations,
    stock: sizes.map(((gear, weight, most)) => Stock {
      gear,
      weight,
      owned: rng.between(most / 3, most),
    }),
    exercises,
    clients: people,
  }
}

pub fn Sample.file(self) -> Text {
  var file = "[class]\nlaps: {@laps}\nmuscles: {muscles.join(",")}\n"
  file.add("movements: {movements.join(",")}\n[equipment]\n")
  for gear, items in @stock.group_by(stock => stock.gear) {
    counts = items.map(item => if is_device(gear) {
      "{item.owned}"
    } else {
      "{item.owned} x {item.weight}"
    })

    file.add(
      "{gear}: {counts.join(",")}{if gear is "barbell" | "handle" { ", takes plates" } else { "" }}\n"
    )
  }

  spares = @exercises[@stations..].map(exercise => exercise.name).join(",")
  for at, exercise in @exercises {
    file.add(
      if at < @stations {
        "[station {exercise.name}]\nalternatives: {spares}\n"
      } else {
        "[exercise {exercise.name}]\n"
      }
    )
    file.add("works: {exercise.muscles.join(",")}\nmovements: {exercise.movement}\n")
    file.add("needs: {exercise.needs.map(((count, gear)) => "{count} x {gear}").join(",")}\n")
  }

  for client in @clients {
    file.add("[client {client.name}]\navoid: {client.avoids}\n")
    for name, load in client.loads { file.add("{name}: {load}\n") }
  }

  file
}
