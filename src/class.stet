// A class as the trainer describes it. Exercises, stations and clients are named by their positions
// in its lists.
import ./equipment { Equipment, Weight }

pub data Need { gear: Size, count: Size }

// At most one of its needs has a weight, and a client's load is for each piece of that gear.
pub data Exercise { name: Text, muscles: List<Text>, movements: List<Text>, needs: List<Need> }

// The alternatives are in the order that the trainer prefers them.
pub data Station { exercise: Size, alternatives: List<Size> }

// `avoids` has the names of movements and of exercises, spelled as they were declared. `loads` is
// keyed by exercise.
pub data Client { name: Text, avoids: List<Text>, loads: Map<Size, Weight> }

pub data Class {
  title: Text,
  unit: Text,
  laps: Size,
  leeway: Size,  // the percentage by which a load may be lightened just to save changing plates
  equipment: Equipment,
  exercises: List<Exercise>,
  stations: List<Station>,
  finisher: List<Size>,  // the exercises that the class may end with, best first, if it has one
  clients: List<Client>,
}

// Returns the need that a client's load is for, or none for a bodyweight exercise.
pub fn Exercise.weighted_need(self, equipment: Equipment) -> Need? {
  @needs.first_where(need => equipment.gear[need.gear].role != :device)
}

// Returns what the client avoids that rules the exercise out, if anything does.
pub fn Client.objection(self, exercise: Exercise) -> Text? {
  @avoids.first_where(name => name == exercise.name or exercise.movements.has(name))
}

pub fn Exercise.shared_muscle(self, other: Exercise) -> Text? {
  @muscles.first_where(muscle => other.muscles.has(muscle))
}

// Returns the round before this one. Before the first, that's the end of the lap before, if any.
pub fn Class.round_before(self, round: Size) -> Size? {
  if round > 0 { round - 1 } else if @laps > 1 { @stations.size - 1 } else { none }
}

pub fn Class.round_after(self, round: Size) -> Size? {
  if round + 1 < @stations.size { round + 1 } else if @laps > 1 { 0 } else { none }
}
