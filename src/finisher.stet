// The one last round, which everyone does together after the final lap. It's chosen once the laps
// are settled, so that it can't change them.
import ./class { Class, Client }

// Says that the client avoids nothing about the exercise, and has just worked none of its muscles.
spec fn can_be_given(class: Class, client: Client, last: Size?, exercise: Size) -> Bool {
  wanted = class.exercises.get(exercise) else return false
  just_done = if last is some(at) { class.exercises.get(at) } else { none }
  not client.avoids.has(wanted.name)
    and (every movement in wanted.movements { not client.avoids.has(movement) })
    and not (just_done is some(done) and any muscle in wanted.muscles { done.muscles.has(muscle) })
}

// Says that `given` is the first on the line that the client can be given, or a rest if there's
// none.
pub spec fn is_best_finish(class: Class, client: Client, last: Size?, given: Size?) -> Bool {
  given == class.finisher.first_where(exercise => can_be_given(class, client, last, exercise))
}

// `last` is what the client did in the round just before, or none if they rested. Returns none for
// a rest.
pub fn finisher_for(class: Class, client: Client, last: Size?) -> Size? {
  claim is_best_finish(class, client, last, result)

  // Whatever the line says, nobody ends with something that they avoid, or on a tired muscle.
  claim if result is some(at) and class.exercises.get(at) is some(given) {
    every name in client.avoids { name != given.name and not given.movements.has(name) }
  }

  claim if result is some(at) and last is some(before) {
    every muscle in class.exercises[before].muscles { not class.exercises[at].muscles.has(muscle) }
  }

  class.finisher.first_where(exercise => {
    wanted = class.exercises[exercise]
    client.objection(wanted) is none
      and not (last is some(before) and wanted.shared_muscle(class.exercises[before]) is not none)
  })
}
