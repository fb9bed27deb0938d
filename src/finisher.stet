// The one last round, which everyone does together after the final lap. It's chosen once the laps
// are settled, so that it can't change them.
import ./class { Class, Client }

// `last` is what the client did in the round just before, or none if they rested. Returns none for
// a rest.
pub fn finisher_for(class: Class, client: Client, last: Size?) -> Size? {
  class.finisher.first_where(exercise => {
    wanted = class.exercises[exercise]
    client.objection(wanted) is none
      and not (last is some(before) and wanted.shared_muscle(class.exercises[before]) is not none)
  })
}
