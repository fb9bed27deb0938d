// Works out from the printed cards which notes a plan should have.
import ./obstacles { heaviest, is_short_by_more_than, left_for, obstacle }
import ./printout { CardRow, Printout }
import ./samples { Sample }

// Works out the notes on one turn, and expects that no compromise in it could have been avoided.
fn notes_on(class: Sample, cards: [List<CardRow>], client: Int, round: Int) -> List<Text> {
  row = cards[client][round]
  var notes = List<Text>()
  if row.exercise != row.station {
    why = obstacle(class, cards, client, round, row.station) else "for no reason"
    what = if row.exercise is some(at) { "E{at}" } else { "REST" }
    notes.push("{what} in place of E{row.station} ({why})")
  }

  given = row.exercise else {
    for at in class.offered_at(row.station) {
      expect obstacle(class, cards, client, round, at) is not none
    }

    return notes
  }

  exercise = class.exercises[given]
  load = class.clients[client].loads.get(exercise.name) else return notes
  if is_short_by_more_than(class.leeway, row.weight, load) {
    expect heaviest(class, left_for(class, cards, client, round), exercise, load) == row.weight
    why = if heaviest(class, class.stock, exercise, load) == row.weight {
      "no weight is nearer"
    } else {
      "heavier weights are in use"
    }

    notes.push("{exercise.name} is light, at {row.weight} {class.unit} ({why})")
  }

  // A load that's much too light is the last resort before a rest.
  if is_short_by_more_than(max(class.leeway, 30), row.weight, load) {
    for at in class.offered_at(row.station) {
      expect obstacle(class, cards, client, round, at) is not none
    }
  }

  notes
}

pub fn check_notes(class: Sample, plan: Printout) {
  cards = plan.cards
  var expected = List<Text>()
  for client, person in class.clients {
    for round in 0..class.stations {
      for note in notes_on(class, cards, client, round) {
        expected.push("  {person.name}, round {round + 1}: {note}")
      }
    }
  }

  printed = plan.notes
  expect printed.filter(note => not expected.has(note))
    == expected.filter(note => not printed.has(note))
  expect printed == expected
}
