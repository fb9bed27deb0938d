import ./class_file { read_class }
import ./samples { sample }

test "any class gets a plan that passes the rules, however short the search" {
  seed = each(0..300)
  class = read_class(sample(seed, 1 + seed % 7, 1 + seed % 9, has_weights: true).file())
  plan = arrange(class, seed % 4 * 100).plan
  stops = class.stations.size
  for stop in 0..stops {
    expect plan.starts.count(start => start == stop) <= class.clients.size.ceil_div(stops)
  }
}

fn all_rests(plan: Plan) -> Int {
  plan.rounds.sum(round => round.exercises.count(it => it is none))
}

test "sharing out rests never adds one" {
  seed = each(0..400)
  class = read_class(sample(seed, 2 + seed % 6, 2 + seed % 7, has_weights: true).file())
  steps = seed % 4 * 200
  var choices = Choices(class)
  var draft = best_draft(class, choices, steps)
  hand_out_spares(class, edit choices, edit draft)
  unshared = all_rests(build_plan(class, choices, draft))
  expect all_rests(arrange(class, steps).plan) <= unshared

  _ = share_rests(class, choices, edit draft)
  expect all_rests(build_plan(class, choices, draft)) == unshared
}
