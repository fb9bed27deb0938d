import ./class_file { read_class }
import ./testing/gym { run_class }
import ./testing/planning { printed_plan, rests_by_client }
import ./testing/samples { drawn_class, sample }

test "any class gets a plan that passes the rules, however short the search" {
  seed = each(0..300)
  class = read_class(sample(seed, 1 + seed % 7, 1 + seed % 9, has_weights: true).file())
  plan = arrange(class, seed % 4 * 100).plan
  stops = class.stations.size
  for stop in 0..stops {
    expect plan.starts.count(start => start == stop) <= class.clients.size.ceil_div(stops)
  }
}

test "sharing out rests never adds one" {
  seed = each(0..400)
  class = read_class(sample(seed, 2 + seed % 6, 2 + seed % 7, has_weights: true).file())
  steps = seed % 4 * 200
  var choices = Choices(class)
  var draft = best_draft(class, choices, steps)
  hand_out_spares(class, edit choices, edit draft)
  unshared = rests_by_client(build_plan(class, choices, draft)).sum()
  expect rests_by_client(arrange(class, steps).plan).sum() <= unshared

  _ = share_rests(class, choices, edit draft)
  expect rests_by_client(build_plan(class, choices, draft)).sum() == unshared
}

test "following the printed plan keeps every rule" {
  seed = each(0..400)
  class = drawn_class(seed)
  run_class(class, printed_plan(class, seed % 4 * 400))
}
