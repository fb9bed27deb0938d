// Plans a class: searches for a draft, repairs it, builds the plan from it and has that checked.
//
// The search is a heuristic, so five repairs see to what it can't promise. They run in this order:
// 1. `take_back_compromises` ends needless rests, alternatives and light loads. It's first because
//    those matter more than a load within the leeway, which could use up the same weights.
// 2. `restore_loads` makes a load heavier wherever that adds no change.
// 3. `share_rests` has a client rest in place of one who rests more. Nobody should give way for
//    something that's spare, so this waits until 1 and 2 have nothing left to do.
// 4. `pool_weights` has a client give up weights for another's light load. Rests matter more, so
//    this waits for 3 as well.
// 5. `top_up_bars` puts plates from the pile on bars that are never changed. It's last, since which
//    bars those are isn't known until the final draft is laid out.
import ./class { Class }
import ./finisher { finisher_for, is_best_finish }
import ./floor { lay_out }
import ./plan { Approved, BrokenRule, Plan, Round, approve, is_owned }
import ./repairs/pool_weights { pool_weights }
import ./repairs/restore_loads { restore_loads }
import ./repairs/share_rests { share_rests }
import ./repairs/take_back_compromises { take_back_compromises }
import ./repairs/top_up_bars { top_up_bars }
import ./rotation { Choices, Draft, deal }
import ./search { best_draft, best_fair_draft }
import ./steps { steps_between }

// Repairs 1 and 2, which take nothing from anyone.
fn hand_out_spares(class: Class, edit choices: Choices, edit draft: Draft) {
  // A client who gets a heavier load frees a lighter one, which somebody else may be missing.
  loop {
    take_back_compromises(class, edit choices, edit draft)
    if not restore_loads(class, edit choices, edit draft) { break }
  }
}

// Repeats repairs 1 to 4 until none has anything to do. Returns true if a client had to give way to
// another, which they do whatever it adds to the changes.
fn repair(class: Class, edit choices: Choices, edit draft: Draft) -> Bool {
  var has_given_way = false
  hand_out_spares(class, edit choices, edit draft)
  while share_rests(class, choices, edit draft) or pool_weights(class, edit choices, edit draft) {
    has_given_way = true
    hand_out_spares(class, edit choices, edit draft)
  }

  has_given_way
}

spec fn finishes_well(class: Class, plan: Plan) -> Bool {
  last = plan.rounds.last() else return false
  every at, client in class.clients {
    at < plan.finishers.size
      and at < last.exercises.size
      and is_best_finish(class, client, last.exercises[at], plan.finishers[at])
  }
}

// Lays the draft out, makes repair 5, and adds the changes and the finishers.
fn build_plan(class: Class, choices: Choices, draft: Draft) -> Plan {
  claim finishes_well(class, result)
  claim result.rounds.size == draft.order.size
  claim every round in result.rounds { is_owned(class.equipment, round.pieces) }

  rotation = deal(class, choices, draft)
  floor = lay_out(class, rotation)
  var rounds = List.filled_by(draft.order.size, round => Round {
    exercises: rotation.turns[round].map(turn => turn.task.exercise),
    pieces: floor.pieces(round),
  })

  top_up_bars(class, edit rounds)
  for at in 0..rounds.size {
    next = class.round_after(at) else break
    rounds[at].steps_after = steps_between(class.equipment, rounds[at].pieces, rounds[next].pieces)
  }

  last = rounds[rounds.size - 1].exercises
  finishers =
    List.filled_by(class.clients.size, at => finisher_for(class, class.clients[at], last[at]))
  Plan { order: draft.order, starts: draft.starts, rounds, finishers }
}

// Only a bug can lead here, and it's proved that the stock rule never does.
fn broken(rule: BrokenRule) -> never {
  proved require rule != :too_much_equipment

  panic("a plan broke a rule: {rule.name}")
}

// `steps` is how long to search, which `search.steps_for` suits to the class.
pub fn arrange(class: Class, steps: Int) -> Approved {
  claim finishes_well(class, result.plan)

  var choices = Choices(class)
  var draft = best_draft(class, choices, steps)

  // Clients only give way after the search, so that it can't cost a rest. Another draft may then be
  // as fair with less compromise or fewer changes, so the search goes on for a little longer.
  if repair(class, edit choices, edit draft) {
    draft = best_fair_draft(class, choices, draft, steps)
    _ = repair(class, edit choices, edit draft)
  }

  plan = build_plan(class, choices, draft)
  approve(class, plan) catch rule { broken(rule) }
}
