// Looks for the draft with the fewest rests, then the fewest other compromises, and then the fewest
// changes, by simulated annealing. Its random numbers are seeded, so the same class always gets the
// same plan.
import random
import ./allotment { Allotments }
import ./class { Class, Station }
import ./floor { lay_out }
import ./moves { forget_compromises, nudge, rearrange, shake }
import ./repairs/share_rests { share_rests }
import ./rotation { Choices, Draft, Rotation, deal, is_affordable }

// These are in the units of `Floor.effort`, where moving a pair of plates is 20.
const effort_per_percent_short = 2
const effort_per_compromise = 10

// Temperatures, at the start and the end of a run.
data Cooling { first: F64, last: F64 }

const effort_cooling = Cooling { first: 80.0, last: 3.0 }
const rest_cooling = Cooling { first: 0.26, last: 0.12 }        // in rests
const compromise_cooling = Cooling { first: 20.0, last: 10.0 }  // as in `Task.compromise`

// Draws how much worse a draft may be at this step, and still be accepted.
fn Cooling.allowance(self, step: Int, steps: Int, edit rng: random.Rng) -> F64 {
  -@first * (@last / @first).pow(F64(step) / F64(steps)) * (1.0 - rng.float()).ln()
}

const restarts = 8
const steps_per_turn = 4000

// For each step of the main search, `search_orders` may do this much work. A unit is about one
// dispute over an item.
const allotting_work_per_step = 8
const work_per_draft = 6

// For this many steps of the main search, it may lay out one draft that ties on compromise.
const steps_per_tie = 32

// And for this many, it takes one more step if clients have had to give way to others.
const steps_per_fair_step = 32

// Keeps most searches to a few seconds, though the long menus of barbells with many kinds of plates
// can make that a minute. A unit is about one piece of equipment being placed once.
const max_work = 100_000_000

// The lower is better. A rest outweighs any other compromises, and a compromise any effort.
data Score { rests: Int, compromise: Int, effort: Int }

Score is Ordered

// Annealing has to trade the two, to get from one good draft to another.
fn Score.energy(self) -> Int { @compromise * effort_per_compromise + @effort }

// Leaves out the rests that every plan has, where a menu offers nothing else.
fn crowded_out_turns(rotation: Rotation) -> Int {
  rotation.turns.sum(turns => turns.count(turn => turn.is_crowded_out()))
}

// The part of the score that's known without laying out the floor, which takes far longer.
fn score_of_tasks(rotation: Rotation) -> Score {
  shortfall = rotation.turns.sum(turns => turns.sum(turn => turn.task.shortfall))
  Score {
    rests: crowded_out_turns(rotation),
    compromise: rotation.compromise,
    effort: shortfall * effort_per_percent_short,
  }
}

// Completes the score of the rotation's tasks with the effort of its changes.
fn Score.with_changes(self, class: Class, rotation: Rotation) -> Score {
  proved require is_affordable(class.equipment, rotation)

  Score { ..self, effort: @effort + lay_out(class, rotation).effort(class) }
}

data Candidate { draft: Draft, score: Score }

fn Candidate.new(class: Class, choices: Choices, take draft: Draft) -> Candidate {
  rotation = deal(class, choices, draft)
  Candidate { draft, score: score_of_tasks(rotation).with_changes(class, rotation) }
}

data Start { draft: Draft, rests: Int, steps_taken: Int }

// `anneal` is far too cool to take on a rest for a while, though a better order often lies just
// beyond one. So this goes first, and counts nothing else.
fn find_start(class: Class, choices: Choices, steps: Int, edit rng: random.Rng) -> Start {
  var current = Draft(class)
  var dealt = deal(class, choices, current)
  var rests = crowded_out_turns(dealt)
  var best = Start { draft: current, rests, steps_taken: steps }
  for step in 0..steps {
    if rests == 0 { return Start { ..best, steps_taken: step } }
    var draft = current
    shake(edit draft, choices, dealt, edit rng)
    if draft == current { continue }

    rotation = deal(class, choices, draft)
    added = crowded_out_turns(rotation) - rests
    if F64(added) > rest_cooling.allowance(step, steps, edit rng) { continue }

    current = draft
    dealt = rotation
    rests += added
    if rests < best.rests { best = Start { ..best, draft: current, rests } }
  }

  best
}

// One run of annealing. Its caller stands between `propose` and `judge`, and may amend or drop each
// proposal.
data Annealing { current: Candidate, best: Candidate, step: Int, steps: Int }

// The run moves to the draft unless its energy is above `limit`.
data Proposal { draft: Draft, limit: F64 }

fn Annealing.new(start: Candidate, steps: Int) -> Annealing {
  Annealing { current: start, best: start, step: 0, steps }
}

// Returns none when the steps are used up.
fn Annealing.propose(edit self, choices: Choices, edit rng: random.Rng) -> Proposal? {
  for step in @step..@steps {
    @step = step + 1
    var draft = @current.draft
    nudge(edit draft, choices, edit rng)
    if rng.below(4) == 0 { nudge(edit draft, choices, edit rng) }
    if draft == @current.draft { continue }

    limit = F64(@current.score.energy()) + effort_cooling.allowance(step, @steps, edit rng)
    return Proposal { draft, limit }
  }

  none
}

// `rotation` is what the proposal's draft deals.
fn Annealing.judge(edit self, class: Class, take proposal: Proposal, rotation: Rotation) {
  proved require is_affordable(class.equipment, rotation)

  partial = score_of_tasks(rotation)
  if F64(partial.energy()) > proposal.limit { return }
  score = partial.with_changes(class, rotation)
  if F64(score.energy()) > proposal.limit { return }

  @current = Candidate { draft: proposal.draft, score }
  if score < @best.score { @best = @current }
}

fn anneal(
  class: Class,
  choices: Choices,
  start: Draft,
  steps: Int,
  edit rng: random.Rng,
) -> Candidate {
  var run = Annealing(Candidate(class, choices, start), steps)
  while run.propose(choices, edit rng) is some(proposal) {
    rotation = deal(class, choices, proposal.draft)
    run.judge(class, proposal, rotation)
  }

  run.best
}

// Anneals among the drafts that have no more compromise than `start`.
fn reduce_effort(
  class: Class,
  choices: Choices,
  start: Candidate,
  steps: Int,
  edit rng: random.Rng,
) -> Candidate {
  var run = Annealing(start, steps)
  while run.propose(choices, edit rng) is some(proposal) {
    rotation = deal(class, choices, proposal.draft)
    if rotation.compromise <= start.score.compromise { run.judge(class, proposal, rotation) }
  }

  run.best
}

// `anneal` trades compromise for effort, and tries a new order with the wishes that suited the old
// one, so it can miss the few orders and starts in which the equipment goes around. This allots
// each round afresh, and wanders by compromise alone. Orders that tie on that can differ widely in
// the plates that they move, so if `start` moves any, it compares those too. Returns the best that
// it meets, or none if they all have more compromise than `start`.
fn search_orders(
  class: Class,
  choices: Choices,
  start: Candidate,
  steps: Int,
  edit rng: random.Rng,
) -> Candidate? {
  budget = steps * allotting_work_per_step
  changes_plates = lay_out(class, deal(class, choices, start.draft)).changes_plates()
  var ties_left = if changes_plates { steps / steps_per_tie } else { 0 }
  unavoidable = choices.menus.sum(menus => menus.sum(menu => menu[0].compromise))
  var allotments = Allotments(), drafts = 0
  var current = start.draft, compromise = start.score.compromise
  var best: Candidate? = none, to_beat = (start.score.rests, start.score.compromise)
  loop {
    work = allotments.work + drafts * work_per_draft
    if work >= budget or (to_beat.1 == unavoidable and ties_left == 0) { return best }
    drafts += 1
    var draft = current
    rearrange(edit draft, edit rng)

    limit = F64(compromise) + compromise_cooling.allowance(work, budget, edit rng)
    max_excess = limit - F64(unavoidable)
    if not allotments.grant(class.equipment, choices, edit draft, max_excess) { continue }

    rotation = deal(class, choices, draft)
    if F64(rotation.compromise) > limit { continue }

    is_new = draft != current
    current = draft
    compromise = rotation.compromise
    found = (crowded_out_turns(rotation), compromise)
    if found < to_beat {
      to_beat = found
      best = Candidate(class, choices, current)
    } else if found == to_beat and is_new and ties_left > 0 {
      ties_left -= 1
      score = score_of_tasks(rotation).with_changes(class, rotation)
      if best is some(other) and other.score <= score { continue }
      best = Candidate { draft: current, score }
    }
  }
}

pub fn best_draft(class: Class, choices: Choices, steps: Int) -> Draft {
  var rng = random.new(1)
  var starts =
    List.filled_by(restarts, _ => find_start(class, choices, steps * 2 / 3 / restarts, edit rng))
  left = steps - starts.sum(start => start.steps_taken)
  fewest = starts.map(start => start.rests).min()
  starts.retain(start => start.rests == fewest)

  var best = anneal(class, choices, starts[0].draft, left / restarts, edit rng)
  for run in 1..restarts {
    other = anneal(class, choices, starts[run % starts.size].draft, left / restarts, edit rng)
    if other.score < best.score { best = other }
  }

  rival = search_orders(class, choices, best, steps, edit rng) else return best.draft
  other = reduce_effort(class, choices, rival, steps / 4, edit rng)
  if other.score < best.score { other.draft } else { best.draft }
}

// Goes on briefly from a repaired draft, after a main search of `steps`. It shares out each draft's
// rests before judging it.
pub fn best_fair_draft(class: Class, choices: Choices, take start: Draft, steps: Int) -> Draft {
  var rng = random.new(2)
  var run = Annealing(Candidate(class, choices, start), steps / steps_per_fair_step)
  loop {
    var proposal = run.propose(choices, edit rng) else return run.best.draft
    edit draft = proposal.draft
    current = run.current.draft
    is_rearranged = draft.order != current.order or draft.starts != current.starts
    if is_rearranged { forget_compromises(edit draft, choices) }
    _ = share_rests(class, choices, edit draft)

    rotation = deal(class, choices, draft)
    run.judge(class, proposal, rotation)
  }
}

// The most pieces that one client may be given at the station. A turn with fewer than two still
// takes about as much work as a pair of dumbbells.
fn pieces_at(class: Class, station: Station) -> Int {
  var most = 2
  for exercise in [station.exercise] + station.alternatives {
    most = max(most, class.exercises[exercise].needs.sum(need => need.count))
  }

  most
}

pub fn steps_for(class: Class) -> Int {
  by_station = class.stations.map(station => pieces_at(class, station))
  most = by_station.max() else panic("a class has a station")
  in_a_lap = class.clients.size * by_station.sum()
  in_a_round = max(in_a_lap / class.stations.size, most)

  // Each piece is chosen from among the others, which comes to dominate in a large class.
  work_per_step = in_a_lap * (1 + in_a_round / 50)
  min(class.stations.size * class.clients.size * steps_per_turn, max_work / work_per_step)
}
