// Looks for the draft with the fewest compromises, and then the fewest changes, by simulated
// annealing. Its random numbers are seeded, so the same class always gets the same plan.
import random
import ./class { Class }
import ./floor { lay_out }
import ./moves { nudge }
import ./plan { Approved, Plan, Round, approve }
import ./rotation { Choices, Draft, Rotation, deal, take_back_needless_compromises }

// These are in the units of `Floor.effort`, where moving a pair of plates is 20.
const effort_per_percent_short = 2
const effort_per_compromise = 10
const first_temperature = 80.0
const last_temperature = 3.0

const restarts = 8
const steps_per_turn = 4000

// Keeps the search to a few seconds however large the class is. A unit is about one piece of
// equipment being placed once.
const max_work = 100_000_000

// The lower is better, and any compromise outweighs any effort.
data Score { compromise: Int, effort: Int }

Score is Ordered

// Annealing has to trade the two, to get from one good draft to another.
fn Score.energy(self) -> Int { @compromise * effort_per_compromise + @effort }

// The part of the score that's known without laying out the floor, which takes far longer.
fn score_of_tasks(rotation: Rotation) -> Score {
  shortfall = rotation.turns.sum(turns => turns.sum(turn => turn.task.shortfall))
  Score { compromise: rotation.compromise, effort: shortfall * effort_per_percent_short }
}

fn score_of(class: Class, rotation: Rotation) -> Score {
  score = score_of_tasks(rotation)
  Score { ..score, effort: score.effort + lay_out(class, rotation).effort(class) }
}

data Candidate { draft: Draft, score: Score }

fn Candidate.new(class: Class, choices: Choices, draft: Draft) -> Candidate {
  Candidate { draft, score: score_of(class, deal(class, choices, draft)) }
}

fn anneal(class: Class, choices: Choices, steps: Int, edit rng: random.Rng) -> Candidate {
  var current = Candidate(class, choices, Draft(class))
  var best = current
  for step in 0..steps {
    var draft = current.draft
    nudge(edit draft, choices, edit rng)
    if rng.below(4) == 0 { nudge(edit draft, choices, edit rng) }
    if draft == current.draft { continue }

    cooled = (last_temperature / first_temperature).pow(F64(step) / F64(steps))
    limit = F64(current.score.energy()) - first_temperature * cooled * (1.0 - rng.float()).ln()
    rotation = deal(class, choices, draft)
    if F64(score_of_tasks(rotation).energy()) > limit { continue }
    score = score_of(class, rotation)
    if F64(score.energy()) > limit { continue }

    current = Candidate { draft, score }
    if score < best.score { best = current }
  }

  best
}

fn finish(class: Class, choices: Choices, draft: Draft) -> Plan {
  rotation = deal(class, choices, draft)
  floor = lay_out(class, rotation)
  rounds = List.filled_by(draft.order.size, round => Round {
    exercises: rotation.turns[round].map(turn => turn.task.exercise),
    pieces: floor.pieces(round),
  })

  Plan { order: draft.order, starts: draft.starts, rounds }
}

fn best_draft(class: Class, choices: Choices, steps: Int) -> Candidate {
  var rng = random.new(1)
  var best = anneal(class, choices, steps / restarts, edit rng)
  for _ in 1..restarts {
    other = anneal(class, choices, steps / restarts, edit rng)
    if other.score < best.score { best = other }
  }

  best
}

pub fn steps_for(class: Class) -> Int {
  most_pieces = class.exercises.map(exercise => exercise.needs.sum(need => need.count)).max()
    else panic("a class has a station")
  pieces = class.clients.size * max(most_pieces, 1)

  // Each piece is chosen from among the others, which comes to dominate in a large class.
  work_per_step = class.stations.size * pieces * (1 + pieces / 50)
  min(class.stations.size * class.clients.size * steps_per_turn, max_work / work_per_step)
}

pub fn arrange(class: Class, steps: Int) -> Approved {
  var choices = Choices(class)
  var draft = best_draft(class, choices, steps).draft
  take_back_needless_compromises(class, edit choices, edit draft)
  plan = finish(class, choices, draft)
  approve(class, plan) catch rule { panic("a plan broke a rule: {rule.name}") }
}
