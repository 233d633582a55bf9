// Random plans, scores, candidates and jobs.

import halving { Fraction, Goal, Job, Plan }
import random

// Rungs may be close together, so a promotion sometimes costs less than a new candidate.
pub fn random_plan(edit rng: random.Rng) -> Plan {
  var rungs: List<Int> = [1 + rng.below(3)]
  for at in 0..rng.below(4) { rungs.push(rungs[at] + 1 + rng.below(5)) }

  denominator = 1 + rng.below(5)
  Plan {
    budget: rng.below(150),
    rungs,
    goal: Goal.all[rng.below(2)],
    top: Fraction { numerator: 1 + rng.below(denominator), denominator },
    resumes: rng.chance(0.5),
    retries: rng.below(3),
  }
}

// A small plan in a unit so large that a few jobs' costs add up to more than an Int holds. The
// budget and the fraction may be off by one, so that a job or a place only just fits or doesn't.
pub fn huge_plan(edit rng: random.Rng) -> Plan {
  small = random_plan(edit rng)
  unit = Int.max_value() / max(small.budget, small.rungs[small.rungs.size - 1])
  factor = Int.max_value() / small.top.denominator
  budget = small.budget * unit
  var rungs = small.rungs.map(effort => effort * unit)
  if rng.chance(0.2) { rungs[rungs.size - 1] = Int.max_value() }
  if rng.chance(0.2) { rungs[0] = 1 }

  Plan {
    ..small,
    budget: pick(edit rng, [budget, max(budget - 1, 0), Int.max_value()]),
    rungs,
    top: Fraction {
      numerator: small.top.numerator * factor - rng.below(2),
      denominator: small.top.denominator * factor,
    },
    retries: pick(edit rng, [small.retries, Int.max_value()]),
  }
}

// There are few scores to choose from, so ties are common.
pub const plain_scores: List<F64> = [-4.0, -3.0, -2.0, -1.0, 0.0, 1.0, 2.0, 3.0, 4.0]

// The ends of the scale, both zeros, and scores that only differ in their last bit.
pub fn odd_scores() -> List<F64> {
  sizes = [0.0, F64.from_bits(1), 1.0, 1.0 + F64.epsilon(), F64.max_value(), F64.infinity()]
  sizes.flat_map(size => [size, -size])
}

pub fn random_candidate(edit rng: random.Rng) -> Int { rng.below(1_000_000) }

// Changes one field of a job. That can happen to give another job that's running.
pub fn garbled(job: Job, edit rng: random.Rng) -> Job {
  match rng.below(5) {
    0 => Job { ..job, candidate: pick(edit rng, [0, job.candidate + 1, 20, 1 << 56]) }
    1 => Job { ..job, rung: pick(edit rng, [0, job.rung + 1, 1 << 56]) }
    2 => Job { ..job, from: pick(edit rng, [0, job.to - 1]) }
    3 => Job { ..job, to: pick(edit rng, [job.from + 1, Int.max_value()]) }
    else => Job { ..job, retry: pick(edit rng, [0, job.retry + 1]) }
  }
}

pub fn pick<T: Copy>(edit rng: random.Rng, choices: [T]) -> T { choices[rng.below(choices.size)] }
