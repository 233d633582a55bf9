// Plays random searches against the slow model.

import halving { Plan }
import random
import ./support/driver { play }
import ./support/generators { huge_plan, odd_scores, plain_scores, random_plan }
import ./support/slow_model { Model }

test "a search agrees with the model at every step, to its end" (seed: u64) {
  var rng = random.new(seed)
  plan = random_plan(edit rng)
  _ = play(edit rng, plan, plain_scores)
}

test "so does a search with huge efforts, and infinite or barely different scores" (seed: u64) {
  var rng = random.new(seed)
  plan = huge_plan(edit rng)
  _ = play(edit rng, plan, odd_scores())
}

// A search that was over at once would agree with the model too.
test "the huge searches reach the cases that they're meant for" {
  var searches = List<Model>()
  for seed in 0..100 {
    var rng = random.new(u64(seed))
    plan = huge_plan(edit rng)
    searches.push(play(edit rng, plan, odd_scores()))
  }

  expect searches.any(model => model.spent() == model.plan.budget > Int.max_value() / 2)
  expect searches.any(model => model.log.any(row => row.job.rung == 3))
  expect searches.any(model => model.log.any(row => row.job.rung > 0 and row.job.retry > 0))
  expect searches.any(model => model.all_scores().first()?.score == F64.infinity())
}

// Plays a random plan with pacing, which has to end with every place filled.
fn play_paced(seed: u64, is_huge: Bool) -> Model {
  var rng = random.new(seed)
  plan = if is_huge { huge_plan(edit rng) } else { random_plan(edit rng) }
  model =
    play(edit rng, Plan { ..plan, paced: true }, if is_huge { odd_scores() } else { plain_scores })
  for rung in 1..plan.rungs.size { expect not model.has_free_place(rung) }
  model
}

test "a paced search agrees with the model at every step, and fills every place" (seed: u64) {
  _ = play_paced(seed, each(false, true))
}

test "so does a search whose budget keeps changing, paced or not" (seed: u64) {
  var rng = random.new(seed)
  plan = if each(false, true) { huge_plan(edit rng) } else { random_plan(edit rng) }
  _ = play(edit rng, Plan { ..plan, paced: each(false, true) }, plain_scores, is_changing: true)
}

test "the changing searches reach the cases that they're meant for" {
  plan = Plan { budget: 10, rungs: [1, 3, 9], goal: :highest, retries: 1, paced: each(false, true) }
  searches = List.filled_by(100, seed => {
    var rng = random.new(u64(seed))
    play(edit rng, plan, plain_scores, is_changing: true)
  })

  expect searches.any(model => model.spent() == model.plan.budget and 0 < model.spent() < 10)
  expect searches.any(model => model.spent() > 10 and model.log.any(row => row.job.rung == 2))
}

// Whether a candidate in the top of the rung below was never promoted to this one.
fn has_left_out(model: Model, rung: Size) -> Bool {
  model.qualified(rung).any(id => not model.has_had(id, rung))
}

test "the paced searches reach the cases that they're meant for" {
  is_huge = each(false, true)

  // Only about one huge search in a hundred spends its budget to the last unit.
  searches = List.filled_by(800, seed => play_paced(u64(seed), is_huge))

  expect searches.any(model => model.spent() == model.plan.budget > 0)
  expect searches.any(model => model.log.any(row => row.job.rung == 3))
  expect searches.any(model => model.log.any(row => row.job.rung > 0 and row.job.retry > 0))
  expect searches.any(model => model.plan.rungs.size > 1 and has_left_out(model, 1))
}
