// What a search knows about one rung, and how starting, scoring and crashing each change it.

import ./path { Job }
import ./plan { Goal }
import ./ranking { Entry, Ranking, Score }

pub type Rung {
  // The scores that have been reported here.
  pub readonly ranking: Ranking,

  // How many candidates have been given a job here. Pacing counts each promotion as a place taken.
  pub readonly entered: Int = 0,

  // How many of those have a score here, or a job that may still give one.
  pub readonly live: Int = 0,

  // How many of the others are waiting for a retry, so that `next` only looks where there is one.
  pub readonly retries_waiting: Int = 0,
}

pub fn Rung.new(goal: Goal) -> Rung { Rung { ranking: Ranking(goal) } }

// A first try enters the rung. A retry's candidate had already entered it, and stops waiting.
pub fn Rung.start(edit self, job: Job) {
  @live += 1
  if job.retry == 0 { @entered += 1 } else { @retries_waiting -= 1 }
}

// The candidate stays live, so no count changes.
pub fn Rung.score(edit self, job: Job, score: Score) {
  proved require every entry in @ranking.entries { entry.candidate != job.candidate }

  @ranking.add(Entry { candidate: job.candidate, score })
}

// The candidate has still entered the rung. It waits for a retry, if the plan's retries leave one.
pub fn Rung.crash(edit self, job: Job, retries: Int) {
  @live -= 1
  if job.retry < retries { @retries_waiting += 1 }
}

// The claims about pacing take each count as a list, with a number for each rung.

pub spec fn entered_counts(rungs: [Rung]) -> [Int] { rungs.map(rung => rung.entered) }

pub spec fn live_counts(rungs: [Rung]) -> [Int] { rungs.map(rung => rung.live) }
