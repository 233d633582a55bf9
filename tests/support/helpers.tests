// Plans and steps that the tests of whole searches share.

import halving { Job, Plan, Scheduler }

pub const five_rungs: List<Int> = [1, 3, 9, 27, 81]

// In these plans the highest score is best, the top is a third and trials resume.
pub fn unpaced(budget: Int, take rungs: List<Int>, retries: Int = 0) -> Plan {
  Plan { budget, rungs, goal: :highest, retries }
}

pub fn paced(budget: Int, take rungs: List<Int>, retries: Int = 0) -> Plan {
  Plan { ..unpaced(budget, rungs, retries), paced: true }
}

// A test that calls this is run both ways.
pub fn paced_or_not(budget: Int, take rungs: List<Int>, retries: Int = 0) -> Plan {
  Plan { ..unpaced(budget, rungs, retries), paced: each(false, true) }
}

// The candidates are their own ids.
pub fn search(count: Size, take plan: Plan) -> Scheduler<Int> {
  Scheduler(List.filled_by(count, id => id), plan)
}

pub fn next_job<Candidate: Owned>(edit scheduler: Scheduler<Candidate>) -> Job {
  :run(job) = scheduler.next() else panic("the test expects a job")
  job
}

pub fn next_jobs(edit scheduler: Scheduler<Int>, count: Size) -> List<Job> {
  List.filled_by(count, _ => next_job(edit scheduler))
}

// Asks until no job is handed out, and returns the candidate and the rung of each that was.
pub fn ask(edit scheduler: Scheduler<Int>) -> List<(Int, Int)> {
  var given = List<(Int, Int)>()
  while scheduler.next() is :run(job) { given.push((job.candidate, job.rung)) }
  given
}

pub fn on_rung(rung: Int, ids: [Int]) -> List<(Int, Int)> { ids.map(id => (id, rung)) }

pub fn job_of(scheduler: Scheduler<Int>, id: Size) -> Job {
  scheduler.paths[id].running else panic("the test expects {id} to be running")
}

// Reports these candidates' jobs, each with its id as its score.
pub fn report_ids(edit scheduler: Scheduler<Int>, ids: [Int]) {
  for id in ids { scheduler.report(job_of(scheduler, id), F64(id)) }
}

// Takes a job for each score, and only then reports them.
pub fn run_batch(edit scheduler: Scheduler<Int>, scores: [F64]) {
  jobs = next_jobs(edit scheduler, scores.size)
  for at, job in jobs { scheduler.report(job, scores[at]) }
}

// Starts everyone that the plan allows, and then reports them all.
pub fn run_first_rung(edit scheduler: Scheduler<Int>) {
  ids = ask(edit scheduler).map(given => given.0)
  report_ids(edit scheduler, ids)
}

// Reports any running jobs, and then each job before it asks for the next. Returns the candidate
// and the rung of each job that it was given.
pub fn run_singly(edit scheduler: Scheduler<Int>) -> List<(Int, Int)> {
  running = scheduler.paths.filter_map(path => path.running)
  report_ids(edit scheduler, running.map(job => Int(job.candidate)))

  var given = List<(Int, Int)>()
  while scheduler.next() is :run(job) {
    expect scheduler.plan.paced or scheduler.held_back() == 0
    given.push((job.candidate, job.rung))
    report_ids(edit scheduler, [job.candidate])
  }

  given
}

pub fn scores_by_rung(scheduler: Scheduler<Int>) -> List<Int> {
  List.filled_by(scheduler.plan.rungs.size, rung => {
    Int(scheduler.paths.count(path => path.scores.size > rung))
  })
}
