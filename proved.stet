// Laws about the package's calls, each on a function that makes them. Users can't import this file.

import ./halving { Scheduler }

// Editing a candidate in place changes that one alone, and nothing about the search.
pub fn replace_candidate(edit scheduler: Scheduler<Int>, id: Size, value: Int) {
  require id < scheduler.paths.size
  claim scheduler.candidate(id) == value
  claim every other in 0..scheduler.paths.size {
    other == id or scheduler.candidate(other) == (old scheduler).candidate(other)
  }

  claim scheduler.plan == old scheduler.plan and identical(scheduler.paths, old scheduler.paths)

  scheduler.candidate(id) = value
}
