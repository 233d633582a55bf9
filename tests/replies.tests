// A job may be sent to a worker and rebuilt from its reply, which can hold anything.

import halving { Job, Scheduler }
import json { Json }
import ./support/helpers { next_job, search, unpaced }

// A reply is the job's five numbers, in order. Returns whether it was accepted.
fn Scheduler.report_reply(edit self, reply: [Int; 5]) -> Bool {
  [candidate, rung, from, to, retry] = reply
  job = Job.of(candidate, rung, from, to, retry) else return false
  @report(job, 0.5) catch :not_running { return false }
  true
}

test "a garbled reply is turned away, and the search goes on" {
  var scheduler = search(1, unpaced(9, [2, 6]))
  expect scheduler.next() is :run(_)
  before = copy scheduler

  garbled = each(
    [0, 0, 0, 0, 0],
    [0, 0, 2, 0, 0],
    [0, 0, -1, 2, 0],
    [0, 0, Int.min_value(), Int.max_value(), 0],
    [-1, 0, 0, 2, 0],
    [0, Int.max_value(), 0, 2, 0],
    [0, 0, 0, 2, -1],
  )

  expect not scheduler.report_reply(garbled)
  expect scheduler == before
  expect scheduler.report_reply([0, 0, 0, 2, 0])
}

data Reply is Json { job: Job }

test "a job survives JSON, where a garbled one fails to decode" {
  var scheduler = search(1, unpaced(9, [2, 6]))
  job = next_job(edit scheduler)
  sent = json.encode(Reply { job })
  garbled = each(sent.replace(`"to":2`, `"to":0`), sent.replace(`"rung":0`, `"rung":-1`))

  expect json.decode<Reply>(garbled) fails json.Error { .. }
  scheduler.report(json.decode<Reply>(sent).job, 0.5)
}
