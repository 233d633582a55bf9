# Notes

## Open questions about the spec
- **Is a retry a second promotion?** It's taken not to be: it repeats a job that gave no score. To
  stay on the safe side, retries are off unless the plan asks for them, and a retry is only given
  while the candidate still ranks in the top fraction of the rung below.
- **How is the top fraction rounded?** Down, so nobody outside it is ever promoted. With a third,
  a rung of two scores promotes nobody, and a small field can end below the last rung with budget
  to spare.
- **What if a trial uses more effort than it was given?** Recording that could break the budget, so
  the report is refused, and the job stays open. The caller has to stop a trial at its allowance.
- **Should effort be held back for the higher rungs?** None is. With a budget of 100 and rungs of 1,
  3 and 9, starting 100 candidates at once promotes nobody. One at a time, 100 that each beat the
  last use it up when only 16 have started. A share of the budget for each rung would prevent both,
  but would sometimes keep a worker idle.
- **Does a trial that used less than its cost still reach its rung?** It's taken to: `used` only
  lowers the charge. After `used: 4` on a job from 0 to 10, the next job starts from 10. If `used`
  should mean progress, that job would start from 4, and cost 6 more.
- **Can a candidate that has failed be the leader?** Yes, by the score that it earned before it
  crashed. The alternative is to name the best one that hasn't failed.
- **Should a retry come before someone new?** It does, so with generous retries, one candidate that
  always crashes can use the whole budget before another starts. Retries could go last instead.
- **Should a job from another scheduler be refused?** A job is known only by its fields, so one that
  matches a running job is accepted, and its score goes to the wrong candidate. Refusing it would
  need an id for each search, from the caller.

## Rules that must always hold
1. Effort spent plus effort reserved never exceeds the total budget, and each job is charged once.
2. A candidate is promoted only while it ranks in its rung's top fraction.
3. A candidate is promoted at most once per rung, and never skips a rung.
4. Scores from different rungs are never compared. The leader has the best score on the highest
   rung that has any.
5. A slow trial holds nobody up: if a job is due and the budget covers it, a job is handed out.
6. A report that's repeated, late or invalid is refused, and changes nothing. No numbers in a
   worker's reply make `Job.of` panic.

## Other rules
- Of two equal scores, the candidate that was supplied first ranks higher. Infinities are scores.
- Jobs on higher rungs go first. Within a rung the best-ranked goes first, and on rung 0 the lowest
  id, so a retry there comes before anyone new.
- If the budget can't cover a promotion, a cheaper job on a lower rung is given instead. No job is
  cut short to fit, and no effort is held back for the higher rungs.
- A promotion is never taken back. A candidate that was early and lucky keeps it, so more than the
  top fraction of a rung may have been promoted by the end.
- A crash doesn't count toward its rung's size. The candidate keeps its scores and its places on the
  rungs below, so its place isn't passed on, and it can still be the leader.
- A retry starts from the same effort as the job that crashed, and is paid for again.
- The standings put higher rungs first, and then better scores. Those with no score come last, by id.
- A report with several faults is refused for the first of these: a NaN, a job that isn't running,
  a bad effort.
