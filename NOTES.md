# Notes

## Open questions about the spec
None.

## Rules that must always hold
1. Effort spent, reserved and held back never together exceeds the total budget, so a new budget
   below that sum is refused. Each job is charged once.
2. A candidate is promoted only while it ranks in its rung's top fraction, at most once per rung,
   and never skips a rung.
3. Scores from different rungs are never compared. The leader has the best score on the highest
   rung that has any.
4. Nobody waits for a rung to be complete: if a job is due and the budget covers it, a job is handed
   out. In a paced search a promotion also needs a free place, and for a newcomer or a retry the
   budget also has to cover the effort that would be held back with it running.
5. A report that's repeated, late or invalid is refused. A report or a change of budget that's
   refused changes nothing, and never panics. Nor do any numbers in a worker's reply make `Job.of`
   panic.
6. Changing the budget loses nothing: every score, path and running job, and the rest of the plan,
   is as it was. A search whose budget is changed before its first job runs exactly as one that was
   made with the new budget.
7. A paced search never promotes more candidates from a rung than the top fraction of that rung's
   scores, and never ends with a place unfilled.
8. A paced search never hands out a newcomer or a promotion while a retry is allowed.
9. With no crashes and whole costs, a paced search ends exactly as forecast for the budget that it
   has at the end, whatever the scores and the order of the calls. Crashes that use nothing and have
   a retry left don't spoil that, unless the budget is lowered while a retry is waiting.

## Other rules
- Of two equal scores, the candidate that was supplied first ranks higher. Infinities are scores.
- The top fraction rounds down, so even without pacing a small field can end below the last rung
  with budget to spare.
- A promotion is never taken back, even from a candidate that was only early and lucky, and no job
  is cut short to fit the budget.
- A candidate that crashes keeps its scores and its ranks on the rungs below, so its promotion isn't
  passed on.
- A retry on rung 0 comes before anyone new, so one candidate with many retries can use the whole
  budget.
- The effort used is only a charge. After `used: 4` on a job from 0 to 10, the next starts from 10.
- A report with several faults is refused for the first of these: a NaN, a job that isn't running,
  a bad effort.
- A sum of efforts that's too large for an `Int` doesn't fit any budget.
