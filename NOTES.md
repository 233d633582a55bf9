# Notes

## Open questions about the spec
None.

## Rules that must always hold
1. Effort spent, reserved and held back never together exceeds the total budget, and each job is
   charged once. So a new budget below that sum is refused, and a paced search never ends with a
   place unfilled.
2. A candidate is promoted only while it ranks in its rung's top fraction.
3. A candidate is promoted at most once per rung, and never skips a rung.
4. Scores from different rungs are never compared. The leader has the best score on the highest
   rung that has any.
5. Nobody waits for a rung to be complete: if a job is due and the budget covers it, a job is handed
   out. In a paced search a promotion also needs a free place, and for a newcomer or a retry the
   budget also has to cover the effort that would be held back with it running.
6. A report that's repeated, late or invalid is refused, and changes nothing. No numbers in a
   worker's reply make `Job.of` panic.
7. A paced search never promotes more candidates from a rung than the top fraction of that rung's
   scores.
8. With no crashes and whole costs, a paced search ends exactly as forecast for the budget that it
   has at the end, whatever the scores and the order of the calls. Crashes that use nothing and have
   a retry left don't spoil that, unless the budget is lowered while a retry is waiting.
9. Changing the budget loses nothing: every score, path and running job, and the rest of the plan,
   is as it was. A change that's refused changes nothing, and never panics.
10. A search whose budget is changed before its first job runs exactly as one that was made with the
    new budget.
11. A paced search never hands out a newcomer or a promotion while a retry is allowed.

## Other rules
- Of two equal scores, the candidate that was supplied first ranks higher. Infinities are scores.
- The top fraction rounds down, so a small field can end below the last rung with budget to spare.
- Within a rung the best-ranked goes first, and on rung 0 the lowest id. A retry on rung 0 comes
  before anyone new, so one candidate with many retries can use the whole budget.
- A promotion is never taken back, and no job is cut short to fit.
- A crash doesn't count toward its rung's size. The candidate keeps its scores and its ranks on the
  rungs below, so its promotion isn't passed on, and it can be the leader even once it has failed.
- A retry isn't a second promotion. It starts from the same effort as the job that crashed, and is
  paid for again.
- A report of more effort than the job's cost is refused, and the job stays open.
- The effort used is only a charge. After `used: 4` on a job from 0 to 10, the next starts from 10.
- A job is known by its fields alone, so another scheduler's is accepted if it matches a running
  one.
- The standings put higher rungs first, and then better scores. Those with no score come last, by
  id.
- A report with several faults is refused for the first of these: a NaN, a job that isn't running,
  a bad effort.

Without pacing, which is the default:
- Jobs on higher rungs go first. If the budget can't cover one, a cheaper job on a lower rung is
  given instead. No effort is held back.
- A retry above rung 0 keeps its candidate's turn among the promotions, and waits while the
  candidate is out of the top of the rung below.
- A candidate that was early and lucky keeps its promotion, so more than the top fraction of a rung
  may have been promoted by the end.

With pacing:
- A rung above 0 has as many places as the top fraction of the scores so far on the rung below. A
  promotion takes one for good, even if it crashes. Its retries need no new place, and no rank in
  the top.
- A place is never given up or passed on, and spare budget buys none for a slow or late candidate.
- The effort held back is the cost of the promotions still to be handed out, supposing that every
  running job gives a score, that every place, present or still to open, is filled and gives a
  score, and that nobody else starts or is retried. It still counts as available.
- A newcomer or a retry is handed out only if, with it running, effort spent, reserved and held back
  would fit the budget. A sum too large for an `Int` doesn't fit. Effort that's freed by a crash, or
  by a report that used less, can pay for one later.
- Retries go first, then newcomers, and then promotions. Among retries, and among promotions, lower
  rungs go first. A job that isn't allowed is passed over, and holds nothing up.
- With no job allowed or running, the search is out of budget if a newcomer or a retry lacks only
  the effort, and otherwise out of candidates.

Changing the budget:
- The number is the new total, and takes effect at once. Nothing else in a plan can be changed.
- The least that's accepted is the effort spent, reserved and held back, and the error for less
  gives that sum. So a cut into the effort held back is refused, but one that leaves nothing for a
  waiting retry is accepted. A negative budget is always refused as negative.
- A search that has ended out of budget carries on if the new budget allows a job. One that has
  ended out of candidates stays ended.

The forecast:
- It's of a paced search, whether or not its plan asks for pacing. A bad plan gets the usual error.
- It answers at once for any number of candidates from 0 to the largest `Int`. A negative number is
  the caller's mistake, and panics, as an unknown id does.
