# Reviews

## 2027-01-07, of commit 8844317

**No bug found.**

### What was tried
All of it was done from an outside project that adds the package, apart from the demo.
- 10,000 random searches (2.4 million calls) against a new model, written in Python. Every job,
  error, ending, total, leader, standing and forecast agreed. They were paced and not, with 0 to 40
  candidates, ties, -0, infinities and NaN, crashes, repeated and late reports, budgets changed to
  just above and below the least, and efforts, fractions and retries up to the largest `Int`. Every
  job went through JSON.
- The README's three examples, whose comments match what they print, and 40 runs of the demo.
- Candidates that can't be copied, have no fields, hold a function, or are schedulers themselves.
  Garbled JSON is refused, and a caller can't write to the plan, the paths or the effort spent.
- Times, with sorted, reversed, tied and random scores. 10,000 candidates took 0.04 to 0.7 s, and
  100,000 took 27 s, or 42 s paced. 500 candidates on 200 rungs, all promoted, took 3 s, or 5 s
  paced.

### For the owner to decide
These follow the written rules, so they aren't bugs, but they could hurt a user. Unless a case says
otherwise, the highest score is best, each score is its candidate's id, and the rest is the default.

1. **One crash can cost a paced search its last rung.** With 300 candidates, rungs 1, 3, 9, 27, 81
   and a budget of 297, the forecast has one score on the last rung. Allow 3 retries, and crash just
   the first job, which costs 1. Its retry gives a score, but the search ends out of budget with 80,
   26, 8, 2 and 0 scores and 80 unspent. Crashing the first job of any other rung also leaves the
   last one empty. Should a plan be able to keep a margin for crashes?
2. **A paced search can pass over its best candidate for being slow.** Take 10 candidates, rungs 1,
   3, 9 and a budget of 1,000. Start all ten, and report 9 only when there's nothing else to do. It
   has the best score on rung 0 and is never promoted: the search ends out of candidates with 22
   spent, and 8 leads. Without pacing, 9 leads. Should spare budget buy a place for it?
3. **So can one that's given more late.** With 100 candidates and rungs 1, 3, 9, 27, 81, run a
   budget of 297 to its end, and then raise it to 400. It ends with 340 spent and 80 leading, while
   99 is paused with the best score on rung 2. With 400 from the start, 99 leads for the same 340.
4. **A paced search may be unable to give any budget back.** With 300 candidates, those rungs and a
   budget of 400, finish rung 0. Only 118 is spent and nothing is running, but a cut to 200 is
   refused, since the least is 400. This is the open question in NOTES.md.

An earlier ticket settled these, and each still behaves as NOTES.md or README.md says:
- Without pacing, a budget of 100 on rungs 1, 3, 9 starts only 16 of 100 sorted candidates, and
  promotes nobody if every job is taken at once. Two candidates never leave rung 0.
- With that budget and 100 retries, a first candidate that always crashes uses all of it.
- A candidate that has failed can be the leader.
- Another scheduler's job is accepted if it matches, so its score goes to the wrong candidate.
- A report of an overrun is refused, so the search waits until the caller reports a smaller figure.
- After `used: 4` on a job from 0 to 10, the next one starts from 10.

## 2027-01-07, a second review, of commit f480f3c

**No bug found.**

### What was tried
This looked where the review above didn't. All of it was done from outside projects that add the
package, apart from the demo and the package's own release.
- Every order of calls for 320 plans with 3 candidates (28 million states), paced and not, with
  crashes, reports that use nothing, and one change of budget. None overspent, promoted twice or
  from outside the top, or waited for nothing. An ended search could be restarted by a larger budget
  exactly when it said that it was out of budget.
- 5,000 random searches, with efforts and fractions near the largest `Int`, gave the same output
  natively, in JavaScript and in Wasm. Flipping the goal and negating the scores changed no job and
  no standing.
- 200 paced searches shared by four threads, which repeated every report and kept raising the
  budget. All ended as forecast. The demo ran 1,000 times, 16 at once, and never hung or failed.
- `stet release` of the package, and of a caller with its own candidate type and `must only panic
  explicitly`. Both pass, and so does that caller's `stet prove deps`.
- Plans read from JSON, good and bad, and trials and leaders with infinite scores sent through it.
- Times with 4 MB candidates, a million retries, 1,000 rungs, and standings, or a new budget, after
  every report. The slowest took 1.5 s. A forecast for 100,000 rungs took 0.05 s.

### For the owner to decide
These follow the written rules too, and have the same defaults as the four above.

5. **Newcomers can take the effort that a retry needs, even if the crash cost nothing.** Take a
   paced search of 300 candidates, rungs 1, 3, 9, 27, 81, a budget of 400 and 3 retries. Crash the
   one job on the last rung with `used: 0`, as when a worker fails to start. Its retry costs 54, and
   54 is available, but lower rungs go first. The search ends out of budget with 134, 44, 14, 4 and
   0 scores and 378 spent, and the retry never comes. With a budget of 297, a free crash of the
   first job on any rung above 0 also leaves the last rung empty, while with only 81 candidates none
   does. Unlike in 1, the budget is enough. Should a retry that fits go before newcomers?
6. **A crash can hold a place that nobody may use.** Take a paced search of 9 candidates, rungs 1,
   3, 9, a budget of 1,000 and 5 retries. Start all nine, report 0 to 2, and take 2's promotion.
   Report the other six, and then crash 2. It's now out of the top, so it gets no retry, and 6,
   which is in the top, gets no place. The search ends out of candidates with 9, 2 and 0 scores and
   15 spent, where the forecast is 9, 3 and 1. Should that place be passed on?
7. **With no retries, one crash can cost the last rung however ample the budget, paced or not.**
   Take 81 candidates that each score 80 minus their id, rungs 1, 3, 9, 27, 81 and a budget of
   100,000. Crash the first job, and the search ends out of candidates with 80, 26, 8, 2 and 0
   scores and 217 spent. The first job of any other rung also leaves the last one empty. README.md
   only warns of this for a tight budget. Should a rung's best always be allowed up at the end?
8. **A search can't be saved, so a restart loses the scores that were paid for.** A caller can't
   write a `Scheduler` or its standings as JSON, or a `Scheduler` as bytes. It can save the trials,
   but a new scheduler refuses them as not running, and they don't keep the order of the calls. With
   100 candidates, rungs 1, 3, 9 and a budget of 100, eight jobs at a time, reported oldest first,
   give 20, 16 and 8 scores. Starting again, one job at a time, and answering from those trials,
   gives 16, 12 and 10, and needs 12 more effort than the 100 already paid. Replaying a log of every
   call does restore it, but README.md doesn't suggest that. Nobody has asked for saving, though
   "another night on the machines" may well span a restart. Is it wanted?

## 2027-01-07, the owner's answers

All eight questions are settled. In a paced search, retries now go first (5), and a candidate that
has a place keeps its retries out of the top (6). The rest stay as they were, and README.md gives
the limits behind 1, 7 and 8.
