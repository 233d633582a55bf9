# Reviews

## 2027-01-07, of commit 8844317

**No bug found.**

### What was tried
All of it was done from an outside project that adds the package, apart from the demo.
- 10,000 random searches (2.4 million calls) against a new model, written in Python. Every job,
  error, ending, total, leader, standing and forecast agreed. They were paced and not, with 0 to 40
  candidates, ties, -0, infinities and NaN, crashes, repeated and late reports, budgets changed to
  just above and below the least, and efforts, fractions and retries up to the largest `Int`. Every
  job went through JSON.
- The README's three examples, whose comments match what they print, and 40 runs of the demo.
- Candidates that can't be copied, have no fields, hold a function, or are schedulers themselves.
  Garbled JSON is refused, and a caller can't write to the plan, the paths or the effort spent.
- Times, with sorted, reversed, tied and random scores. 10,000 candidates took 0.04 to 0.7 s, and
  100,000 took 27 s, or 42 s paced. 500 candidates on 200 rungs, all promoted, took 3 s, or 5 s
  paced.

### For the owner to decide
These follow the written rules, so they aren't bugs, but they could hurt a user. Unless a case says
otherwise, the highest score is best, each score is its candidate's id, and the rest is the default.

1. **One crash can cost a paced search its last rung.** With 300 candidates, rungs 1, 3, 9, 27, 81
   and a budget of 297, the forecast has one score on the last rung. Allow 3 retries, and crash just
   the first job, which costs 1. Its retry gives a score, but the search ends out of budget with 80,
   26, 8, 2 and 0 scores and 80 unspent. Crashing the first job of any other rung also leaves the
   last one empty. Should a plan be able to keep a margin for crashes?
2. **A paced search can pass over its best candidate for being slow.** Take 10 candidates, rungs 1,
   3, 9 and a budget of 1,000. Start all ten, and report 9 only when there's nothing else to do. It
   has the best score on rung 0 and is never promoted: the search ends out of candidates with 22
   spent, and 8 leads. Without pacing, 9 leads. Should spare budget buy a place for it?
3. **So can one that's given more late.** With 100 candidates and rungs 1, 3, 9, 27, 81, run a
   budget of 297 to its end, and then raise it to 400. It ends with 340 spent and 80 leading, while
   99 is paused with the best score on rung 2. With 400 from the start, 99 leads for the same 340.
4. **A paced search may be unable to give any budget back.** With 300 candidates, those rungs and a
   budget of 400, finish rung 0. Only 118 is spent and nothing is running, but a cut to 200 is
   refused, since the least is 400. This is the open question in NOTES.md.

An earlier ticket settled these, and each still behaves as NOTES.md or README.md says:
- Without pacing, a budget of 100 on rungs 1, 3, 9 starts only 16 of 100 sorted candidates, and
  promotes nobody if every job is taken at once. Two candidates never leave rung 0.
- With that budget and 100 retries, a first candidate that always crashes uses all of it.
- A candidate that has failed can be the leader.
- Another scheduler's job is accepted if it matches, so its score goes to the wrong candidate.
- A report of an overrun is refused, so the search waits until the caller reports a smaller figure.
- After `used: 4` on a job from 0 to 10, the next one starts from 10.
