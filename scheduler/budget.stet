// Where the budget stands, and changing it.

part of halving

// `below_committed` holds the effort spent, reserved and held back, which is the least budget that
// would have been accepted.
pub type BudgetError = negative_budget | below_committed(Int)

pub BudgetError is Shown {
  fn text(self) -> Text {
    match self {
      :negative_budget => "the budget can't be negative"
      :below_committed(least) =>
        "the budget can't be less than the {least} that's already spent, reserved or held back"
    }
  }
}

// The effort that's neither spent nor reserved. It includes any that's held back.
pub fn Scheduler.available(self) -> Int {
  claim result >= 0 and result + @spent + @reserved == @plan.budget

  @plan.budget - @spent - @reserved
}

// The cost of the promotions still to be handed out, if all jobs give a score from now on and
// nobody else starts or is retried. It's 0 without pacing.
pub fn Scheduler.held_back(self) -> Int {
  claim never panics
  claim result
    == if @plan.paced { pacing.owed(@plan, @entered(), @live(), @plan.rungs.size) } else { 0 }
  claim result >= 0 and @spent + @reserved + result <= @plan.budget

  if not @plan.paced { return 0 }
  proof counts_are_sound(@plan, @entered(), @live(), @paths)
  pacing.cost_to_fill(@plan, @rungs, @available())
    else panic("the budget always covers the effort that's held back")
}

// Sets a new total budget for the whole search, which has to cover the effort that's already spent,
// reserved and held back. A change that's refused changes nothing.
pub fn Scheduler.set_budget(edit self, budget: Int) fails BudgetError {
  spec least = old @spent + old @reserved + (old self).held_back()

  claim never panics
  claim succeeds == (budget >= least)
  claim (fails :negative_budget) == (budget < 0)
  claim if fails BudgetError(:below_committed(effort)) { effort == least }
  claim if fails { identical(self, old self) }
  claim if succeeds { @plan.budget == budget }

  // Nothing is lost.
  claim identical(@paths, old @paths) and identical(@rungs, old @rungs)
  claim @spent == old @spent and @reserved == old @reserved
  claim @held_back() == (old self).held_back()

  // Only a cut while a retry is waiting can spoil the forecast.
  spec has_retry_waiting = any path in old @paths { awaits_retry(path, old @plan.retries) }
  claim if (old self).is_on_course() and (budget >= old @plan.budget or not has_retry_waiting) {
    @is_on_course()
  }

  if budget < 0 { fail :negative_budget }
  committed = @spent + @reserved + @held_back()
  if budget < committed { fail :below_committed(committed) }

  proof pacing.budget_changes_no_cost(@plan, budget, @entered(), @live(), @plan.rungs.size)
  proof if @is_on_course() and not has_retry_waiting { starters_are_paid_for(self) }
  @plan.budget = budget
}
