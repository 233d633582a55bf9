// The settings of a search, and what makes them valid.

// Which end of the scale is better.
pub type Goal = highest | lowest

pub data Fraction { numerator: Int, denominator: Int }

pub fn Fraction.new(numerator: Int, denominator: Int) -> Fraction {
  claim result.numerator == numerator and result.denominator == denominator

  Fraction { numerator, denominator }
}

// This fraction of a count, rounded down. Claims call it `portion`.
internal fn Fraction.share_of(self, count: Int) -> Int {
  require 0 < @numerator <= @denominator, count >= 0
  claim result == @portion(count)

  Int(i128(count) * @numerator / @denominator)
}

// The definition behind `share_of`, for claims to use: this fraction of any count, rounded down.
internal spec fn Fraction.portion(self, count: Int) -> Int {
  opaque

  claim if @is_valid() and count >= 0 { 0 <= result <= count }

  if @is_valid() { count * @numerator / @denominator } else { 0 }
}

// Effort is a whole number, in any unit that suits the trials, such as epochs, samples or seconds.
pub data Plan {
  // The most effort that all the trials together may use.
  budget: Int,

  // The effort that a candidate has had by the end of each rung, such as [1, 3, 9, 27].
  rungs: List<Int>,
  goal: Goal,

  // The share of a rung's scores that earn a promotion.
  top: Fraction = Fraction(1, 3),

  // Whether a promoted candidate carries on from where it was paused, and so only pays for the
  // extra effort. If not, every trial starts from nothing and pays for its whole rung.
  resumes: Bool = true,

  // How many more tries a candidate gets on each rung, if its trial crashes.
  retries: Int = 0,

  // Whether each rung has a limited number of places, and effort is held back to fill them.
  paced: Bool = false,
}

pub type PlanError =
  | negative_budget
  | no_rungs
  | rung_too_small(Int)
  | bad_fraction
  | negative_retries

pub PlanError is Shown {
  fn text(self) -> Text {
    match self {
      :negative_budget => "the budget can't be negative"
      :no_rungs => "a plan needs at least one rung"
      :rung_too_small(0) => "rung 0 must allow some effort"
      :rung_too_small(rung) => "rung {rung} must allow more effort than the one below it"
      :bad_fraction => "the top fraction must be more than 0, and at most 1"
      :negative_retries => "the number of retries can't be negative"
    }
  }
}

internal spec fn Fraction.is_valid(self) -> Bool { 0 < @numerator <= @denominator }

internal spec fn Plan.is_valid(self) -> Bool {
  @budget >= 0
    and @rungs.size > 0
    and (every effort in @rungs { effort > 0 })
    and (every rung in 1..@rungs.size { @rungs[rung - 1] < @rungs[rung] })
    and @top.is_valid()
    and @retries >= 0
}

// Whether the plan really has this fault.
internal spec fn Plan.has_fault(self, fault: PlanError) -> Bool {
  match fault {
    :negative_budget => @budget < 0
    :no_rungs => @rungs.is_empty()
    :rung_too_small(rung) =>
      @rungs.get(rung) is some(effort) and effort <= (@rungs.get(rung - 1) else 0)
    :bad_fraction => not @top.is_valid()
    :negative_retries => @retries < 0
  }
}

internal fn Plan.validate(self) fails PlanError {
  claim succeeds == @is_valid()
  claim if fails PlanError(fault) { @has_fault(fault) }

  if @budget < 0 { fail :negative_budget }
  if @rungs.is_empty() { fail :no_rungs }
  for rung, effort in @rungs {
    below = if rung == 0 { 0 } else { @rungs[rung - 1] }
    if effort <= below { fail :rung_too_small(rung) }
  }

  if not 0 < @top.numerator <= @top.denominator { fail :bad_fraction }
  if @retries < 0 { fail :negative_retries }
}

// The effort that a candidate already has behind it when it begins a trial on this rung.
internal fn Plan.head_start(self, rung: Size) -> Int {
  require rung < @rungs.size

  if @resumes and rung > 0 { @rungs[rung - 1] } else { 0 }
}

// What a job on this rung costs. Claims call it `price`.
internal fn Plan.cost(self, rung: Size) -> Int {
  require rung < @rungs.size, 0 <= @head_start(rung) <= @rungs[rung]
  claim result == @price(rung)

  @rungs[rung] - @head_start(rung)
}

// The definition behind `cost`, for claims to use: the effort that the plan gives a job on a rung.
internal spec fn Plan.price(self, rung: Int) -> Int {
  claim if @is_valid() and 0 <= rung < @rungs.size { result > 0 }

  to = @rungs.get(rung) else return 0
  if @resumes and rung > 0 { to - @rungs[rung - 1] } else { to }
}

// The portion is the largest number that's no more than the fraction of the count.
internal proof fn portion_rounds_down(top: Fraction, count: Int, number: Int) {
  require top.is_valid(), count >= 0
  claim (number <= top.portion(count)) == (number * top.denominator <= count * top.numerator)
}

internal proof fn portion_grows(top: Fraction, fewer: Int, more: Int) {
  require top.is_valid(), 0 <= fewer <= more
  claim top.portion(fewer) <= top.portion(more)
}
