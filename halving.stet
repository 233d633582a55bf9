// Asynchronous successive halving: gives growing budgets to the candidates that look best so far,
// and pauses the rest, without waiting for slow trials to report.

pub module

import ./plan as plans

pub type Plan = plans.Plan
pub type Goal = plans.Goal
pub type Fraction = plans.Fraction
pub type PlanError = plans.PlanError
