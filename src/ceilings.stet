// Finds the cheapest ceilings that meet a set of deadlines.
import ./billing { Price }
import ./calendar { Calendar }
import ./demands { Demand, Goal }
import ./plan { Budget, Outlook }

// The two months that a plan covers. Each has its own ceiling and its own bill.
type Month = this_month | next_month

fn budget_of(outlook: Outlook, month: Month) -> read Budget {
  match month {
    :this_month => outlook.this_month
    :next_month => outlook.next_month
  }
}

fn with_budget(outlook: Outlook, month: Month, take budget: Budget) -> Outlook {
  match month {
    :this_month => Outlook { ..outlook, this_month: budget }
    :next_month => Outlook { ..outlook, next_month: budget }
  }
}

// Which months' ceilings are moved.
type Scope = only(Month) | both

const scopes: [Scope; 3] = [:only(:this_month), :only(:next_month), :both]

// The outlook with no ceiling in the scope under `level`. A raise is the lowest level that will do
// over the ceilings as they stand, and a fall is the lowest that will do over their floors.
fn at_least(outlook: Outlook, scope: Scope, level: Size) -> Outlook {
  match scope {
    :only(month) => with_budget(outlook, month, budget_at_least(budget_of(outlook, month), level))
    :both => Outlook {
      ..outlook,
      this_month: budget_at_least(outlook.this_month, level),
      next_month: budget_at_least(outlook.next_month, level),
    }
  }
}

// An interval that's no longer over the ceiling stops being one of the spent ones.
fn budget_at_least(budget: Budget, level: Size) -> Budget {
  if level <= budget.ceiling { return budget }
  Budget { ceiling: level, free: budget.free, spent: budget.spent.filter(bytes => bytes > level) }
}

pub data Prices { this_month: Price, next_month: Price, calendar: Calendar }

// What the two months are projected to cost.
fn Prices.cents(self, outlook: Outlook) -> Int {
  billing.cents(outlook.this_month.ceiling, @this_month, @calendar)
    + billing.cents(outlook.next_month.ceiling, @next_month, @calendar)
}

// Ties go to the lower sum of ceilings, and then to the first.
fn Prices.cheaper(self, first: Outlook, second: Outlook) -> Outlook {
  is_second = (@cents(second), total_ceiling(second)) < (@cents(first), total_ceiling(first))
  if is_second { second } else { first }
}

fn total_ceiling(outlook: Outlook) -> Int {
  outlook.this_month.ceiling + outlook.next_month.ceiling
}

// The outlook with both ceilings as high as they may go.
pub fn highest(outlook: Outlook, limit: Size) -> Outlook { at_least(outlook, :both, limit) }

// Returns the outlook with ceilings that meet the deadlines, or none if `limit` is too low for
// that.
pub fn raise_to_meet(outlook: Outlook, goal: Goal, limit: Size, prices: Prices) -> Outlook? {
  // **Raises.** Nothing is raised while the deadlines can be met with the free intervals left.
  claim if goal.is_met(outlook) { result == outlook }

  // What's returned does meet them.
  claim if result is some(planned) { goal.is_met(planned) }

  // No ceiling is lowered, or raised past the operator's limit.
  claim if result is some(planned) {
    is_within(outlook.this_month, planned.this_month, limit)
      and is_within(outlook.next_month, planned.next_month, limit)
  }

  // It gives up only if the limit isn't enough.
  claim if result is none { not goal.is_met(at_least(outlook, :both, limit)) }

  if goal.is_met(outlook) { return outlook }
  var best: Outlook? = none
  for scope in scopes {
    level = lowest_level(outlook, scope, goal, limit) else continue
    candidate = at_least(outlook, scope, level)
    best = prices.cheaper(best else candidate, candidate)
  }

  best
}

spec fn is_within(was: Budget, now: Budget, limit: Int) -> Bool {
  now.free == was.free and was.ceiling <= now.ceiling <= max(was.ceiling, limit)
}

fn lowest_level(outlook: Outlook, scope: Scope, goal: Goal, limit: Size) -> Size? {
  require not goal.is_met(outlook)

  claim (result is not none) == goal.is_met(at_least(outlook, scope, limit))

  // One byte less wouldn't do.
  claim if result is some(level) {
    1 <= level <= limit
      and goal.is_met(at_least(outlook, scope, level))
      and not goal.is_met(at_least(outlook, scope, level - 1))
  }

  if not goal.is_met(at_least(outlook, scope, limit)) { return none }
  var too_low: Size = 0, enough = limit
  while enough - too_low > 1 {
    middle = too_low + (enough - too_low) / 2
    if goal.is_met(at_least(outlook, scope, middle)) { enough = middle } else { too_low = middle }
  }

  enough
}

// Each month's budget at the least that its ceiling may come down to.
pub data Floors { this_month: Budget, next_month: Budget }

fn Floors.of(self, month: Month) -> read Budget {
  match month {
    :this_month => @this_month
    :next_month => @next_month
  }
}

// Returns the outlook with lower ceilings that still meet the deadlines. It's the cheapest of three
// falls: this month's first, next month's first, or both together and then this month's first.
pub fn lower_to_meet(outlook: Outlook, floors: Floors, demand: Demand, prices: Prices) -> Outlook {
  // **Falls.** No ceiling rises, or goes under its floor.
  claim is_lowered(outlook.this_month, result.this_month, floors.this_month)
  claim is_lowered(outlook.next_month, result.next_month, floors.next_month)

  // None comes down unless the deadlines can then be met.
  claim result == outlook or demand.is_met(result)

  // Each stops at its floor, or where a byte less wouldn't do beside the other as it then stood.
  claim every month: Month {
    floors.stops(month, demand, result, beside: outlook)
      or floors.stops(month, demand, result, beside: result)
      or (month is :this_month
        and floors.stops(month, demand, result, beside: floors.lower_both(demand, outlook)))
  }

  this_first = floors.lower_in_turn(:this_month, :next_month, demand, outlook)

  // They're all the same unless both can fall.
  if not (floors.can_fall(:this_month, outlook) and floors.can_fall(:next_month, outlook)) {
    return this_first
  }

  next_first = floors.lower_in_turn(:next_month, :this_month, demand, outlook)
  level = floors.lower_both(demand, outlook)
  together = floors.lower_in_turn(:this_month, :next_month, demand, level)
  prices.cheaper(prices.cheaper(this_first, next_first), together)
}

spec fn is_lowered(was: Budget, now: Budget, floor: Budget) -> Bool {
  now == was or floor.ceiling <= now.ceiling <= was.ceiling
}

// This picks out the month by itself, so that a slip in `budget_of` or `with_budget` can't hide.
spec fn Floors.stops(self, month: Month, demand: Demand, fallen: Outlook, beside: Outlook) -> Bool {
  is_this = month is :this_month
  floor = if is_this { @this_month } else { @next_month }
  ceiling = if is_this { fallen.this_month.ceiling } else { fallen.next_month.ceiling }
  if ceiling <= floor.ceiling { return true }

  less = budget_at_least(floor, ceiling - 1)
  not demand.is_met(Outlook {
    ..beside,
    this_month: if is_this { less } else { beside.this_month },
    next_month: if is_this { beside.next_month } else { less },
  })
}

fn Floors.can_fall(self, month: Month, outlook: Outlook) -> Bool {
  @of(month).ceiling < budget_of(outlook, month).ceiling
}

fn Floors.lower_in_turn(
  self,
  first: Month,
  second: Month,
  demand: Demand,
  outlook: Outlook,
) -> Outlook {
  @lower(second, demand, @lower(first, demand, outlook))
}

// Brings one month's ceiling down as far as it goes, and leaves the other's alone.
fn Floors.lower(self, month: Month, demand: Demand, outlook: Outlook) -> Outlook {
  claim result == with_budget(outlook, month, budget_of(result, month))
  claim is_lowered(budget_of(outlook, month), budget_of(result, month), @of(month))
  claim result == outlook or demand.is_met(result)
  claim @stops(month, demand, result, beside: outlook)

  if not @can_fall(month, outlook) { return outlook }
  floor = with_budget(outlook, month, @of(month))
  lowest_up_to(floor, :only(month), demand, budget_of(outlook, month).ceiling - 1) else outlook
}

// Brings both toward the lowest common level. One that's over the lower ceiling would only move the
// higher, as one of the other falls does, so it's left out.
fn Floors.lower_both(self, demand: Demand, outlook: Outlook) -> Outlook {
  floor = Outlook { ..outlook, this_month: @this_month, next_month: @next_month }
  lower = min(outlook.this_month.ceiling, outlook.next_month.ceiling)
  lowest_up_to(floor, :both, demand, lower) else outlook
}

// The lowest ceilings from the floor up that meet the deadlines, or none if that's over `most`.
fn lowest_up_to(floor: Outlook, scope: Scope, demand: Demand, most: Size) -> Outlook? {
  if demand.is_met(floor) { return floor }
  at_least(floor, scope, try lowest_level(floor, scope, Goal { demand }, most))
}
