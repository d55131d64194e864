// Finds the cheapest ceilings that meet a set of deadlines.
import ./billing { Price }
import ./calendar { Calendar }
import ./demands { Demand, Goal }
import ./plan { Budget, Outlook }

// An interval that's no longer over the ceiling stops being one of the spent ones.
fn raised_budget(budget: Budget, level: Size) -> Budget {
  if level <= budget.ceiling { return budget }
  Budget { ceiling: level, free: budget.free, spent: budget.spent.filter(bytes => bytes > level) }
}

// Which months' ceilings are raised. Each month has its own bill.
type Scope = this_month | next_month | both

fn raised(outlook: Outlook, scope: Scope, level: Size) -> Outlook {
  Outlook {
    ..outlook,
    this_month: raised_budget(outlook.this_month, if scope is :next_month { 0 } else { level }),
    next_month: raised_budget(outlook.next_month, if scope is :this_month { 0 } else { level }),
  }
}

pub data Prices { this_month: Price, next_month: Price, calendar: Calendar }

// What the two months are projected to cost.
fn Prices.cents(self, outlook: Outlook) -> Int {
  billing.cents(outlook.this_month.ceiling, @this_month, @calendar)
    + billing.cents(outlook.next_month.ceiling, @next_month, @calendar)
}

// Ties go to the lower sum of ceilings, and then to the first.
fn Prices.cheaper(self, first: Outlook, second: Outlook) -> Outlook {
  is_second = (@cents(second), total_ceiling(second)) < (@cents(first), total_ceiling(first))
  if is_second { second } else { first }
}

fn total_ceiling(outlook: Outlook) -> Int {
  outlook.this_month.ceiling + outlook.next_month.ceiling
}

// The outlook with both ceilings as high as they may go.
pub fn highest(outlook: Outlook, limit: Size) -> Outlook { raised(outlook, :both, limit) }

// Returns the outlook with ceilings that meet the deadlines, or none if `limit` is too low for
// that.
pub fn raise_to_meet(outlook: Outlook, goal: Goal, limit: Size, prices: Prices) -> Outlook? {
  // **Raises.** Nothing is raised while the deadlines can be met with the free intervals left.
  claim if goal.is_met(outlook) { result == outlook }

  // What's returned does meet them.
  claim if result is some(planned) { goal.is_met(planned) }

  // No ceiling is lowered, or raised past the operator's limit.
  claim if result is some(planned) {
    is_within(outlook.this_month, planned.this_month, limit)
      and is_within(outlook.next_month, planned.next_month, limit)
  }

  // It gives up only if the limit isn't enough.
  claim if result is none { not goal.is_met(raised(outlook, :both, limit)) }

  if goal.is_met(outlook) { return outlook }
  var best: Outlook? = none
  for scope in Scope.all {
    level = lowest_level(outlook, scope, goal, limit) else continue
    candidate = raised(outlook, scope, level)
    best = prices.cheaper(best else candidate, candidate)
  }

  best
}

spec fn is_within(was: Budget, now: Budget, limit: Int) -> Bool {
  now.free == was.free and was.ceiling <= now.ceiling <= max(was.ceiling, limit)
}

fn lowest_level(outlook: Outlook, scope: Scope, goal: Goal, limit: Size) -> Size? {
  require not goal.is_met(outlook)

  claim (result is not none) == goal.is_met(raised(outlook, scope, limit))

  // One byte less wouldn't do.
  claim if result is some(level) {
    1 <= level <= limit
      and goal.is_met(raised(outlook, scope, level))
      and not goal.is_met(raised(outlook, scope, level - 1))
  }

  if not goal.is_met(raised(outlook, scope, limit)) { return none }
  var too_low: Size = 0, enough = limit
  while enough - too_low > 1 {
    middle = too_low + (enough - too_low) / 2
    if goal.is_met(raised(outlook, scope, middle)) { enough = middle } else { too_low = middle }
  }

  enough
}

// Each month's budget at the least that its ceiling may come down to.
pub data Floors { this_month: Budget, next_month: Budget }

// Returns the outlook with lower ceilings that still meet the deadlines. It's the cheapest of three
// falls: this month's first, next month's first, or both together and then this month's first.
pub fn lower_to_meet(outlook: Outlook, floors: Floors, demand: Demand, prices: Prices) -> Outlook {
  // **Falls.** No ceiling rises, or goes under its floor.
  claim is_lowered(outlook.this_month, result.this_month, floors.this_month)
  claim is_lowered(outlook.next_month, result.next_month, floors.next_month)

  // None comes down unless the deadlines can then be met.
  claim result == outlook or demand.is_met(result)

  // Each stops at its floor, or where a byte less wouldn't do beside the other as it then stood.
  claim floors.stops_this(demand, result.this_month, beside: outlook)
    or floors.stops_this(demand, result.this_month, beside: result)
    or floors.stops_this(demand, result.this_month, beside: floors.lower_both(demand, outlook))

  claim floors.stops_next(demand, result.next_month, beside: outlook)
    or floors.stops_next(demand, result.next_month, beside: result)

  this_first = floors.lower_next(demand, floors.lower_this(demand, outlook))

  // They're all the same unless both can fall.
  if floors.this_month.ceiling >= outlook.this_month.ceiling
      or floors.next_month.ceiling >= outlook.next_month.ceiling {
    return this_first
  }

  next_first = floors.lower_this(demand, floors.lower_next(demand, outlook))
  level = floors.lower_both(demand, outlook)
  together = floors.lower_next(demand, floors.lower_this(demand, level))
  prices.cheaper(prices.cheaper(this_first, next_first), together)
}

spec fn is_lowered(was: Budget, now: Budget, floor: Budget) -> Bool {
  now == was or floor.ceiling <= now.ceiling <= was.ceiling
}

spec fn Floors.stops_this(self, demand: Demand, fallen: Budget, beside: Outlook) -> Bool {
  fallen.ceiling <= @this_month.ceiling or not demand.is_met(Outlook {
    ..beside,
    this_month: raised_budget(@this_month, fallen.ceiling - 1),
  })
}

spec fn Floors.stops_next(self, demand: Demand, fallen: Budget, beside: Outlook) -> Bool {
  fallen.ceiling <= @next_month.ceiling or not demand.is_met(Outlook {
    ..beside,
    next_month: raised_budget(@next_month, fallen.ceiling - 1),
  })
}

fn Floors.lower_this(self, demand: Demand, outlook: Outlook) -> Outlook {
  claim result == Outlook { ..outlook, this_month: result.this_month }
  claim is_lowered(outlook.this_month, result.this_month, @this_month)
  claim result == outlook or demand.is_met(result)
  claim @stops_this(demand, result.this_month, beside: outlook)

  ceiling = outlook.this_month.ceiling
  if @this_month.ceiling >= ceiling { return outlook }
  floor = Outlook { ..outlook, this_month: @this_month }
  lowest_up_to(floor, :this_month, demand, ceiling - 1) else outlook
}

fn Floors.lower_next(self, demand: Demand, outlook: Outlook) -> Outlook {
  claim result == Outlook { ..outlook, next_month: result.next_month }
  claim is_lowered(outlook.next_month, result.next_month, @next_month)
  claim result == outlook or demand.is_met(result)
  claim @stops_next(demand, result.next_month, beside: outlook)

  ceiling = outlook.next_month.ceiling
  if @next_month.ceiling >= ceiling { return outlook }
  floor = Outlook { ..outlook, next_month: @next_month }
  lowest_up_to(floor, :next_month, demand, ceiling - 1) else outlook
}

// Brings both toward the lowest common level. One that's over the lower ceiling would only move the
// higher, as one of the other falls does, so it's left out.
fn Floors.lower_both(self, demand: Demand, outlook: Outlook) -> Outlook {
  floor = Outlook { ..outlook, this_month: @this_month, next_month: @next_month }
  lower = min(outlook.this_month.ceiling, outlook.next_month.ceiling)
  lowest_up_to(floor, :both, demand, lower) else outlook
}

// Raises the floor until it meets the deadlines, or returns none if that takes more than `most`.
fn lowest_up_to(floor: Outlook, scope: Scope, demand: Demand, most: Size) -> Outlook? {
  if demand.is_met(floor) { return floor }
  raised(floor, scope, try lowest_level(floor, scope, Goal { demand }, most))
}
