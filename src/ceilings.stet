// Finds the lowest ceilings that meet a set of deadlines.
import ./plan { Budget, Due, Mode, Outlook }
import ./sharing { Demand, Goal, Sharing }

// An interval that's no longer over the ceiling stops being one of the spent ones.
fn raised_budget(budget: Budget, level: Size) -> Budget {
  if level <= budget.ceiling { return budget }
  Budget { ceiling: level, free: budget.free, spent: budget.spent.filter(bytes => bytes > level) }
}

// Which months' ceilings are raised. Each month has its own bill.
type Scope = this_month | next_month | both

fn raised(outlook: Outlook, scope: Scope, level: Size) -> Outlook {
  Outlook {
    ..outlook,
    this_month: raised_budget(outlook.this_month, if scope is :next_month { 0 } else { level }),
    next_month: raised_budget(outlook.next_month, if scope is :this_month { 0 } else { level }),
  }
}

// The outlook with both ceilings as high as they may go.
pub fn highest(outlook: Outlook, limit: Size) -> Outlook { raised(outlook, :both, limit) }

// Returns the outlook with ceilings that meet the deadlines, or none if `limit` is too low for
// that.
pub fn raise_to_meet(outlook: Outlook, goal: Goal, limit: Size) -> Outlook? {
  // **Raises.** Nothing is raised while the deadlines can be met with the free intervals left.
  claim if goal.is_met(outlook) { result == outlook }

  // What's returned does meet them.
  claim if result is some(planned) { goal.is_met(planned) }

  // No ceiling is lowered, or raised past the operator's limit.
  claim if result is some(planned) {
    is_within(outlook.this_month, planned.this_month, limit)
      and is_within(outlook.next_month, planned.next_month, limit)
  }

  // It gives up only if the limit isn't enough.
  claim if result is none { not goal.is_met(raised(outlook, :both, limit)) }

  if goal.is_met(outlook) { return outlook }
  var best: Outlook? = none
  for scope in Scope.all {
    level = lowest_level(outlook, scope, goal, limit) else continue
    candidate = raised(outlook, scope, level)
    if best is some(other) and total_ceiling(other) <= total_ceiling(candidate) { continue }
    best = candidate
  }

  best
}

spec fn is_within(was: Budget, now: Budget, limit: Int) -> Bool {
  now.free == was.free and was.ceiling <= now.ceiling <= max(was.ceiling, limit)
}

fn total_ceiling(outlook: Outlook) -> Int {
  outlook.this_month.ceiling + outlook.next_month.ceiling
}

fn lowest_level(outlook: Outlook, scope: Scope, goal: Goal, limit: Size) -> Size? {
  require not goal.is_met(outlook)

  claim (result is not none) == goal.is_met(raised(outlook, scope, limit))

  // One byte less wouldn't do.
  claim if result is some(level) {
    1 <= level <= limit
      and goal.is_met(raised(outlook, scope, level))
      and not goal.is_met(raised(outlook, scope, level - 1))
  }

  if not goal.is_met(raised(outlook, scope, limit)) { return none }
  var too_low: Size = 0, enough = limit
  while enough - too_low > 1 {
    middle = too_low + (enough - too_low) / 2
    if goal.is_met(raised(outlook, scope, middle)) { enough = middle } else { too_low = middle }
  }

  enough
}

// Each month's budget at the least that its ceiling may come down to.
pub data Floors { this_month: Budget, next_month: Budget }

// Returns the outlook with the lowest ceilings that still meet the deadlines. This month's comes
// down first.
pub fn lower_to_meet(outlook: Outlook, floors: Floors, demand: Demand) -> Outlook {
  // **Falls.** No ceiling rises, or goes under its floor.
  claim is_lowered(outlook.this_month, result.this_month, floors.this_month)
  claim is_lowered(outlook.next_month, result.next_month, floors.next_month)

  // None comes down unless the deadlines can then be met.
  claim result == outlook or demand.is_met(result)

  // Each stops at its floor, or where a byte less wouldn't do.
  claim result.this_month.ceiling <= floors.this_month.ceiling or not demand.is_met(Outlook {
    ..outlook,
    this_month: raised_budget(floors.this_month, result.this_month.ceiling - 1),
  })

  claim result.next_month.ceiling <= floors.next_month.ceiling or not demand.is_met(Outlook {
    ..result,
    next_month: raised_budget(floors.next_month, result.next_month.ceiling - 1),
  })

  var planned = copy outlook
  if floors.this_month.ceiling < outlook.this_month.ceiling {
    floor = Outlook { ..planned, this_month: floors.this_month }
    planned = lowest_under(floor, :this_month, demand, outlook.this_month.ceiling) else planned
  }

  if floors.next_month.ceiling < outlook.next_month.ceiling {
    floor = Outlook { ..planned, next_month: floors.next_month }
    planned = lowest_under(floor, :next_month, demand, outlook.next_month.ceiling) else planned
  }

  planned
}

spec fn is_lowered(was: Budget, now: Budget, floor: Budget) -> Bool {
  now == was or floor.ceiling <= now.ceiling < was.ceiling
}

// Raises the floor until it meets the deadlines, or returns none if that takes all of `ceiling`.
fn lowest_under(floor: Outlook, scope: Scope, demand: Demand, ceiling: Size) -> Outlook? {
  if demand.is_met(floor) { return floor }
  raised(floor, scope, try lowest_level(floor, scope, Goal { demand }, ceiling - 1))
}

// The deadline that's missed by most. `index` is its place in the line.
pub data Shortfall { index: Size, needed: Size, possible: Size }

// Says why the deadlines can't be met, in whichever mode comes closer.
pub fn shortfall(outlook: Outlook, demand: Demand) -> Shortfall {
  require not demand.is_met(outlook)

  worst_by_mode = Mode.all.filter(mode => outlook.allows(mode)).map(mode => match demand {
    :on_link(dues) => shortfall_on_link(outlook, mode, dues)
    :shared(shared) => shortfall_at_speeds(outlook, mode, shared)
  })

  worst_by_mode.min_by(worst => worst.needed - worst.possible)
    else panic("an interval that's over the ceiling is a free one")
}

fn shortfall_on_link(outlook: Outlook, mode: Mode, dues: [Due]) -> Shortfall {
  index = dues.find_max_by(due => due.bytes - outlook.capacity(mode, due.distance))
    else panic("some deadline is missed")
  Shortfall {
    index,
    needed: dues[index].bytes,
    possible: outlook.capacity(mode, dues[index].distance),
  }
}

// What's possible is the most that could arrive in time, of all that's due by the deadline.
fn shortfall_at_speeds(outlook: Outlook, mode: Mode, shared: Sharing) -> Shortfall {
  supply = sharing.supply_in(outlook, mode)
  distance = shared.loads[shared.count_short(supply) - 1].distance
  index = shared.loads.find_last_where(load => load.distance == distance) else never
  needed = shared.loads[..index + 1].sum(load => load.bytes)
  Shortfall { index, needed, possible: needed - shared.excess(supply) }
}
