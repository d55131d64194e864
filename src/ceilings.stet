// Finds the lowest ceilings that meet a set of deadlines.
import ./plan { Budget, Due, Mode, Outlook }

// An interval that's no longer over the ceiling stops being one of the spent ones.
fn raised_budget(budget: Budget, level: Size) -> Budget {
  if level <= budget.ceiling { return budget }
  Budget { ceiling: level, free: budget.free, spent: budget.spent.filter(bytes => bytes > level) }
}

// Which months' ceilings are raised. Each month has its own bill.
type Scope = this_month | next_month | both

fn raised(outlook: Outlook, scope: Scope, level: Size) -> Outlook {
  Outlook {
    ..outlook,
    this_month: raised_budget(outlook.this_month, if scope is :next_month { 0 } else { level }),
    next_month: raised_budget(outlook.next_month, if scope is :this_month { 0 } else { level }),
  }
}

// Returns the outlook with ceilings that meet the deadlines, or none if `limit` is too low for
// that.
pub fn raise_to_meet(outlook: Outlook, dues: [Due], limit: Size) -> Outlook? {
  // **Raises.** Nothing is raised while the deadlines can be met with the free intervals left.
  claim if outlook.meets(dues) { result == outlook }

  // What's returned does meet them.
  claim if result is some(planned) { planned.meets(dues) }

  // No ceiling is lowered, or raised past the operator's limit.
  claim if result is some(planned) {
    is_within(outlook.this_month, planned.this_month, limit)
      and is_within(outlook.next_month, planned.next_month, limit)
  }

  // It gives up only if the limit isn't enough.
  claim if result is none { not raised(outlook, :both, limit).meets(dues) }

  if outlook.meets(dues) { return outlook }
  var best: Outlook? = none
  for scope in Scope.all {
    level = lowest_level(outlook, scope, dues, limit) else continue
    candidate = raised(outlook, scope, level)
    if best is some(other) and total_ceiling(other) <= total_ceiling(candidate) { continue }
    best = candidate
  }

  best
}

spec fn is_within(was: Budget, now: Budget, limit: Int) -> Bool {
  now.free == was.free and was.ceiling <= now.ceiling <= max(was.ceiling, limit)
}

fn total_ceiling(outlook: Outlook) -> Int {
  outlook.this_month.ceiling + outlook.next_month.ceiling
}

fn lowest_level(outlook: Outlook, scope: Scope, dues: [Due], limit: Size) -> Size? {
  require not outlook.meets(dues)

  claim (result is not none) == raised(outlook, scope, limit).meets(dues)

  // One byte less wouldn't do.
  claim if result is some(level) {
    1 <= level <= limit
      and raised(outlook, scope, level).meets(dues)
      and not raised(outlook, scope, level - 1).meets(dues)
  }

  if not raised(outlook, scope, limit).meets(dues) { return none }
  var too_low: Size = 0, enough = limit
  while enough - too_low > 1 {
    middle = too_low + (enough - too_low) / 2
    if raised(outlook, scope, middle).meets(dues) { enough = middle } else { too_low = middle }
  }

  enough
}

// The deadline that's missed by most. `index` is its place among the dues.
pub data Shortfall { index: Size, needed: Size, possible: Size }

// Says why the deadlines can't be met, in whichever mode comes closer.
pub fn shortfall(outlook: Outlook, dues: [Due]) -> Shortfall {
  require not outlook.meets(dues)

  worst_by_mode = Mode.all.filter(mode => outlook.allows(mode)).map(mode => {
    index = dues.find_max_by(due => due.bytes - outlook.capacity(mode, due.distance))
      else panic("some deadline is missed")
    Shortfall {
      index,
      needed: dues[index].bytes,
      possible: outlook.capacity(mode, dues[index].distance),
    }
  })

  worst_by_mode.min_by(worst => worst.needed - worst.possible)
    else panic("an interval that's over the ceiling is a free one")
}
