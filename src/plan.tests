type Few = Int where 0 <= it <= 3
type Little = Int where 0 <= it <= 12

const small_peak = 12

// A world that's small enough to try every way of spending its free intervals.
data World {
  used: Little,
  reach: Little,
  ceilings: (Little, Little),
  free: (Few, Few),
  history: (Little, Little),        // This month's earlier intervals.
  intervals_left: Few,              // In this month, after the current one.
  orders: [(Few, Little, Few); 2],  // Each has a deadline, a size and a multiple of that size.
}

fn World.outlook(self) -> Outlook {
  history: List<Size> = [@history.0, @history.1]
  spent = history.filter(bytes => bytes > @ceilings.0)
  Outlook {
    peak: small_peak,
    used: @used,
    reach: @reach,
    this_month: Budget { ceiling: @ceilings.0, free: @free.0, spent },
    next_month: Budget { ceiling: @ceilings.1, free: @free.1, spent: [] },
  }
}

fn World.dues(self) -> List<Due> {
  var dues = List<Due>(), later = 0, bytes = 0
  for (gap, size, multiple) in @orders {
    later += gap
    bytes += size * multiple
    this_month = min(later, @intervals_left)
    dues.push(Due { bytes, distance: Distance { this_month, next_month: later - this_month } })
  }

  dues
}

// Whether the carrier ignores every interval that's over the ceiling so far.
fn World.is_possible(self) -> Bool {
  [@history.0, @history.1, @used].count(bytes => bytes > @ceilings.0) <= @free.0
}

// Tries each set of intervals at full speed, and judges it as the carrier and the sites would.
fn World.has_schedule(self) -> Bool {
  for bursts in 0..128 {
    var this_month: List<Int> = [@history.0, @history.1], next_month = List<Int>()
    var totals = List<Int>(), total = 0
    for i in 0..7 {
      (before, most) = if i == 0 { (Int(@used), Int(@reach)) } else { (0, small_peak) }
      ceiling = if i <= @intervals_left { @ceilings.0 } else { @ceilings.1 }
      sent = if (bursts >> i) % 2 == 1 { most } else { (ceiling - before).clamp(0, most) }
      if i <= @intervals_left { this_month.push(before + sent) } else { next_month.push(sent) }
      total += sent
      totals.push(total)
    }

    if this_month.count(bytes => bytes > @ceilings.0) <= @free.0
        and next_month.count(bytes => bytes > @ceilings.1) <= @free.1
        and @dues()
          .all(due => due.bytes <= totals[due.distance.this_month + due.distance.next_month]) {
      return true
    }
  }

  false
}

test "the plan meets its deadlines exactly when some schedule does" (world: World) {
  if not world.is_possible() { return }
  expect world.outlook().meets(world.dues()) == world.has_schedule()
}

test "the chosen mode keeps every deadline that could be met" (world: World) {
  outlook = world.outlook()
  dues = world.dues()
  if not outlook.meets(dues) or world.used + world.reach > small_peak { return }
  expect dues.all(due => outlook.meets_in(outlook.choose_mode(dues), due))
}

// The ceiling is 10 and the peak is 100, with five free intervals.
fn mode_for(bytes: Size, later: Size, reach: Size = 100) -> Mode {
  budget = Budget { ceiling: 10, free: 5, spent: [] }
  outlook = Outlook { peak: 100, used: 0, reach, this_month: budget, next_month: budget }
  outlook.choose_mode([Due { bytes, distance: Distance { this_month: later, next_month: 0 } }])
}

test "bursts start once half of the later intervals would be needed" {
  expect mode_for(10, later: 0) == :ordinary
  expect mode_for(11, later: 0) == :burst
  expect mode_for(10 + 2 * 100 + 2 * 10, later: 4) == :ordinary
  expect mode_for(10 + 2 * 100 + 2 * 10 + 1, later: 4) == :burst
}

test "an interval that's partly lost is spent only if the later ones aren't enough" {
  expect mode_for(10 + 4 * 100, later: 4, reach: 50) == :ordinary
  expect mode_for(10 + 4 * 100 + 1, later: 4, reach: 50) == :burst
}
