// A slow model of what the carrier allows, for testing the planner.
import ./calendar { Distance }
import ./plan { Budget, Due, Outlook }

pub type Few = Int where 0 <= it <= 3
pub type Little = Int where 0 <= it <= 12

pub const small_peak = 12

// A world that's small enough to try every way of spending its free intervals.
pub data World {
  used: Little,
  reach: Little,
  ceilings: (Little, Little),
  free: (Few, Few),
  history: (Little, Little),        // This month's earlier intervals.
  intervals_left: Few,              // In this month, after the current one.
  orders: [(Few, Little, Few); 2],  // Each has a deadline, a size and a multiple of that size.
}

pub fn World.outlook(self) -> Outlook {
  history: List<Size> = [@history.0, @history.1]
  spent = history.filter(bytes => bytes > @ceilings.0)
  Outlook {
    peak: small_peak,
    used: @used,
    reach: @reach,
    this_month: Budget { ceiling: @ceilings.0, free: @free.0, spent },
    next_month: Budget { ceiling: @ceilings.1, free: @free.1, spent: [] },
  }
}

pub fn World.dues(self) -> List<Due> {
  var dues = List<Due>(), later = 0, bytes = 0
  for (gap, size, multiple) in @orders {
    later += gap
    bytes += size * multiple
    this_month = min(later, @intervals_left)
    dues.push(Due { bytes, distance: Distance { this_month, next_month: later - this_month } })
  }

  dues
}

// Whether the carrier ignores every interval that's over the ceiling so far.
pub fn World.is_possible(self) -> Bool {
  [@history.0, @history.1, @used].count(bytes => bytes > @ceilings.0) <= @free.0
}

// Tries each set of intervals at full speed, and judges it as the carrier and the sites would.
pub fn World.has_schedule(self) -> Bool {
  for bursts in 0..128 {
    var this_month: List<Int> = [@history.0, @history.1], next_month = List<Int>()
    var totals = List<Int>(), total = 0
    for i in 0..7 {
      (before, most) = if i == 0 { (Int(@used), Int(@reach)) } else { (0, small_peak) }
      ceiling = if i <= @intervals_left { @ceilings.0 } else { @ceilings.1 }
      sent = if (bursts >> i) % 2 == 1 { most } else { (ceiling - before).clamp(0, most) }
      if i <= @intervals_left { this_month.push(before + sent) } else { next_month.push(sent) }
      total += sent
      totals.push(total)
    }

    if this_month.count(bytes => bytes > @ceilings.0) <= @free.0
        and next_month.count(bytes => bytes > @ceilings.1) <= @free.1
        and @dues()
          .all(due => due.bytes <= totals[due.distance.this_month + due.distance.next_month]) {
      return true
    }
  }

  false
}
