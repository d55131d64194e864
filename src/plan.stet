// Works out whether deadlines can be met, and when to spend a free interval on them.
//
// Orders are served earliest deadline first. So they can all be met exactly when, for each
// deadline, the intervals before it can carry everything that's due by then.
import ./calendar { Distance }

// What a month may still send. `spent` has the bytes of each interval that went over the ceiling,
// apart from the current one.
pub data Budget { ceiling: Size, free: Size, spent: List<Size> }

pub fn Budget.free_left(self) -> Size { max(@free - @spent.size, 0) }

// `bytes` includes those of the orders ahead.
pub data Due { bytes: Size, distance: Distance }

// How the rest of the current interval is used.
pub type Mode = ordinary | burst

pub data Outlook {
  peak: Size,   // What a whole interval carries at full speed.
  used: Size,   // What the current interval has carried.
  reach: Size,  // What the rest of it could carry at full speed.
  this_month: Budget,
  next_month: Budget,
}

// The most that `count` whole intervals can carry, if up to `bursts` of them go over the ceiling.
pub fn carried(count: Size, bursts: Size, ceiling: Size, peak: Size) -> Size {
  at_peak = min(bursts, count)
  at_peak * peak + (count - at_peak) * min(ceiling, peak)
}

pub fn Outlook.allows(self, mode: Mode) -> Bool {
  match mode {
    :ordinary => @used <= @this_month.ceiling
    :burst => @this_month.free_left() > 0
  }
}

// The most that can be sent before a deadline, with up to these many bursts in later intervals.
fn Outlook.capacity_with(self, mode: Mode, distance: Distance, bursts: Distance) -> Size {
  require @allows(mode)

  (now, free_later) = match mode {
    :ordinary => (min(@this_month.ceiling - @used, @reach), @this_month.free_left())
    :burst => (Int(@reach), @this_month.free_left() - 1)
  }

  this_bursts = min(bursts.this_month, free_later)
  next_bursts = min(bursts.next_month, @next_month.free_left())
  now
    + carried(distance.this_month, this_bursts, @this_month.ceiling, @peak)
    + carried(distance.next_month, next_bursts, @next_month.ceiling, @peak)
}

// The most that can be sent before a deadline, using all the free intervals that are left.
pub fn Outlook.capacity(self, mode: Mode, distance: Distance) -> Size {
  require @allows(mode)

  @capacity_with(mode, distance, distance)
}

pub fn Outlook.meets_in(self, mode: Mode, due: Due) -> Bool {
  @allows(mode) and due.bytes <= @capacity(mode, due.distance)
}

pub fn Outlook.meets(self, dues: [Due]) -> Bool {
  dues.all(due => @meets_in(:ordinary, due)) or dues.all(due => @meets_in(:burst, due))
}

// Decides how to use the rest of the current interval.
//
// A burst is put off while it can be, since an order may be closed or a more urgent one may come.
// But bursts that are left until the last moment have no room for a mishap, so they start once half
// of the intervals before a deadline would be needed. An interval that's partly lost is worth less
// than a later one, and is only spent if there's no other way.
pub fn Outlook.choose_mode(self, dues: [Due]) -> Mode {
  if not @allows(:burst) { return :ordinary }
  if not @allows(:ordinary) { return :burst }

  is_whole = @used + @reach >= @peak
  can_wait = dues.all(due => {
    later = due.distance
    half = Distance { this_month: later.this_month / 2, next_month: later.next_month / 2 }
    due.bytes <= @capacity_with(:ordinary, later, if is_whole { half } else { later })
  })

  if can_wait { :ordinary } else { :burst }
}
