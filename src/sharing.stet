// Plans for orders whose sites have speeds.
//
// Serving the earliest deadline first isn't enough for those, since a slow site may have to start
// early. So each question is answered by trying a change, and seeing how much would then be late.
import ./calendar { Distance }
import ./cuts { Limit, Load, Stretch, Supply }
import ./plan { Due, Mode, Outlook }

// The orders in the line, and what their sites can take.
pub data Sharing { limits: List<Limit>, loads: List<Load> }

// What's due by each deadline, whatever the sites' speeds.
pub fn Sharing.dues(self) -> List<Due> {
  var dues = List<Due>(), ahead = 0
  for load in @loads {
    ahead += load.bytes
    dues.push(Due { bytes: ahead, distance: load.distance })
  }

  dues
}

// What the link carries in that mode, with every free interval that's left.
pub fn supply_in(outlook: Outlook, mode: Mode) -> Supply {
  require outlook.allows(mode)

  Outlook { peak, used, reach, this_month, next_month } = outlook
  Supply {
    now: if mode is :burst { reach } else { min(this_month.ceiling - used, reach) },
    peak,
    this_month: Stretch {
      ceiling: this_month.ceiling,
      bursts: this_month.free_left() - Int(mode is :burst),
    },
    next_month: Stretch { ceiling: next_month.ceiling, bursts: next_month.free_left() },
  }
}

fn supplies(outlook: Outlook) -> List<Supply> {
  Mode.all.filter(mode => outlook.allows(mode)).map(mode => supply_in(outlook, mode))
}

pub fn Sharing.excess(self, supply: Supply) -> Size { cuts.excess(@limits, @loads, supply) }

fn Sharing.fits(self, supply: Supply) -> Bool { cuts.fits(@limits, @loads, supply) }

pub fn Sharing.is_met(self, outlook: Outlook) -> Bool {
  supplies(outlook).any(supply => @fits(supply))
}

// Returns how much of one order's bytes fits beside all the others, which have to fit without it.
pub fn Sharing.room_for(self, outlook: Outlook, index: Size) -> Size {
  others = @only(i => i != index)
  late = supplies(outlook).filter(supply => others.fits(supply)).map(supply => @excess(supply))
  @loads[index].bytes - (late.min() else panic("the others fit"))
}

// Returns how much of each reservation can still be met. `full` and `partial` are their places in
// the line, with the most deserving first. The full ones are judged by themselves, and then those
// that didn't fit share what's left with the partial ones.
pub fn Sharing.cut_to_fit(self, outlook: Outlook, full: [Size], partial: [Size]) -> List<Size> {
  var kept = @only(_ => false), left_out = List<Size>(), next = 0
  while next < full.size {
    rest = full[next..]
    fitting = least(rest.size, count => not kept.adding(self, rest[..count + 1]).is_met(outlook))
    kept = kept.adding(self, rest[..fitting])
    if fitting < rest.size { left_out.push(rest[fitting]) }
    next += fitting + 1
  }

  for index in partial + left_out {
    kept.loads[index].bytes = @loads[index].bytes
    kept.loads[index].bytes = kept.room_for(outlook, index)
  }

  kept.loads.map(load => load.bytes)
}

// The same line, with those orders' bytes as they are in `all`.
fn Sharing.adding(self, all: Sharing, places: [Size]) -> Sharing {
  var more = copy self
  for index in places { more.loads[index].bytes = all.loads[index].bytes }
  more
}

// The length of the shortest front of the line that leaves as much late as the whole of it does.
pub fn Sharing.count_short(self, supply: Supply) -> Size {
  late = @excess(supply)
  if late == 0 { return 0 }
  least(@loads.size, count => cuts.excess(@limits, @loads[..count], supply) == late)
}

// The same line, with no bytes in its other orders.
pub fn Sharing.only(self, is_kept: fn(Size) -> Bool) -> Sharing {
  loads = List.filled_by(@loads.size, i => Load {
    ..@loads[i],
    bytes: if is_kept(i) { @loads[i].bytes } else { 0 },
  })

  Sharing { ..self, loads }
}

// How the rest of the current interval is used, and what the link carries from then on, with up to
// that many more `bursts`. This month's go first.
pub data Course { mode: Mode, supply: Supply, bursts: Size }

// How many free intervals each month has left before the last deadline.
fn Sharing.usable_bursts(self, outlook: Outlook) -> Distance {
  last = @loads.last()?.distance else Distance { this_month: 0, next_month: 0 }
  Distance {
    this_month: min(outlook.this_month.free_left(), last.this_month + 1),
    next_month: min(outlook.next_month.free_left(), last.next_month),
  }
}

// Returns none if that mode can't be used without spending more than that many free intervals.
fn Sharing.course_within(self, outlook: Outlook, mode: Mode, bursts: Size) -> Course? {
  if not outlook.allows(mode) { return none }
  later = try Size.of(bursts - Int(mode is :burst and outlook.allows(:ordinary)))
  left_over = max(bursts - @usable_bursts(outlook).this_month, 0)
  var supply = supply_in(outlook, mode)
  supply.this_month.bursts = min(supply.this_month.bursts, later)
  supply.next_month.bursts = min(supply.next_month.bursts, left_over)
  Course { mode, supply, bursts }
}

fn Sharing.fitting_course(self, outlook: Outlook, mode: Mode, bursts: Size) -> Course? {
  course = try @course_within(outlook, mode, bursts)
  if @fits(course.supply) { course } else { none }
}

fn Sharing.is_met_within(self, outlook: Outlook, bursts: Size) -> Bool {
  Mode.all.any(mode => @fitting_course(outlook, mode, bursts) is not none)
}

// Chooses a course with the fewest bursts that meet the deadlines. If it counted on more, a slow
// site would be kept waiting until it did need them. As on the link alone, they're put off until
// half of the intervals before a deadline would have to be bursts.
//
// It's much quicker with a good `guess` at their number, which doesn't change the result.
pub fn Sharing.choose_course(self, outlook: Outlook, guess: Size) -> Course {
  // **Free intervals.** There's no burst once the others have all been spent.
  claim if result.mode is :burst { outlook.this_month.spent.size < outlook.this_month.free }

  // None is started, or counted on, while the ceiling alone meets the deadlines at these speeds.
  claim if outlook.used <= outlook.this_month.ceiling and @fits(ceiling_alone(outlook)) {
    result.mode is :ordinary and result.supply == ceiling_alone(outlook)
  }

  if @fitting_course(outlook, :ordinary, 0) is some(course) { return course }

  usable = @usable_bursts(outlook)
  free = usable.this_month + usable.next_month
  start = min(guess, free)
  bursts = if @is_met_within(outlook, start) {
    start - least(start, fewer => not @is_met_within(outlook, start - fewer - 1))
  } else {
    start + least(free - start, more => @is_met_within(outlook, start + more))
  }

  if @course_within(outlook, :ordinary, bursts) is some(course) and @can_wait(outlook, course) {
    return course
  }

  @fitting_course(outlook, :burst, bursts)
    else @course_within(outlook, :ordinary, bursts)
    else panic("the line has been reviewed")
}

// Whether every second interval is enough for the course's bursts. If it counts on next month's,
// waiting mustn't leave those any more to do than a burst now would.
fn Sharing.can_wait(self, outlook: Outlook, course: Course) -> Bool {
  spread = Supply { ..course.supply, is_spread: true }
  if not @fits(spread) { return false }
  if spread.next_month.bursts == 0 or not outlook.allows(:burst) { return true }
  @left_to_next_month(spread) <= @left_to_next_month(supply_in(outlook, :burst))
}

// The bytes that would be late without next month's bursts.
fn Sharing.left_to_next_month(self, supply: Supply) -> Size {
  @excess(Supply { ..supply, next_month: Stretch { ..supply.next_month, bursts: 0 } })
}

// Whether it would start a burst although the ceiling has room for all that the active orders can
// do to help.
pub fn Course.only_bursts_for_others(
  self,
  active: Sharing,
  all: Sharing,
  outlook: Outlook,
) -> Bool {
  if @mode is :ordinary or not outlook.allows(:ordinary) { return false }
  later = Supply { ..@supply, now: 0 }
  others = all.only(i => active.loads[i].bytes == 0)
  all.excess(later) - others.excess(later) <= supply_in(outlook, :ordinary).now
}

// Whether more would be late than of the `others` alone, if the rest of this interval were lost in
// either mode.
pub fn Sharing.is_more_urgent_than(self, others: Sharing, outlook: Outlook) -> Bool {
  supplies(outlook).any(supply => {
    later = Supply { ..supply, now: 0 }
    @excess(later) > others.excess(later)
  })
}

// Who a piece is for, as the place in the line of the order and of any of its site's, if they have
// reservations.
pub data Taker { site: Size?, order: Size? }

// The bytes that would be late after a piece.
fn Sharing.excess_after(self, supply: Supply, taker: Taker, size: Size) -> Size {
  var after = copy self
  if taker.order is some(index) { after.loads[index].bytes -= size }
  if taker.site is some(index) {
    edit limit = after.limits[@loads[index].site]
    limit.reach = max(limit.reach - size, 0)
  }

  after.excess(Supply { ..supply, now: max(supply.now - size, 0) })
}

// The most of a piece that leaves room for the rest of the line.
pub fn Sharing.most_to_take(self, supply: Supply, taker: Taker, wanted: Size) -> Size {
  claim result <= wanted

  // A piece stops where the plan's share of the link or the lane does. Up to there, every byte
  // beyond what can be spared makes one more late.
  var size = wanted
  for room in [supply.now, taker.site.map(index => @limits[@loads[index].site].reach) else 0] {
    if room > 0 { size = min(size, room) }
  }

  size - @excess_after(supply, taker, size)
}

// The most of that distance which the lane of the order at `place` can leave unused.
pub fn Sharing.most_to_idle(self, supply: Supply, place: Size?, distance: Size) -> Size {
  site = @loads[place else return distance].site
  lost = min(distance, @limits[site].reach)
  if lost == 0 { return distance }

  var after = copy self
  after.limits[site].reach -= lost
  late = after.excess(supply)
  if late == 0 { distance } else { lost - late }
}

// The line with each deadline an interval earlier, where there's one to leave out.
fn Sharing.an_interval_early(self) -> Sharing {
  loads = @loads.map(load => Load { ..load, distance: load.distance.less_one() else load.distance })
  Sharing { ..self, loads }
}

fn ceiling_alone(outlook: Outlook) -> Supply {
  Supply {
    now: max(min(outlook.this_month.ceiling - outlook.used, outlook.reach), 0),
    peak: outlook.peak,
    this_month: Stretch { ceiling: outlook.this_month.ceiling, bursts: 0 },
    next_month: Stretch { ceiling: outlook.next_month.ceiling, bursts: 0 },
  }
}

// The length of the front of the line, up to the last order that the ceiling alone couldn't meet
// with a whole interval to spare, if others took a byte of this one.
pub fn Sharing.count_hurried(self, outlook: Outlook) -> Size {
  supply = ceiling_alone(outlook)
  @an_interval_early().count_short(Supply { ..supply, now: max(supply.now - 1, 0) })
}

// The most of a piece that leaves each order behind the first `front` its interval to spare.
pub fn Sharing.most_to_spare(
  self,
  outlook: Outlook,
  taker: Taker,
  front: Size,
  wanted: Size,
) -> Size {
  claim result <= wanted

  all = @an_interval_early()
  ahead = all.only(i => i < front)
  if all.costs_the_same(ahead, outlook, taker, wanted) { return wanted }
  least(wanted, size => not all.costs_the_same(ahead, outlook, taker, size + 1))
}

fn Sharing.costs_the_same(
  self,
  other: Sharing,
  outlook: Outlook,
  taker: Taker,
  size: Size,
) -> Bool {
  supply = ceiling_alone(outlook)
  @excess_after(supply, taker, size) == other.excess_after(supply, taker, size)
}

// The least number under `most` that passes the test, or else `most`. Any larger one has to pass
// too. It's quickest if that's small.
fn least(most: Size, passes: fn(Size) -> Bool) -> Size {
  claim result <= most

  var low: Size = 0, high = most
  while low < high {
    guess = low + min(low, (high - low) / 2)
    if passes(guess) { high = guess } else { low = guess + 1 }
  }

  high
}
