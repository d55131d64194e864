// Judges raises, falls, refusals and bursts from the orders and the recorded intervals alone. It
// shares no code with the planner, so that one mistake can't be in both.
//
// Times are in milliseconds since `opening`. The link carries a byte in each.
import time
import ./pairs
import ./state { Explanation }

pub const interval_ms = 10_000
pub const planned_ms = 9_000  // Plans count on nine tenths of an interval.
pub const margin_ms = interval_ms - planned_ms
const intervals_in_january = 6

pub fn opening() -> Moment {
  time.parse("2027-01-31T23:59:00Z") else panic("that's a time")
}

pub fn ms_of(moment: Moment) -> Int { (moment - opening()).ms() }

// January is 0 and February is 1.
pub fn month_number(interval: Int) -> Int {
  if interval < intervals_in_january { 0 } else { 1 }
}

// The bytes that one order is still owed.
pub data Promise { bytes: Int, deadline: Int }

// How things stood when the server made a decision.
pub data Books {
  now: Int,
  room: Int,               // What the rest of the current interval could carry at full speed.
  volumes: Map<Int, Int>,  // The bytes that the carrier has seen in each interval.
  ceilings: [Int; 2],
  free: Int,
  promises: List<Promise>,
}

// The interval from which free ones are spent. Spending them any later meets no more deadlines.
type FirstBurst = this_interval | next_interval | no_interval

fn Books.current(self) -> Int { @now / interval_ms }

// Not counting the current interval as spent.
fn Books.free_left(self, month: Int) -> Int {
  @free - @volumes.count((interval, bytes) => {
    interval < @current() and month_number(interval) == month and bytes > @ceilings[month]
  })
}

// Sends all that it may in each interval that ends by the deadline, and returns the total. Returns
// none if the carrier wouldn't ignore the current interval.
fn Books.most_by(self, deadline: Int, first_burst: FirstBurst) -> Int? {
  var free_left = [@free_left(0), @free_left(1)], total = 0
  for interval in @current()..deadline / interval_ms {
    month = month_number(interval)
    is_current = interval == @current()
    room = if is_current { @room } else { planned_ms }
    under_ceiling = @ceilings[month] - (@volumes.get(interval) else 0)
    may_burst = first_burst is :this_interval or (first_burst is :next_interval and not is_current)
    if may_burst and free_left[month] > 0 {
      free_left[month] -= 1
      total += room
    } else {
      if under_ceiling < 0 { return none }
      total += min(under_ceiling, room)
    }
  }

  total
}

fn Books.due_by(self, deadline: Int) -> Int {
  @promises.filter(promise => promise.deadline <= deadline).sum(promise => promise.bytes)
}

fn Books.can_keep_from(self, first_burst: FirstBurst) -> Bool {
  @promises.all(promise => {
    @most_by(promise.deadline, first_burst) is some(most) and @due_by(promise.deadline) <= most
  })
}

pub fn Books.can_keep_promises(self) -> Bool {
  FirstBurst.all.any(first_burst => @can_keep_from(first_burst))
}

// What the promises need of the room, but no less than `least`. An order that's behind may need
// time that went unused.
pub fn Books.room_needed(self, least: Int) -> Int {
  pairs.lowest(least, @room, room => Books { ..self, room }.can_keep_promises())
}

// The least that the ceiling alone would leave over, at any deadline from `first` on, if each one
// came an interval earlier.
pub fn Books.spare_from(self, first: Int) -> Int {
  spares = @promises.filter(promise => promise.deadline >= first).map(promise => {
    var total = 0
    for interval in @current()..promise.deadline / interval_ms - 1 {
      room = if interval == @current() { @room } else { planned_ms }
      total += (@ceilings[month_number(interval)] - (@volumes.get(interval) else 0)).clamp(0, room)
    }

    total - @due_by(promise.deadline)
  })

  spares.min() else panic("something is due then")
}

// The books with no ceiling under `level`.
pub fn Books.raised_to(self, level: Int) -> Books {
  Books { ..self, ceilings: [max(@ceilings[0], level), max(@ceilings[1], level)] }
}

// Rule 3: the old ceilings weren't enough, the new ones are, and a byte less wouldn't be.
pub fn Books.check_raise(self, raised: [Int; 2]) {
  expect not @can_keep_promises()
  expect Books { ..self, ceilings: raised }.can_keep_promises()

  lower = [max(@ceilings[0], raised[0] - 1), max(@ceilings[1], raised[1] - 1)]
  expect not Books { ..self, ceilings: lower }.can_keep_promises()
}

// Whether the carrier ignores every interval that's over its ceiling.
pub fn is_within_free(volumes: Map<Int, Int>, ceilings: [Int; 2], free: Int) -> Bool {
  [0, 1].all(
    month => free >= volumes.count((interval, bytes) => {
      month_number(interval) == month and bytes > ceilings[month]
    })
  )
}

// Rules 2 and 11: no ceiling has gone too far down, and a past month's hasn't moved. Returns the
// ceilings that mustn't be enough, which have a byte less in one month.
pub fn check_fall(
  current: Int,
  volumes: Map<Int, Int>,
  free: Int,
  start: Int,
  was: [Int; 2],
  fallen: [Int; 2],
) -> List<[Int; 2]> {
  expect [0, 1].all(month => start <= fallen[month] <= was[month])
  expect is_within_free(volumes, fallen, free)

  var lower: List<[Int; 2]> = [[fallen[0], fallen[1] - 1]]
  if month_number(current) == 0 {
    lower.push([fallen[0] - 1, fallen[1]])
  } else {
    expect fallen[0] == was[0]
  }

  lower.filter(
    less => less.all(ceiling => ceiling >= start) and is_within_free(volumes, less, free)
  )
}

// Rule 12: each number that WHY gives is true.
pub fn Books.check_explanation(self, month: Int, why: Explanation) {
  :raise(raise) = why.reason else panic("only a CLOSE lowers a ceiling")
  deadline = ms_of(raise.deadline)
  expect (ms_of(why.at), why.from, raise.free_left) == (@now, @ceilings[month], @free_left(month))
  expect @promises.any(promise => promise.deadline == deadline)
  expect raise.needed == @due_by(deadline)
  expect [FirstBurst.this_interval, :next_interval].any(
    first_burst => @most_by(deadline, first_burst) == raise.possible
  )
}

// Rules 2 and 6: if this piece spends the current interval, one was left, and it was needed.
pub fn Books.check_piece(self, size: Int, is_reserved: Bool) {
  month = month_number(@current())
  used = @volumes.get(@current()) else 0
  if used <= @ceilings[month] < used + size {
    expect is_reserved and @free_left(month) > 0
    expect not @can_keep_from(:no_interval)
  }
}
