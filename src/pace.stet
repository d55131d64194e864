// Spreads an interval's bytes over its length.
//
// A *position* is a time in an interval, measured by how many bytes the link could have carried
// since the interval began. In that unit, sending at full speed needs no rounding.
import ./plan { Mode }

pub const max_piece_size = 1 << 20

// A small allowance is still cut into this many pieces, so that it's spread out.
const min_pieces = 10

fn piece_size(limit: Size) -> Size { min(limit.ceil_div(min_pieces), max_piece_size) }

// The positions of the present and of the interval's end.
pub data Progress { now: Size, end: Size } where now < end

// Nothing is planned for the last tenth of an interval, which is for catching up.
pub fn peak_of(end: Size) -> Size { end - end / 10 }

pub fn Progress.peak(self) -> Size { peak_of(@end) }

fn Progress.margin(self) -> Size { @end - @peak() }

// A site can't take a piece faster than its speed, and others may have to be served beside it. So
// where speeds matter, a piece only has its share of the next *step*, which is a fortieth of an
// interval, and of any time since it came due.
pub const steps = 40

pub fn Progress.short_piece(self, limit: Size, due: Size) -> Size {
  overdue = limit.mul_div(max(@now - due, 0), @end, :floor) else never
  min(limit.ceil_div(steps) + overdue, piece_size(limit))
}

// What has been sent in one interval.
pub data Meter {
  bytes: Size = 0,
  resent: Size = 0,    // How many of those bytes had been released before.
  by_site: Size = 0,   // How many were also counted for their sites, which older builds didn't do.
  paced_to: Size = 0,  // The position at which the next piece is due.
  end: Size? = none,   // The position of the interval's end, on the link that it was paced for.
}

// Returns the meter for a link on which the interval ends at that position. A restart may have
// changed the link's speed, which changes what a position means.
pub fn Meter.for_link(self, end: Size) -> Meter {
  claim result.bytes == @bytes and result.by_site == @by_site

  paced_to =
    @paced_to.mul_div(end, @end else end, :floor) else panic("a position is in its interval")
  Meter { ..self, paced_to, end }
}

// Where sending has got to. Time that went unused can be made up, but only as much as the margin.
pub fn Meter.position(self, progress: Progress) -> Size {
  max(@paced_to, progress.now - progress.margin())
}

// What a plan can expect of the rest of the interval, at full speed.
pub fn Meter.reach(self, progress: Progress) -> Size {
  max(progress.peak() - @position(progress), 0)
}

// Gives up the time that went unused, so that a new plan has the margin to catch up in. The time
// for which the line's delays hold a site back isn't unused, so `lag` of it is kept.
pub fn Meter.skip_unused(edit self, progress: Progress, lag: Size) {
  @paced_to = max(@paced_to, progress.now - lag)
}

// Takes back any of that time which it needs to have this much `reach`.
pub fn Meter.take_back(edit self, progress: Progress, reach: Size) {
  if reach > @reach(progress) { @paced_to = progress.peak() - reach }
}

// Gives up the rest of the interval, as the last piece under the ceiling does when it's paced.
pub fn Meter.skip_to_end(edit self, progress: Progress) {
  @paced_to = max(@paced_to, progress.peak())
}

// The worst that it can be once others have had every piece that comes due in the next eighth of
// the margin. The last of them may run on past that.
pub fn Meter.overtaken(self, progress: Progress, ceiling: Size) -> Meter {
  (position, reach) = (@position(progress), @reach(progress))
  if reach == 0 { return self }

  passed = (progress.now + progress.margin().ceil_div(8) - position).clamp(0, reach)
  allowance = max(ceiling - @bytes, 0)
  paced = allowance.mul_div(passed, reach, :ceiling) else never
  size = min(paced + piece_size(ceiling), allowance)
  share = if size == 0 { 0 } else { reach.mul_div(size, allowance, :ceiling) else never }
  paced_to = position + max(share, passed + piece_size(progress.end))
  Meter { ..self, bytes: @bytes + size, paced_to }
}

// The orders that are ahead of one in the line.
pub data Ahead {
  orders: Size = 0,
  fetching: Size = 0,            // How many of them are waiting for a piece, or taking one.
  is_any_waiting: Bool = false,  // Whether any is waiting, or has the line held for it.
}

// How long a due piece is left for the orders ahead. So the first in line gets all that it can
// take, and what it leaves isn't wasted. The delay stays within half of the margin, so each order
// adds less than the last. Those that are being fetched also count by themselves, so that idle
// ones can't use up a site's time for taking a piece.
fn Progress.delay_for(self, ahead: Ahead) -> Size {
  (@delay_for_count(ahead.orders) + @delay_for_count(ahead.fetching)) / 2
}

fn Progress.delay_for_count(self, count: Size) -> Size {
  (@margin() / 2).mul_div(count, count + 1, :floor) else never
}

// How far behind the present a site can be when it's on time, with those orders ahead of it.
pub fn Progress.lag_for(self, ahead: Ahead) -> Size { @delay_for(ahead) + @margin() / 8 }

// The same, for any place in the line. It leaves an eighth of the margin for giving way.
pub fn Progress.longest_lag(self) -> Size { @margin() * 5 / 8 }

// The position from which an order may have the next piece.
pub fn Meter.next_turn(self, progress: Progress, ahead: Ahead) -> Size {
  min(@paced_to + progress.delay_for(ahead), progress.end)
}

// Delays alone can't keep the line in order. Far back they're too close together, and an order's
// place may change while it sleeps. So an order also gives way to one ahead that's waiting.
// This returns when to try again, or none if giving way any longer could lose time for good.
fn Meter.give_way_until(self, progress: Progress) -> Size? {
  latest = min(@paced_to + progress.margin() * 3 / 4, progress.end)
  if progress.now >= latest { return none }
  min(progress.now + progress.margin().ceil_div(8), latest)
}

// Returns the position at which an order should ask again, or none if it's that order's turn.
pub fn Meter.wait_until(self, progress: Progress, ahead: Ahead) -> Size? {
  due = @next_turn(progress, ahead)
  if progress.now < due { return due }
  if ahead.is_any_waiting { @give_way_until(progress) } else { none }
}

// Records a piece of up to `wanted` bytes and returns its size, or none if there's no room for one.
pub fn Meter.take_piece(
  edit self,
  progress: Progress,
  mode: Mode,
  ceiling: Size,
  wanted: Size,
) -> Size? {
  require wanted > 0

  claim if result is some(size) {
    1 <= size <= wanted and @bytes == old @bytes + size
  } else {
    self == old self
  }

  // **The ceiling.** No ordinary piece takes an interval over it.
  claim if result is not none and mode is :ordinary { @bytes <= ceiling }

  position = @position(progress)
  (limit, allowance) = match mode {
    :ordinary => (Int(ceiling), ceiling - @bytes)
    :burst => (Int(progress.end), progress.end - position)
  }

  room = min(allowance, progress.end - position)
  if room <= 0 { return none }

  // A piece takes its share of the time that's left, but never less than the link needs for it.
  size = min(min(wanted, room), piece_size(limit))
  share = @reach(progress).mul_div(size, allowance, :floor) else never
  @paced_to = position + max(size, share)
  @bytes += size
  size
}
