// Spreads an interval's bytes over its length.
//
// A *position* is a time in an interval, measured by how many bytes the link could have carried
// since the interval began. In that unit, sending at full speed needs no rounding.

pub const max_piece_size = 1 << 20

// A small allowance is still cut into this many pieces, so that it's spread out.
const min_pieces = 10

// The positions of the present and of the interval's end.
pub data Progress { now: Size, end: Size } where now < end

// Nothing is planned for the last tenth of an interval, which is for catching up.
pub fn peak_of(end: Size) -> Size { end - end / 10 }

pub fn Progress.peak(self) -> Size { peak_of(@end) }

fn Progress.margin(self) -> Size { @end - @peak() }

// What has been sent in one interval.
pub data Meter {
  bytes: Size = 0,
  resent: Size = 0,    // How many of those bytes had been released before.
  paced_to: Size = 0,  // The position at which the next piece is due.
}

// Where sending has got to. Time that went unused can be made up, but only as much as the margin.
fn Meter.position(self, progress: Progress) -> Size {
  max(@paced_to, progress.now - progress.margin())
}

pub type Turn = send(size: Size) | wait(position: Size)

// Records a piece of up to `wanted` bytes, or says when to ask again.
pub fn Meter.take_turn(edit self, progress: Progress, ceiling: Size, wanted: Size) -> Turn {
  require wanted > 0

  // **The ceiling.** No piece takes an interval over it.
  claim if result is :send(size) {
    1 <= size <= wanted and @bytes == old @bytes + size and @bytes <= ceiling
  } else {
    self == old self
  }

  position = @position(progress)
  allowance = ceiling - @bytes
  room = min(allowance, progress.end - position)
  if room <= 0 { return :wait(progress.end) }
  if progress.now < @paced_to { return :wait(@paced_to) }

  size = min(min(wanted, room), min(ceiling.ceil_div(min_pieces), max_piece_size))
  even_share = max(progress.peak() - position, 0).mul_div(size, allowance, :floor) else never
  @paced_to = position + max(size, even_share)
  @bytes += size
  :send(size)
}
