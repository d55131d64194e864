// What the operator has agreed with the carrier, and has chosen.
import ./billing { Price }
import ./calendar { Calendar, Month }
import ./pace { Progress }

// These are in bytes a second.
pub type Rate = Int where 1 <= it <= 100_000_000_000
pub type LinkRate = Int where 1_000 <= it <= 100_000_000_000  // The origin's link, or a site's.

pub const default_max_speed: LinkRate = 400_000_000

pub data Terms {
  calendar: Calendar,
  free: Size?,
  price: Price,
  link: LinkRate,
  ceiling: Rate,
  max_ceiling: Rate?,
  max_speed: LinkRate = default_max_speed,  // What the machine can send to one site.
}

// The terms of one month, which are saved with its first traffic. Its ceiling is in bytes an
// interval.
pub data Tariff { free: Size, price: Price, ceiling: Size }

// The carrier ignores the busiest 5% of a month's intervals, unless the operator says otherwise.
pub fn Terms.new_tariff(self, month: Month) -> Tariff {
  Tariff {
    free: @free else (@calendar.intervals_in(month) / 20),
    price: @price,
    ceiling: @per_interval(@ceiling),
  }
}

// The speed that a site is held to, given the one that it has set. With none, it's the link's.
pub fn Terms.speed_for(self, own: LinkRate?) -> LinkRate? {
  if @link <= @max_speed { own } else { min(own else @max_speed, @max_speed) }
}

fn Terms.per_interval(self, rate: Rate) -> Size { rate * @calendar.seconds }

// The position of an interval's end.
pub fn Terms.end(self) -> Size { @per_interval(@link) }

// The most that a plan expects of one interval.
pub fn Terms.peak(self) -> Size { pace.peak_of(@end()) }

// The most that a month's ceiling can be raised to.
pub fn Terms.ceiling_limit(self) -> Size { min(@per_interval(@max_ceiling else @link), @peak()) }

pub fn Terms.progress_at(self, now: Moment) -> Progress {
  Progress { now: @link * @calendar.ms_into_interval(now) / 1000, end: @end() }
}

// How long it is from `now` until a position in the same interval.
pub fn Terms.time_until(self, now: Moment, position: Size) -> Duration {
  Duration.from_ms((position * 1000).ceil_div(@link) - @calendar.ms_into_interval(now))
}

// How long after its time a request is still expected. It's an eighth of the margin.
pub fn Terms.grace(self) -> Duration { Duration.from_seconds(@calendar.seconds) / 80 }

pub fn Terms.margin(self) -> Duration { Duration.from_seconds(@calendar.seconds) / 10 }

// How long a plan allows for that many bytes.
pub fn Terms.planned_time(self, size: Size) -> Duration {
  1us * (size.mul_div(@calendar.seconds * 1_000_000, @peak(), :ceiling) else panic("it's a piece"))
}

pub fn Terms.step(self) -> Duration { Duration.from_seconds(@calendar.seconds) / pace.steps }
