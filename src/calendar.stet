// How the carrier divides time. Months are in UTC, and each is cut into intervals of one length.
import time

pub type IntervalSeconds = Int
  where 1 <= it <= 3600 and 86_400 % it == 0, "has to be an hour at most, and divide a day evenly"

// A month is known by its first day.
pub type Month = time.Date

pub data Calendar { seconds: IntervalSeconds }

// An interval is known by its month and the moment at which it starts.
pub type Interval = (Month, Moment)

pub fn month_of(moment: Moment) -> Month { time.date(moment).with_day(1) }

// A different number for each month, such as 20270301.
pub fn month_number(month: Month) -> Int { (Int(month.year) * 100 + month.month) * 100 + month.day }

pub fn month_after(month: Month) -> Month {
  claim result != month

  month.plus_months(1) else panic("the clock is before the year 9999")
}

pub fn Calendar.interval_at(self, moment: Moment) -> Interval {
  (month_of(moment), moment - Duration.from_ms(@ms_into_interval(moment)))
}

pub fn Calendar.ms_into_interval(self, moment: Moment) -> Size {
  moment.ms().floor_mod(@seconds * 1000)
}

pub fn Calendar.intervals_in(self, month: Month) -> Size {
  time.days_in_month(month.year, month.month) * (86_400 / @seconds)
}

// A deadline, as the whole intervals between the current one and it.
pub data Distance { this_month: Size, next_month: Size }

// Leaves out the last of those intervals, or returns none if there isn't one.
pub fn Distance.less_one(self) -> Distance? {
  if @next_month > 0 { return Distance { ..self, next_month: @next_month - 1 } }
  Distance { ..self, this_month: try Size.of(@this_month - 1) }
}

// The time that plans cover, which is from the end of the current interval to the end of next
// month.
pub type Horizon {
  start: Moment,
  month_end: Moment,
  pub readonly end: Moment,
  seconds: IntervalSeconds,
}

pub fn Calendar.horizon_at(self, now: Moment) -> Horizon {
  (month, start) = @interval_at(now)
  next_month = month_after(month)
  Horizon {
    start: start + Duration.from_seconds(@seconds),
    month_end: next_month.start_of_day(),
    end: month_after(next_month).start_of_day(),
    seconds: @seconds,
  }
}

// Returns none if the deadline comes before the current interval ends.
pub fn Horizon.distance_to(self, deadline: Moment) -> Distance? {
  if deadline < @start { return none }
  Distance {
    this_month: @intervals_between(@start, min(deadline, @month_end)),
    next_month: @intervals_between(@month_end, min(deadline, @end)),
  }
}

fn Horizon.intervals_between(self, from: Moment, to: Moment) -> Size {
  max((to - from).seconds() / @seconds, 0)
}
