// How the carrier divides time. Months are in UTC, and each is cut into intervals of one length.
import time

pub type IntervalSeconds = Int
  where 1 <= it <= 3600 and 86_400 % it == 0, "has to be an hour at most, and divide a day evenly"

// A month is known by its first day.
pub type Month = time.Date

pub data Calendar { seconds: IntervalSeconds }

// An interval is known by its month and the moment at which it starts.
pub type Interval = (Month, Moment)

pub fn month_of(moment: Moment) -> Month { time.date(moment).with_day(1) }

pub fn Calendar.interval_at(self, moment: Moment) -> Interval {
  (month_of(moment), moment - Duration.from_ms(@ms_into_interval(moment)))
}

pub fn Calendar.ms_into_interval(self, moment: Moment) -> Size {
  moment.ms().floor_mod(@seconds * 1000)
}

pub fn Calendar.intervals_in(self, month: Month) -> Size {
  time.days_in_month(month.year, month.month) * (86_400 / @seconds)
}

expect Calendar { seconds: 300 }.intervals_in(time.Date { year: 2027, month: 4, day: 1 }) == 8640
expect Calendar { seconds: 300 }.intervals_in(time.Date { year: 2028, month: 2, day: 1 }) == 8352
