// What the operator has agreed with the carrier, and has chosen.
import ./calendar { Calendar, Month }

pub data Terms { calendar: Calendar, free: Size? }

// The carrier ignores the busiest 5% of a month's intervals, unless the operator says otherwise.
pub fn Terms.free_in(self, month: Month) -> Size { @free else (@calendar.intervals_in(month) / 20) }
