// Gives up time that has gone unused in the current interval.
//
// The pacer can make up a tenth of an interval, but a plan that counted on that would leave a
// punctual site no margin. So before a new promise or a fall, it's only kept for orders that need
// it already.
import ./demands { Demand, Setback }
import ./pace { Meter }
import ./presence
import ./schedule { Place }
import ./state { OrderKey, State }
import ./terms { Terms }

pub fn setback_to(meter: Meter, terms: Terms, now: Moment) -> Setback {
  Setback { used: meter.bytes, reach: meter.reach(terms.progress_at(now)) }
}

// The current interval's meter, once it has given up the time that no punctual site can be using.
pub fn skipped_meter(state: State, terms: Terms, now: Moment, line: [Place]) -> Meter {
  var meter = state.meter(terms, terms.calendar.interval_at(now))
  queue = schedule.queue_of(state, terms, now, line)
  meter.skip_unused(terms.progress_at(now), lag_of(state, terms, now, queue))
  meter
}

// The `skipped` meter, with as much of that time as the demand can't do without. An order that's
// behind may need some of it whatever the ceilings are.
pub fn with_needed(
  state: State,
  terms: Terms,
  now: Moment,
  demand: Demand,
  take skipped: Meter,
) -> Meter {
  claim result.bytes == (old skipped).bytes

  left = demand.after(schedule.outlook_at(state, terms, now), setback_to(skipped, terms, now))
  skipped.take_back(terms.progress_at(now), left.reach)
  skipped
}

// A fall leaves no slack, so a site that's fetching or about to needs the margin to catch up in.
// Returns the meter that leaves it all that can be spared, or none if there's no such site.
pub fn meter_for_fall(state: State, terms: Terms, now: Moment, line: [Place]) -> Meter? {
  claim if result is some(meter) {
    meter.bytes == (state.intervals.row(terms.calendar.interval_at(now))?.bytes else 0)
  }

  is_awaited = line.any(place => {
    presence.next_request(state, terms, now, place.key) is not none
      or presence.is_new(state, terms, now, place.key)
  })

  if not is_awaited { return none }
  demand = schedule.demand_of(state, terms, now, line)
  with_needed(state, terms, now, demand, skipped_meter(state, terms, now, line))
}

// How far behind the pacer may be with every site in the queue on time. A site that's waiting may
// have been further back when it was told to.
fn lag_of(state: State, terms: Terms, now: Moment, queue: [OrderKey]) -> Size {
  progress = terms.progress_at(now)
  if schedule.ahead_of(state, terms, now, queue).is_any_waiting { return progress.longest_lag() }
  last = queue.find_last_where(key => presence.next_request(state, terms, now, key) is not none)
    else return 0
  progress.lag_for(schedule.ahead_of(state, terms, now, queue[..last]))
}
