// Accepts or refuses a promise that reservations will be met in full.
import ./ceilings
import ./demands { Caution, Demand }
import ./holds
import ./schedule { Place }
import ./state { Cause, Order, OrderKey, State }
import ./terms { Terms }
import ./unused

// An order that's to be saved, and the orders that this makes `urgent`. For a change of speed, it
// stands for all of its site's.
pub data Promise { key: OrderKey, order: Order, cause: Cause, urgent: List<OrderKey> }

fn Promise.is_for(self, key: OrderKey) -> Bool {
  if @cause is :speed { key.0 == @key.0 } else { key == @key }
}

// What's reserved by the orders that it isn't for.
fn Promise.others(self, state: State, terms: Terms, now: Moment) -> Demand {
  orders = state.reserving_orders().filter(((key, _)) => not @is_for(key))
  schedule.demand_of(state, terms, now, schedule.places_of(orders, terms.calendar.horizon_at(now)))
}

// Saves the order with any raise and hold that it needs, and returns whether it can be promised. If
// not, discard the state.
pub fn accept(
  edit state: State,
  terms: Terms,
  now: Moment,
  line: [Place],
  promise: Promise,
) -> Bool {
  claim if (old state).is_within_free() { state.is_within_free() }
  claim state.is_explained_since(old state, terms)
  claim state.has_same_traffic_as(old state)
  claim identical(state.speeds, old state.speeds)

  Promise { key, order, cause, urgent } = promise
  if urgent.is_empty() {
    return schedule.reserve(edit state, terms, now, key, order, cause)
  }

  skipped = unused.skipped_meter(state, terms, now, line)
  if not holds.hold(edit state, terms, now, line, key, urgent) {
    return schedule.reserve(edit state, terms, now, key, order, cause)
      and can_do_without(state, terms, now, promise)
  }

  // It can't count on the time that went unused, so that's given up unless the others need it. A
  // raise may leave them needing less.
  interval = terms.calendar.interval_at(now)
  others = promise.others(state, terms, now)
  state.record(terms, interval, unused.with_needed(state, terms, now, others, skipped))
  caution = Caution { setback: unused.setback_to(skipped, terms, now), others }
  if not schedule.reserve(edit state, terms, now, key, order, cause, caution) { return false }
  state.record(terms, interval, unused.with_needed(state, terms, now, others, skipped))
  true
}

// Whether the urgent orders could still be met, with a raise if need be, after others had taken all
// that they can before a GET arrives. What the other orders would lose anyway doesn't count.
fn can_do_without(state: State, terms: Terms, now: Moment, promise: Promise) -> Bool {
  outlook = schedule.outlook_at(state, terms, now)
  meter = state.meter(terms, terms.calendar.interval_at(now))
  overtaken = meter.overtaken(terms.progress_at(now), outlook.this_month.ceiling)

  urgent = Set.of(promise.urgent)
  line = schedule.places_of(state.reserving_orders(), terms.calendar.horizon_at(now))
  goal = schedule.demand_of(state, terms, now, line).goal_for_urgent(
    unused.setback_to(overtaken, terms, now),
    is_urgent: i => urgent.has(line[i].key),
    is_promised: i => promise.is_for(line[i].key),
  )

  goal.is_met(ceilings.highest(outlook, terms.ceiling_limit()))
}
