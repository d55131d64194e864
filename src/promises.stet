// Accepts or refuses a promise that reservations will be met in full. It may take a raise, and if
// it leaves an order no time to lose, that order has to be safe until its GET arrives.
import ./ceilings
import ./demands { Caution }
import ./holds
import ./pace { Meter }
import ./schedule { Place }
import ./state { Cause, Order, OrderKey, State }
import ./terms { Terms }
import ./unused

// An ORDER promises one order, and a change of speed promises all of its site's again. WHY and any
// hold name the first of them.
pub data Promise {
  orders: List<(OrderKey, Order)>,
  cause: Cause,
  urgent: List<OrderKey>,  // The orders, of any site, that it leaves with no time to lose.
} where orders.size > 0

// Saves the orders with any raise and hold that they need, and returns whether they can be
// promised. If not, discard the state.
pub fn accept(
  edit state: State,
  terms: Terms,
  now: Moment,
  line: [Place],
  promise: Promise,
) -> Bool {
  claim if (old state).is_within_free() { state.is_within_free() }
  claim state.is_explained_since(old state, terms)
  claim state.has_same_traffic_as(old state)
  claim identical(state.speeds, old state.speeds)

  Promise { orders, cause, urgent } = promise
  if not urgent.is_empty() {
    // This comes first, since a hold looks like a site that's waiting.
    skipped = unused.skipped_meter(state, terms, now, line)
    if holds.hold(edit state, terms, now, line, orders[0].0, urgent) {
      return reserve_with_margin(edit state, terms, now, promise, skipped)
    }
  }

  schedule.reserve(edit state, terms, now, orders, cause)
    and can_do_without_hold(state, terms, now, promise)
}

// An urgent promise can't count on the time that went unused, so that's given up unless the other
// orders need it. A raise may leave them needing less.
fn reserve_with_margin(
  edit state: State,
  terms: Terms,
  now: Moment,
  promise: Promise,
  skipped: Meter,
) -> Bool {
  line = schedule.places_of(
    schedule.orders_besides(state, promise.orders),
    terms.calendar.horizon_at(now),
  )
  others = schedule.demand_of(state, terms, now, line)
  caution = Caution { setback: unused.setback_to(skipped, terms, now), others }
  if not schedule.reserve(edit state, terms, now, promise.orders, promise.cause, caution) {
    return false
  }

  meter = unused.with_needed(state, terms, now, caution.others, skipped)
  state.record(terms, terms.calendar.interval_at(now), meter)
  true
}

// Whether any urgent orders could still be met, with a raise if need be, after others had taken all
// that they can before a GET arrives. What the other orders would lose anyway doesn't count.
fn can_do_without_hold(state: State, terms: Terms, now: Moment, promise: Promise) -> Bool {
  if promise.urgent.is_empty() { return true }

  outlook = schedule.outlook_at(state, terms, now)
  meter = state.meter(terms, terms.calendar.interval_at(now))
  overtaken = meter.overtaken(terms.progress_at(now), outlook.this_month.ceiling)

  (urgent, promised) = (Set.of(promise.urgent), Map.of_pairs(promise.orders))
  line = schedule.places_of(state.reserving_orders(), terms.calendar.horizon_at(now))
  goal = schedule.demand_of(state, terms, now, line).goal_for_urgent(
    unused.setback_to(overtaken, terms, now),
    is_urgent: i => urgent.has(line[i].key),
    is_promised: i => promised.has(line[i].key),
  )

  goal.is_met(ceilings.highest(outlook, terms.ceiling_limit()))
}
