// Changing a site's speed while it may have orders open. Each function edits a draft of the State,
// which is discarded if it fails.
import ./holds
import ./lags
import ./lanes
import ./presence
import ./promises
import ./refusal { Refusal }
import ./schedule { Place }
import ./state { NextRequest, Order, OrderKey, State }
import ./terms { LinkRate, Terms }

pub fn change(edit state: State, terms: Terms, now: Moment, site: Str, speed: LinkRate?) {
  claim if (old state).is_within_free() { state.is_within_free() }
  claim state.is_explained_since(old state, terms)
  claim state.has_same_traffic_as(old state)

  // **Higher speeds.** One that's no lower, or none, is always accepted and raises nothing.
  claim if not is_lower(speed, (old state).speeds.row(site)) {
    succeeds and identical(state.tariffs, old state.tariffs)
  }

  // So is any that `max_speed` stands in for.
  claim if terms.link > terms.max_speed and speed is some(rate) and rate >= terms.max_speed {
    succeeds and identical(state.tariffs, old state.tariffs)
  }

  claim if succeeds { state.speeds.row(site) == speed }

  // Any time that has been lost is judged by the speeds that it was lost at.
  _ = schedule.review(edit state, terms, now)
  before = state.speed_of(terms, site)
  if speed is some(own) { state.speeds.put(site, own) } else { state.speeds.remove(site) }
  rate = terms.speed_for(speed) else return leave_lane(edit state, site)
  if before is some(was) and rate >= was { return }

  // It's judged by the full reservations alone. The others then get back what still fits, with the
  // site's own last.
  partial = state.reserving_orders().filter(((_, order)) => order.is_short)
  for (key, order) in partial { state.orders.put(key, Order { ..order, reserved: 0 }) }

  skip_to_next_request(edit state, terms, now, site)
  promise_again(edit state, terms, now, site)
  for (key, order) in partial.sorted_by(((key, _)) => key.0 == site) {
    reserved = schedule.room_for(state, terms, now, key, order)
    state.orders.put(key, Order { ..order, reserved })
  }
}

spec fn is_lower(speed: LinkRate?, was: LinkRate?) -> Bool {
  speed is some(rate) and not (was is some(earlier) and rate >= earlier)
}

// A GET that's waiting for its lane is now only waiting for the link, so others give way to it.
fn leave_lane(edit state: State, site: Str) {
  for (key, request) in state.requests.all().under(site).to_list() {
    if request.status is :resting {
      state.requests.put(key, NextRequest { ..request, status: :waiting })
    }
  }
}

// A plan can't count on the lane until the site next asks, and its GETs may be asleep.
fn skip_to_next_request(edit state: State, terms: Terms, now: Moment, site: Str) {
  lane = lanes.lane_of(state, terms, now, site) else panic("it has just been given a speed")
  wakes = state.requests.all().under(site).values().filter_map(request => {
    if request.status is :waiting | :resting and request.at > now { request.at } else { none }
  })

  lanes.advance(edit state, now, site, lane, lane.distance_to(wakes.min() else now, now))
}

// Judges the site's reservations as if it had just ordered them.
fn promise_again(edit state: State, terms: Terms, now: Moment, site: Str) {
  claim if (old state).is_within_free() { state.is_within_free() }
  claim state.is_explained_since(old state, terms)
  claim state.has_same_traffic_as(old state)
  claim identical(state.speeds, old state.speeds)

  orders = state.reserving_orders()
  own = orders.filter(((key, _)) => key.0 == site)
  if own.is_empty() { return }
  for (key, _) in own {
    if not presence.is_being_fetched(state, terms, now, key) { lags.excuse(edit state, key, now) }
  }

  line = schedule.places_of(orders, terms.calendar.horizon_at(now))
  urgent = holds.urgent_at_speeds(state, terms, now, line, key => key.0 == site)
  promise = promises.Promise { orders: own, cause: :speed, urgent }
  if not promises.accept(edit state, terms, now, line, promise) { fail Refusal.late }
}
