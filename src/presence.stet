// Says whether an order's site is there. A site is silent between two requests, so each answer has
// a time limit. The *grace* is an eightieth of an interval, and the *margin* is a tenth.
//
//   Question          Holds for           Counted from
//   next_request      the grace           when a GET should next ask, or an urgent order was placed
//   is_being_fetched  the grace           when a GET should next ask
//   is_asking         the margin          when a GET should next ask
//                     or else the grace   when the line was held for the order
//   is_new            the grace           when the order was placed, or its site last kept up
import ./state { NextRequest, OrderKey, State }
import ./terms { Terms }

// Returns none if no request is expected, or the order's site is overdue.
pub fn next_request(state: State, terms: Terms, now: Moment, key: OrderKey) -> NextRequest? {
  request = try state.requests.get(key)
  if now < request.at + terms.grace() { request } else { none }
}

// Whether a GET is under way, and on time.
pub fn is_being_fetched(state: State, terms: Terms, now: Moment, key: OrderKey) -> Bool {
  next_request(state, terms, now, key) is some(request) and request.is_fetching()
}

// Whether the line is held for the order, or its GET is no later than could be made up.
pub fn is_asking(state: State, terms: Terms, now: Moment, key: OrderKey) -> Bool {
  request = state.requests.get(key) else return false
  match request.status {
    :expected => false
    :held => now < request.at + terms.grace()
    :waiting | :resting | :taking => now < request.at + terms.margin()
  }
}

// Whether the order has no GET, but one may be on the way.
pub fn is_new(state: State, terms: Terms, now: Moment, key: OrderKey) -> Bool {
  state.kept_up.get(key) is some(placed)
    and now < placed + terms.grace()
    and not is_being_fetched(state, terms, now, key)
}
