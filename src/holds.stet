// An urgent order has no time to lose, so the line is held for it until its GET can arrive. That
// keeps other sites waiting, so holds that go unused mustn't add up.
import ./lags
import ./plan { Outlook }
import ./presence
import ./schedule { Place }
import ./state { NextRequest, Order, OrderKey, State, UnusedHold }
import ./terms { Terms }

// Returns the orders that would become urgent if this one were placed, which may include itself.
pub fn made_urgent(
  state: State,
  terms: Terms,
  now: Moment,
  line: [Place],
  key: OrderKey,
  order: Order,
) -> List<OrderKey> {
  outlook = schedule.outlook_at(state, terms, now)

  // One that got no hold was accepted for the slack that it had, which an earlier deadline takes.
  covered = line.filter(place => {
    place.deadline < order.deadline
      or presence.next_request(state, terms, now, place.key)?.status is not some(:expected)
  })

  already = Set.of(urgent_in(covered, outlook))
  orders = schedule.orders_with(state, [(key, order)])
  places = schedule.places_of(orders, terms.calendar.horizon_at(now))
  urgent = urgent_in(places, outlook).filter(other => other == key or not already.has(other))
  urgent + urgent_at_speeds(state, terms, now, places, other => other == key)
}

// Returns the orders that were just promised, if the sites' speeds make them urgent. They may then
// leave any other with no time to lose, so it also returns each one whose GET may be on its way.
pub fn urgent_at_speeds(
  state: State,
  terms: Terms,
  now: Moment,
  line: [Place],
  is_promised: fn(OrderKey) -> Bool,
) -> List<OrderKey> {
  if not state.has_speeds(terms) { return [] }
  all = schedule.sharing_of(state, terms, now, line)
  others = all.only(i => not is_promised(line[i].key))
  if not all.is_more_urgent_than(others, schedule.outlook_at(state, terms, now)) { return [] }
  line
    .map(place => place.key)
    .filter(key => is_promised(key) or presence.is_new(state, terms, now, key))
}

fn urgent_in(line: [Place], outlook: Outlook) -> List<OrderKey> {
  line.filter(place => outlook.is_urgent(place.due)).map(place => place.key)
}

// Holds the line for the orders that `placed` has made urgent, and returns whether it did. A site
// that has left a hold unused in this interval gets another only while nobody is behind.
pub fn hold(
  edit state: State,
  terms: Terms,
  now: Moment,
  line: [Place],
  placed: OrderKey,
  urgent: [OrderKey],
) -> Bool {
  (site, _) = placed
  interval = terms.calendar.interval_at(now)
  queue = schedule.queue_of(state, terms, now, line)
  if state.unused_holds.get(site)?.interval != interval {
    state.unused_holds.put(site, UnusedHold { order: placed, interval })
  } else if is_anyone_behind(state, terms, now, queue, site) {
    for key in urgent {
      if presence.next_request(state, terms, now, key)?.status is none | some(:expected) {
        state.requests.put(key, NextRequest { at: now, status: :expected })
      }
    }

    return false
  }

  for key in urgent {
    // A GET that's waiting already isn't overtaken.
    if presence.next_request(state, terms, now, key)?.status is some(:waiting) { continue }

    // With speeds, room is kept for one that's taking a piece, and for longer than a hold would.
    if state.has_speeds(terms) and presence.is_asking(state, terms, now + terms.grace(), key) {
      continue
    }

    at = max(state.requests.get(key)?.at else now, now)
    state.requests.put(key, NextRequest { at, status: :held })
  }

  true
}

// Holds the line for the orders that a fall has made urgent while their GETs may be on the way.
pub fn hold_after_fall(edit state: State, terms: Terms, now: Moment, line: [Place]) {
  unheld = Set.of(line.map(place => place.key).filter(key => {
    presence.is_new(state, terms, now, key)
      and presence.next_request(state, terms, now, key) is none
  }))

  urgent = urgent_in(line, schedule.outlook_at(state, terms, now))
    + urgent_at_speeds(state, terms, now, line, key => unheld.has(key))
  for _, keys in urgent.filter(key => unheld.has(key)).group_by(key => key.0) {
    _ = hold(edit state, terms, now, line, keys[0], keys)
  }
}

// Counts the order's hold as used, once its GET has had to wait or has had the last byte. Any
// sooner, and a site could earn each new hold by fetching a byte.
pub fn settle(edit state: State, key: OrderKey) {
  if state.unused_holds.get(key.0)?.order == key { state.unused_holds.remove(key.0) }
}

// Whether a piece is overdue for a GET, or for one that's expected from another site. Any GET in
// this interval counts, since a site that has paused may still make up the time.
fn is_anyone_behind(state: State, terms: Terms, now: Moment, queue: [OrderKey], site: Str) -> Bool {
  interval = terms.calendar.interval_at(now)
  first = queue.find_where(key => {
    request = state.requests.get(key) else return false
    if request.is_fetching() { return request.at >= interval.1 }
    key.0 != site and presence.next_request(state, terms, now, key) is not none
  }) else return false

  progress = terms.progress_at(now)
  ahead = schedule.ahead_of(state, terms, now, queue[..first])
  progress.now > state.meter(terms, interval).next_turn(progress, ahead)
}
