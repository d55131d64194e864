// An urgent order has no time to lose, so the line is held for it until its GET can arrive. That
// keeps other sites waiting, so holds that go unused mustn't add up.
import ./ceilings
import ./demands { Caution, Demand, Setback }
import ./lags
import ./pace { Meter }
import ./plan { Outlook }
import ./presence
import ./schedule { Place }
import ./state { Cause, NextRequest, Order, OrderKey, State, UnusedHold }
import ./terms { Terms }

// Returns the orders that would become urgent if this one were placed, which may include itself.
pub fn made_urgent(
  state: State,
  terms: Terms,
  now: Moment,
  line: [Place],
  key: OrderKey,
  order: Order,
) -> List<OrderKey> {
  outlook = schedule.outlook_at(state, terms, now)

  // One that got no hold was accepted for the slack that it had, which an earlier deadline takes.
  covered = line.filter(place => {
    place.deadline < order.deadline
      or presence.next_request(state, terms, now, place.key)?.status is not some(:expected)
  })

  already = Set.of(urgent_in(covered, outlook))
  orders = schedule.orders_with(state, key, order)
  places = schedule.places_of(orders, terms.calendar.horizon_at(now))
  urgent = urgent_in(places, outlook).filter(other => other == key or not already.has(other))
  urgent + urgent_at_speeds(state, terms, now, places, other => other == key)
}

// Returns the orders that were just promised, if the sites' speeds make them urgent. They may then
// leave any other with no time to lose, so it also returns each one whose GET may be on its way.
pub fn urgent_at_speeds(
  state: State,
  terms: Terms,
  now: Moment,
  line: [Place],
  is_promised: fn(OrderKey) -> Bool,
) -> List<OrderKey> {
  if not state.has_speeds(terms) { return [] }
  all = schedule.sharing_of(state, terms, now, line)
  others = all.only(i => not is_promised(line[i].key))
  if not all.is_more_urgent_than(others, schedule.outlook_at(state, terms, now)) { return [] }
  line
    .map(place => place.key)
    .filter(key => is_promised(key) or presence.is_new(state, terms, now, key))
}

fn urgent_in(line: [Place], outlook: Outlook) -> List<OrderKey> {
  line.filter(place => outlook.is_urgent(place.due)).map(place => place.key)
}

// An order that's to be saved, and the orders that this makes `urgent`. For a change of speed, it
// stands for all of its site's.
pub data Promise { key: OrderKey, order: Order, cause: Cause, urgent: List<OrderKey> }

fn Promise.is_for(self, key: OrderKey) -> Bool {
  if @cause is :speed { key.0 == @key.0 } else { key == @key }
}

// What's reserved by the orders that it isn't for.
fn Promise.others(self, state: State, terms: Terms, now: Moment) -> Demand {
  orders = state.reserving_orders().filter(((key, _)) => not @is_for(key))
  schedule.demand_of(state, terms, now, schedule.places_of(orders, terms.calendar.horizon_at(now)))
}

// Saves the order with any raise and hold that it needs, and returns whether it can be promised. If
// not, discard the state.
pub fn accept(
  edit state: State,
  terms: Terms,
  now: Moment,
  line: [Place],
  promise: Promise,
) -> Bool {
  claim if (old state).is_within_free() { state.is_within_free() }
  claim state.is_explained_since(old state, terms)
  claim state.has_same_traffic_as(old state)
  claim identical(state.speeds, old state.speeds)

  Promise { key, order, cause, urgent } = promise
  if urgent.is_empty() {
    return schedule.reserve(edit state, terms, now, key, order, cause)
  }

  skipped = without_unused(state, terms, now, line)
  if not hold(edit state, terms, now, line, key, urgent) {
    return schedule.reserve(edit state, terms, now, key, order, cause)
      and can_do_without(state, terms, now, promise)
  }

  // It can't count on the time that went unused, so that's given up unless the others need it. A
  // raise may leave them needing less.
  interval = terms.calendar.interval_at(now)
  others = promise.others(state, terms, now)
  state.record(terms, interval, with_needed(state, terms, now, others, skipped))
  caution = Caution { setback: setback_to(skipped, terms, now), others }
  if not schedule.reserve(edit state, terms, now, key, order, cause, caution) { return false }
  state.record(terms, interval, with_needed(state, terms, now, others, skipped))
  true
}

fn setback_to(meter: Meter, terms: Terms, now: Moment) -> Setback {
  Setback { used: meter.bytes, reach: meter.reach(terms.progress_at(now)) }
}

// Holds the line for the orders that `placed` has made urgent, and returns whether it did. A site
// that has left a hold unused in this interval gets another only while nobody is behind.
fn hold(
  edit state: State,
  terms: Terms,
  now: Moment,
  line: [Place],
  placed: OrderKey,
  urgent: [OrderKey],
) -> Bool {
  (site, _) = placed
  interval = terms.calendar.interval_at(now)
  queue = schedule.queue_of(state, terms, now, line)
  if state.unused_holds.get(site)?.interval != interval {
    state.unused_holds.put(site, UnusedHold { order: placed, interval })
  } else if is_anyone_behind(state, terms, now, queue, site) {
    for key in urgent {
      if presence.next_request(state, terms, now, key)?.status is none | some(:expected) {
        state.requests.put(key, NextRequest { at: now, status: :expected })
      }
    }

    return false
  }

  for key in urgent {
    // A GET that's waiting already isn't overtaken.
    if presence.next_request(state, terms, now, key)?.status is some(:waiting) { continue }

    // With speeds, room is kept for one that's taking a piece, and for longer than a hold would.
    if state.has_speeds(terms) and presence.is_asking(state, terms, now + terms.grace(), key) {
      continue
    }

    at = max(state.requests.get(key)?.at else now, now)
    state.requests.put(key, NextRequest { at, status: :held })
  }

  true
}

// The current interval's meter, once it has given up the time that no punctual site can be using.
fn without_unused(state: State, terms: Terms, now: Moment, line: [Place]) -> Meter {
  var meter = state.meter(terms, terms.calendar.interval_at(now))
  queue = schedule.queue_of(state, terms, now, line)
  meter.skip_unused(terms.progress_at(now), lag_of(state, terms, now, queue))
  meter
}

// The `skipped` meter, with as much of that time as the demand can't do without. An order that's
// behind may need some of it whatever the ceilings are.
fn with_needed(
  state: State,
  terms: Terms,
  now: Moment,
  demand: Demand,
  take skipped: Meter,
) -> Meter {
  claim result.bytes == (old skipped).bytes

  left = demand.after(schedule.outlook_at(state, terms, now), setback_to(skipped, terms, now))
  skipped.take_back(terms.progress_at(now), left.reach)
  skipped
}

// A fall leaves no slack, so a site that's fetching or about to needs the margin to catch up in.
// Returns the meter that leaves it all that can be spared, or none if there's no such site.
pub fn meter_for_fall(state: State, terms: Terms, now: Moment, line: [Place]) -> Meter? {
  claim if result is some(meter) {
    meter.bytes == (state.intervals.row(terms.calendar.interval_at(now))?.bytes else 0)
  }

  is_awaited = line.any(place => {
    presence.next_request(state, terms, now, place.key) is not none
      or presence.is_new(state, terms, now, place.key)
  })

  if not is_awaited { return none }
  demand = schedule.demand_of(state, terms, now, line)
  with_needed(state, terms, now, demand, without_unused(state, terms, now, line))
}

// Saves that meter, and holds the line for the orders that the fall has made urgent while their
// GETs may be on the way.
pub fn hold_after_fall(edit state: State, terms: Terms, now: Moment, line: [Place], meter: Meter) {
  proved require meter.bytes == (state.intervals.row(terms.calendar.interval_at(now))?.bytes else 0)
  claim if (old state).is_within_free() { state.is_within_free() }
  claim state.has_same_bills_as(old state, terms)

  state.record(terms, terms.calendar.interval_at(now), meter)
  unheld = Set.of(line.map(place => place.key).filter(key => {
    presence.is_new(state, terms, now, key)
      and presence.next_request(state, terms, now, key) is none
  }))

  urgent = urgent_in(line, schedule.outlook_at(state, terms, now))
    + urgent_at_speeds(state, terms, now, line, key => unheld.has(key))
  for _, keys in urgent.filter(key => unheld.has(key)).group_by(key => key.0) {
    invariant if (old state).is_within_free() { state.is_within_free() }
    invariant state.has_same_bills_as(old state, terms)

    _ = hold(edit state, terms, now, line, keys[0], keys)
  }
}

// Counts the order's hold as used, once its GET has had to wait or has had the last byte. Any
// sooner, and a site could earn each new hold by fetching a byte.
pub fn settle(edit state: State, key: OrderKey) {
  if state.unused_holds.get(key.0)?.order == key { state.unused_holds.remove(key.0) }
}

// Whether a piece is overdue for a GET, or for one that's expected from another site. Any GET in
// this interval counts, since a site that has paused may still make up the time.
fn is_anyone_behind(state: State, terms: Terms, now: Moment, queue: [OrderKey], site: Str) -> Bool {
  interval = terms.calendar.interval_at(now)
  first = queue.find_where(key => {
    request = state.requests.get(key) else return false
    if request.is_fetching() { return request.at >= interval.1 }
    key.0 != site and presence.next_request(state, terms, now, key) is not none
  }) else return false

  progress = terms.progress_at(now)
  ahead = schedule.ahead_of(state, terms, now, queue[..first])
  progress.now > state.meter(terms, interval).next_turn(progress, ahead)
}

// How far behind the pacer may be with every site in the queue on time. A site that's waiting may
// have been further back when it was told to.
fn lag_of(state: State, terms: Terms, now: Moment, queue: [OrderKey]) -> Size {
  progress = terms.progress_at(now)
  if schedule.ahead_of(state, terms, now, queue).is_any_waiting { return progress.longest_lag() }
  last = queue.find_last_where(key => presence.next_request(state, terms, now, key) is not none)
    else return 0
  progress.lag_for(schedule.ahead_of(state, terms, now, queue[..last]))
}

// Whether the urgent orders could still be met, with a raise if need be, after others had taken all
// that they can before a GET arrives. What the other orders would lose anyway doesn't count.
fn can_do_without(state: State, terms: Terms, now: Moment, promise: Promise) -> Bool {
  outlook = schedule.outlook_at(state, terms, now)
  meter = state.meter(terms, terms.calendar.interval_at(now))
  overtaken = meter.overtaken(terms.progress_at(now), outlook.this_month.ceiling)

  urgent = Set.of(promise.urgent)
  line = schedule.places_of(state.reserving_orders(), terms.calendar.horizon_at(now))
  goal = schedule.demand_of(state, terms, now, line).goal_for_urgent(
    setback_to(overtaken, terms, now),
    is_urgent: i => urgent.has(line[i].key),
    is_promised: i => promise.is_for(line[i].key),
  )

  goal.is_met(ceilings.highest(outlook, terms.ceiling_limit()))
}
