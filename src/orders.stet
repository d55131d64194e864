// Placing, filling and closing orders. Each function edits a draft of the State, which is discarded
// if it fails.
import ./bundles { Version }
import ./falls
import ./holds
import ./lags
import ./pieces
import ./presence
import ./promises
import ./refusal { Refusal }
import ./schedule
import ./state { Cause, NextRequest, Order, OrderKey, State, bytes_to }
import ./terms { Terms }
import ./turns

const max_orders_per_site = 100

// A range of a bundle's bytes, which doesn't include `end`.
pub data Span { start: Size, end: Size } where start <= end

pub fn Span.size(self) -> Size { @end - @start }

// Accepts an order, or moves the deadline of one that's open. It's safe to repeat.
pub fn place(
  edit state: State,
  terms: Terms,
  now: Moment,
  key: OrderKey,
  version: Version,
  deadline: Moment,
) {
  claim if (old state).is_within_free() { state.is_within_free() }
  claim state.is_explained_since(old state, terms)
  claim state.has_same_traffic_as(old state)

  existing = state.orders.get(key)
  if existing is some(order) {
    if not order.version.is_still(version) { fail Refusal.changed }
  } else if state.orders.count_under(key.0) >= max_orders_per_site {
    fail Refusal.many
  }

  if deadline > terms.calendar.horizon_at(now).end { fail Refusal.far }
  line = schedule.review(edit state, terms, now)
  sent = existing?.sent else 0
  order = Order { version, deadline, sent, reserved: version.size - sent }

  // A repeat changes nothing, unless the order has fallen behind and needs a new promise.
  is_repeat = existing?.deadline == deadline
  if is_repeat and (state.orders.get(key)?.reserved else 0) >= order.reserved { return }

  interval = terms.calendar.interval_at(now)
  state.record(terms, interval, state.meter(terms, interval))  // This fixes the month's terms.
  if not presence.is_being_fetched(state, terms, now, key) { lags.excuse(edit state, key, now) }
  turns.skip_unused(edit state, terms, now, line, key.0)
  urgent = holds.made_urgent(state, terms, now, line, key, order)

  cause: Cause = if is_repeat { :behind } else { :order }
  promise = promises.Promise { orders: [(key, order)], cause, urgent }
  if not promises.accept(edit state, terms, now, line, promise) { fail Refusal.late }
}

// Ends an order, and gives back as much of any raise as the others can do without.
pub fn close(edit state: State, terms: Terms, now: Moment, key: OrderKey) {
  claim fails == ((old state).orders.row(key) is none)
  claim if (old state).is_within_free() { state.is_within_free() }
  claim state.is_explained_since(old state, terms)
  claim state.has_same_traffic_as(old state)

  if not state.orders.has(key) { fail Refusal.unordered }
  state.orders.remove(key)
  state.requests.remove(key)
  state.kept_up.remove(key)
  falls.give_back(edit state, terms, now, key)
}

// Returns the order, if its site may fetch those bytes of this version of the bundle.
pub fn to_fetch(state: State, key: OrderKey, version: Version, start: Size, end: Size) -> Order {
  order = state.orders.get(key) else fail Refusal.unordered
  if not order.version.is_still(version) { fail Refusal.changed }
  if start > order.sent or not (start <= end <= version.size) { fail Refusal.range }
  order
}

// A wait should end early if the order that's just `ahead` in the line leaves it.
pub type Release = send(size: Size) | wait(time: Duration, ahead: OrderKey?)

// Records the first piece of `span` as sent, or says how long to wait before asking again.
pub fn release_piece(
  edit state: State,
  terms: Terms,
  now: Moment,
  key: OrderKey,
  version: Version,
  span: Span,
) -> Release {
  // **Records.** Each piece is added to the current interval, whether or not it's a resend.
  spec current = terms.calendar.interval_at(now)
  claim if succeeds and result is :send(size) {
    1 <= size <= span.end - span.start
      and (state.intervals.row(current)?.bytes else 0)
        == ((old state).intervals.row(current)?.bytes else 0) + size
  }

  // **Speeds.** It's added to its site's bytes too, and never takes those past the site's speed.
  spec had = bytes_to((old state).usage, (old state).intervals, key.0, current)
  claim if succeeds and result is :send(size) {
    bytes_to(state.usage, state.intervals, key.0, current) == had + size
  }

  claim if succeeds and result is :send(size) and (old state).speeds.row(key.0) is some(speed) {
    had + size <= speed * terms.calendar.seconds
  }

  // On a link that's faster than `max_speed`, no site is sent more than that, whatever it has set.
  claim if succeeds and result is :send(size) and terms.link > terms.max_speed {
    had + size <= terms.max_speed * terms.calendar.seconds
  }

  claim if (old state).is_within_free() { state.is_within_free() }
  claim state.is_explained_since(old state, terms)

  sent = to_fetch(state, key, version, span.start, span.end).sent
  resend = min(span.end, sent) - span.start
  line = plan_for(edit state, terms, now, key, resend)
  state.requests.put(key, NextRequest { at: now, status: :waiting })
  match pieces.take_turn(edit state, terms, now, line, key, span.size()) {
    :pause(pause) => {
      if pause.status is :waiting { holds.settle(edit state, key) }
      pieces.put_off(edit state, now, key, pause)
      :wait(pause.time, pause.waits_for)
    }
    :piece(piece) => {
      pieces.record(edit state, terms, now, key, piece, min(piece.size, resend))
      mark_sent(edit state, key, span.start, piece.size)
      :send(piece.size)
    }
  }
}

// Takes a piece off the order's reservation. After the bundle's last one, its GET wants no more.
fn mark_sent(edit state: State, key: OrderKey, offset: Size, size: Size) {
  var order = state.orders.get(key) else panic("a turn removes no order")
  order.sent = max(order.sent, offset + size)
  order.reserved = max(order.reserved - size, 0)
  if offset + size == order.version.size {
    order.is_short = false
    holds.settle(edit state, key)
  }

  state.orders.put(key, order)
}

// Has the order reserve what it has yet to be sent, and `resend` bytes more, and returns the line.
// If there's no room for that even with a raise, it reserves what fits without one.
fn plan_for(
  edit state: State,
  terms: Terms,
  now: Moment,
  key: OrderKey,
  resend: Size,
) -> List<schedule.Place> {
  claim identical(state.intervals, old state.intervals)
  claim if (old state).is_within_free() { state.is_within_free() }
  claim state.is_explained_since(old state, terms)

  line = schedule.review(edit state, terms, now)
  order = state.orders.get(key) else panic("a review removes no order")
  wanted = Order { ..order, reserved: order.version.size - order.sent + resend, is_short: false }
  if wanted == order { return line }

  cause: Cause = if resend > 0 and order.reserved >= order.version.size - order.sent {
    :resend
  } else {
    :behind
  }

  if not schedule.reserve(edit state, terms, now, [(key, wanted)], cause) {
    reserved = schedule.room_for(state, terms, now, key, wanted)
    part = Order { ..order, reserved, is_short: true }
    if part == order { return line }
    state.orders.put(key, part)
  }

  schedule.review(edit state, terms, now)
}
