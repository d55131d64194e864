// Placing, filling and closing orders. Each function edits a draft of the State, which is discarded
// if it fails.
import ./bundles { Version }
import ./refusal { Refusal }
import ./state { Order, OrderKey, State }
import ./terms { Terms }

const max_orders_per_site = 100

// A range of a bundle's bytes, which doesn't include `end`.
pub data Span { start: Size, end: Size } where start <= end

pub fn Span.size(self) -> Size { @end - @start }

// Accepts an order, or moves the deadline of one that's open. It's safe to repeat.
pub fn place(edit state: State, now: Moment, key: OrderKey, version: Version, deadline: Moment) {
  existing = state.orders.get(key)
  if existing is some(order) {
    if order.version != version { fail Refusal.changed }
    if order.deadline == deadline { return }
  } else if state.orders.count_under(key.0) >= max_orders_per_site {
    fail Refusal.many
  }

  if deadline <= now { fail Refusal.late }
  state.orders.put(key, Order { version, deadline, sent: existing?.sent else 0 })
}

pub fn close(edit state: State, key: OrderKey) {
  if not state.orders.has(key) { fail Refusal.unordered }
  state.orders.remove(key)
}

// Returns the order, if its site may fetch that span of this version of the bundle.
pub fn to_fetch(state: State, key: OrderKey, version: Version, span: Span) -> Order {
  order = state.orders.get(key) else fail Refusal.unordered
  if order.version != version { fail Refusal.changed }
  if span.start > order.sent or span.end > version.size { fail Refusal.range }
  order
}

pub type Release = send(size: Size) | wait(Duration)

// Records the first piece of `span` as sent, or says how long to wait before asking again.
pub fn release_piece(
  edit state: State,
  terms: Terms,
  now: Moment,
  key: OrderKey,
  version: Version,
  span: Span,
) -> Release {
  var order = to_fetch(state, key, version, span)
  interval = terms.calendar.interval_at(now)
  var meter = state.meter(interval)
  ceiling = state.tariff(terms, interval.0).ceiling
  size = match meter.take_turn(terms.progress_at(now), ceiling, span.size()) {
    :send(size) => size
    :wait(position) => return :wait(terms.time_until(now, position))
  }

  meter.resent += min(size, order.sent - span.start)
  order.sent = max(order.sent, span.start + size)
  state.record(terms, interval, meter)
  state.orders.put(key, order)
  :send(size)
}
