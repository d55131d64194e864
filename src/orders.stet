// Placing and closing orders. Each function edits a draft of the State, which is discarded if it
// fails.
import ./bundles { Version }
import ./refusal { Refusal }
import ./state { Order, OrderKey, State }

const max_orders_per_site = 100

// Accepts an order, or moves the deadline of one that's open. It's safe to repeat.
pub fn place(edit state: State, now: Moment, key: OrderKey, version: Version, deadline: Moment) {
  existing = state.orders.get(key)
  if existing is some(order) {
    if order.version != version { fail Refusal.changed }
    if order.deadline == deadline { return }
  } else if state.orders.count_under(key.0) >= max_orders_per_site {
    fail Refusal.many
  }

  if deadline <= now { fail Refusal.late }
  state.orders.put(key, Order { version, deadline })
}

pub fn close(edit state: State, key: OrderKey) {
  if not state.orders.has(key) { fail Refusal.unordered }
  state.orders.remove(key)
}
