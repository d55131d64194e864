// Applies the plan to the stored orders. No schedule is saved. It's worked out again for each
// decision, from the recorded intervals and the bytes that each order has reserved.
import ./calendar
import ./ceilings
import ./pace { Ahead }
import ./plan { Budget, Due, Outlook }
import ./state { Cause, Order, OrderKey, Raise, State }
import ./terms { Terms }

// An order's place in the line, which goes by deadline.
pub data Place { key: OrderKey, due: Due }

pub fn outlook_at(state: State, terms: Terms, now: Moment) -> Outlook {
  interval = terms.calendar.interval_at(now)
  meter = state.meter(interval)
  Outlook {
    peak: terms.peak(),
    used: meter.bytes,
    reach: meter.reach(terms.progress_at(now)),
    this_month: budget(state, terms, interval.0, interval),
    next_month: budget(state, terms, calendar.month_after(interval.0), interval),
  }
}

fn budget(state: State, terms: Terms, month: calendar.Month, current: calendar.Interval) -> Budget {
  tariff = state.tariff(terms, month)
  spent = state.spent(month, tariff.ceiling, current)
  Budget { ceiling: tariff.ceiling, free: tariff.free, spent }
}

// What's due by each order's deadline, leaving out those that it's too late for.
fn dues_of(orders: [(OrderKey, Order)], horizon: calendar.Horizon) -> List<Due> {
  var dues = List<Due>(), ahead = 0
  for (_, order) in orders {
    distance = horizon.distance_to(order.deadline) else continue
    ahead += order.reserved
    dues.push(Due { bytes: ahead, distance })
  }

  dues
}

// Returns the line, after taking away the reservation of each order that has fallen behind. Such an
// order reserves again when its site next asks, so one that nobody fetches can't hold up the
// others.
pub fn review(edit state: State, terms: Terms, now: Moment) -> List<Place> {
  claim identical(state.intervals, old state.intervals)
    and identical(state.tariffs, old state.tariffs)
    and identical(state.raises, old state.raises)

  outlook = outlook_at(state, terms, now)
  horizon = terms.calendar.horizon_at(now)
  orders = state.reserving_orders()
  mode = outlook.mode_of_latest(dues_of(orders, horizon))
  var fits_ordinary = mode is not some(:burst), fits_burst = mode is not some(:ordinary)
  var line = List<Place>(), ahead = 0
  for (key, order) in orders {
    if horizon.distance_to(order.deadline) is some(distance) {
      due = Due { bytes: ahead + order.reserved, distance }
      still_ordinary = fits_ordinary and outlook.meets_in(:ordinary, due)
      still_burst = fits_burst and outlook.meets_in(:burst, due)
      if still_ordinary or still_burst {
        line.push(Place { key, due })
        ahead = due.bytes
        fits_ordinary = still_ordinary
        fits_burst = still_burst
        continue
      }
    }

    state.orders.put(key, Order { ..order, reserved: 0 })
  }

  line
}

// Sums up the front of the line, for the order that comes next.
pub fn ahead_of(state: State, terms: Terms, now: Moment, front: [Place]) -> Ahead {
  requests = front.filter_map(place => state.next_request(terms, now, place.key))
  Ahead {
    orders: front.size,
    fetching: requests.size,
    is_any_waiting: requests.any(request => request.is_waiting),
  }
}

// Saves the order, if its reservation can be met along with all the others, and raises the
// ceilings if that takes it. Review the others first.
pub fn reserve(
  edit state: State,
  terms: Terms,
  now: Moment,
  key: OrderKey,
  order: Order,
  cause: Cause,
) -> Bool {
  claim identical(state.intervals, old state.intervals)
  claim if (old state).is_within_free() { state.is_within_free() }
  claim state.is_explained_since(old state, terms)

  horizon = terms.calendar.horizon_at(now)
  if horizon.distance_to(order.deadline) is none { return false }

  var orders = state.reserving_orders().filter(((other, _)) => other != key)
  orders.push((key, order))
  orders.sort_by(((_, other)) => other.deadline)
  dues = dues_of(orders, horizon)
  if dues.size != orders.size { panic("the line has been reviewed") }

  outlook = outlook_at(state, terms, now)
  planned = ceilings.raise_to_meet(outlook, dues, terms.ceiling_limit()) else return false
  this_month = calendar.month_of(now)
  next_month = calendar.month_after(this_month)
  for done, (month, was, raised) in [
    (this_month, outlook.this_month, planned.this_month),
    (next_month, outlook.next_month, planned.next_month),
  ] {
    invariant if (old state).is_within_free() { state.is_within_free() }
    invariant state.is_explained_since(old state, terms)
    invariant done > 0 or identical(state, old state)
    invariant done > 1
      or (state.tariffs.row(next_month) == (old state).tariffs.row(next_month)
        and state.raise_count(next_month) == (old state).raise_count(next_month))

    if raised.ceiling == was.ceiling { continue }
    shortfall = ceilings.shortfall(outlook, dues)
    spec earlier = state
    prove was.ceiling == (old state).tariff(terms, month).ceiling
    state.raise_ceiling(terms, month, Raise {
      at: now,
      from: was.ceiling,
      to: raised.ceiling,
      cause,
      order: key,
      deadline: orders[shortfall.index].1.deadline,
      needed: shortfall.needed,
      possible: shortfall.possible,
      free_left: was.free_left(),
    })

    prove every other: calendar.Month {
      other == month or state.month_is_explained_since(old state, terms, other)
    } by {
      prove earlier.month_is_explained_since(old state, terms, other)
    }
  }

  state.orders.put(key, order)
  true
}
