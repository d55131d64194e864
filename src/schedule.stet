// Applies the plan to the stored orders. No schedule is saved. It's worked out again for each
// decision, from the recorded intervals and the bytes that each order has reserved.
import ./calendar
import ./ceilings { Prices }
import ./cuts { Limit, Load }
import ./demands { Caution, Demand, Goal }
import ./lags
import ./lanes
import ./pace { Ahead }
import ./plan { Budget, Due, Outlook, Reservation }
import ./presence
import ./sharing { Sharing }
import ./state { Cause, Explanation, Order, OrderKey, Raise, State }
import ./terms { Terms }

// An order's place in the line, which goes by deadline.
pub data Place { key: OrderKey, deadline: Moment, due: Due }

pub fn outlook_at(state: State, terms: Terms, now: Moment) -> Outlook {
  interval = terms.calendar.interval_at(now)
  meter = state.meter(terms, interval)
  Outlook {
    peak: terms.peak(),
    used: meter.bytes,
    reach: meter.reach(terms.progress_at(now)),
    this_month: budget(state, terms, interval.0, interval),
    next_month: budget(state, terms, calendar.month_after(interval.0), interval),
  }
}

fn budget(state: State, terms: Terms, month: calendar.Month, current: calendar.Interval) -> Budget {
  tariff = state.tariff(terms, month)
  spent = state.spent(month, tariff.ceiling, current)
  Budget { ceiling: tariff.ceiling, free: tariff.free, spent }
}

pub fn prices_at(state: State, terms: Terms, now: Moment) -> Prices {
  month = calendar.month_of(now)
  Prices {
    this_month: state.tariff(terms, month).price,
    next_month: state.tariff(terms, calendar.month_after(month)).price,
    calendar: terms.calendar,
  }
}

// What's due by each order's deadline, leaving out those that it's too late for.
pub fn places_of(orders: [(OrderKey, Order)], horizon: calendar.Horizon) -> List<Place> {
  var places = List<Place>(), ahead = 0
  for (key, order) in orders {
    distance = horizon.distance_to(order.deadline) else continue
    ahead += order.reserved
    places.push(Place { key, deadline: order.deadline, due: Due { bytes: ahead, distance } })
  }

  places
}

pub fn dues_of(line: [Place]) -> List<Due> { line.map(place => place.due) }

// The line's orders, with their sites' limits. The sites that have no speed share the first limit,
// which is the link's.
pub fn sharing_of(state: State, terms: Terms, now: Moment, line: [Place]) -> Sharing {
  var limits: List<Limit> = [Limit { peak: terms.peak(), reach: terms.peak() }]
  var loads = List<Load>(), numbers = Map<Text, Size>(), ahead = 0
  for place in line {
    site = numbers.get_or_insert_by(place.key.0, () => {
      lane = lanes.lane_of(state, terms, now, place.key.0) else return 0
      limits.push(lane.limit())
      limits.size - 1
    })

    loads.push(Load { site, bytes: place.due.bytes - ahead, distance: place.due.distance })
    ahead = place.due.bytes
  }

  Sharing { limits, loads }
}

pub fn demand_of(state: State, terms: Terms, now: Moment, line: [Place]) -> Demand {
  if not state.has_speeds(terms) { return :on_link(dues_of(line)) }
  :shared(sharing_of(state, terms, now, line))
}

// Returns the line, after cutting the reservation of each order that has fallen behind. One that's
// being fetched, or is about to be, keeps what still fits. Any other loses it all until its site
// next asks, so one that nobody fetches can't hold up the others.
pub fn review(edit state: State, terms: Terms, now: Moment) -> List<Place> {
  claim identical(state.intervals, old state.intervals)
    and identical(state.tariffs, old state.tariffs)
    and identical(state.explanations, old state.explanations)

  horizon = terms.calendar.horizon_at(now)
  orders = state.reserving_orders()
  line = places_of(orders, horizon)

  // The orders that it's too late for are at the front, and nothing of theirs fits.
  too_late = orders.size - line.size
  reservations = List.filled_by(line.size, i => Reservation {
    bytes: orders[too_late + i].1.reserved,
    distance: line[i].due.distance,
    is_partial: orders[too_late + i].1.is_short,
  })

  demand = demand_of(state, terms, now, line)
  kept = demand.cut_to_fit(outlook_at(state, terms, now), reservations, () => {
    lags.rank(state, terms, now, line.map(place => place.key))
  })

  fitting = List.filled(too_late, Size(0)) + kept
  if orders.map(((_, order)) => order.reserved) == fitting { return line }

  for i, (key, order) in orders {
    if fitting[i] == order.reserved { continue }
    is_fetched = presence.next_request(state, terms, now, key) is not none
    reserved = if is_fetched { fitting[i] } else { 0 }
    state.orders.put(key, Order { ..order, reserved, is_short: is_fetched })
  }

  places_of(state.reserving_orders(), horizon)
}

// The orders in the order in which they're served. It's the line, with each GET that has no
// reservation ahead of the later deadlines that have time to spare.
pub fn queue_of(state: State, terms: Terms, now: Moment, line: [Place]) -> List<OrderKey> {
  unreserved = state.unreserved_orders()
    .filter(((key, _)) => presence.is_being_fetched(state, terms, now, key))
  if unreserved.is_empty() { return line.map(place => place.key) }

  hurried = demand_of(state, terms, now, line).count_hurried(outlook_at(state, terms, now))
  var queue = List<OrderKey>(), next = 0
  for (key, order) in unreserved {
    while next < line.size and (next < hurried or line[next].deadline <= order.deadline) {
      queue.push(line[next].key)
      next += 1
    }

    queue.push(key)
  }

  queue + line[next..].map(place => place.key)
}

// The most that a GET with no reservation may be sent, ahead of the orders that it has passed.
// Sites' speeds may allow less.
pub fn spare_after(line: [Place], outlook: Outlook, deadline: Moment) -> Size {
  hurried = outlook.count_hurried(dues_of(line))
  passed = line[hurried..].filter(place => place.deadline > deadline)
  passed.map(place => outlook.spare(place.due)).min() else outlook.peak
}

// Sums up the front of the queue, for the order that comes next.
pub fn ahead_of(state: State, terms: Terms, now: Moment, front: [OrderKey]) -> Ahead {
  requests = front.filter_map(key => presence.next_request(state, terms, now, key))
  Ahead {
    orders: front.size,
    fetching: requests.count(request => request.is_fetching()),
    is_any_waiting: requests.any(request => request.status is :held | :waiting),
  }
}

// The orders that have reservations, apart from those.
pub fn orders_besides(state: State, own: [(OrderKey, Order)]) -> List<(OrderKey, Order)> {
  keys = Set.of(own.map(((key, _)) => key))
  var orders = state.reserving_orders()
  orders.retain(((key, _)) => not keys.has(key))
  orders
}

// The orders that have reservations, with those in their places among them.
pub fn orders_with(state: State, own: [(OrderKey, Order)]) -> List<(OrderKey, Order)> {
  var orders = orders_besides(state, own)
  orders.extend(own)
  orders.sort_by(((_, order)) => order.deadline)
  orders
}

// Saves those orders, if their reservations can be met along with all the others, and raises the
// ceilings if that takes it. WHY names the first. Review the others first.
pub fn reserve(
  edit state: State,
  terms: Terms,
  now: Moment,
  own: [(OrderKey, Order)],
  cause: Cause,
  caution: Caution? = none,
) -> Bool {
  claim identical(state.intervals, old state.intervals)
  claim if (old state).is_within_free() { state.is_within_free() }
  claim state.is_explained_since(old state, terms)

  horizon = terms.calendar.horizon_at(now)
  if own.any(((_, order)) => horizon.distance_to(order.deadline) is none) { return false }

  orders = orders_with(state, own)
  line = places_of(orders, horizon)
  if line.size != orders.size { panic("the line has been reviewed") }

  goal = Goal { demand: demand_of(state, terms, now, line), caution }

  // With the setback already taken, most steps of the search needn't work it out again.
  outlook = goal.counted_on(outlook_at(state, terms, now))
  prices = prices_at(state, terms, now)
  planned = ceilings.raise_to_meet(outlook, goal, terms.ceiling_limit(), prices) else return false
  this_month = calendar.month_of(now)
  next_month = calendar.month_after(this_month)
  for done, (month, was, raised) in [
    (this_month, outlook.this_month, planned.this_month),
    (next_month, outlook.next_month, planned.next_month),
  ] {
    invariant if (old state).is_within_free() { state.is_within_free() }
    invariant state.is_explained_since(old state, terms)
    invariant done > 0 or identical(state, old state)
    invariant done > 1
      or (state.tariffs.row(next_month) == (old state).tariffs.row(next_month)
        and state.explanation_count(next_month) == (old state).explanation_count(next_month))

    if raised.ceiling == was.ceiling { continue }
    reach = goal.counted_on(planned).reach
    shortfall = goal.demand.shortfall(Outlook { ..outlook, reach })
    spec earlier = state
    prove was.ceiling == (old state).tariff(terms, month).ceiling
    state.move_ceiling(terms, month, Explanation {
      at: now,
      from: was.ceiling,
      to: raised.ceiling,
      order: own[0].0,
      reason: :raise(Raise {
        cause,
        deadline: orders[shortfall.index].1.deadline,
        needed: shortfall.needed,
        possible: shortfall.possible,
        free_left: was.free_left(),
      }),
    })

    prove every other: calendar.Month {
      other == month or state.month_is_explained_since(old state, terms, other)
    } by {
      prove earlier.month_is_explained_since(old state, terms, other)
    }
  }

  for (key, order) in own {
    if state.orders.get(key) != order { state.orders.put(key, order) }
  }

  true
}

// Returns how much of the order's reservation fits beside all the others, with no raise. Review the
// others first.
pub fn room_for(state: State, terms: Terms, now: Moment, key: OrderKey, order: Order) -> Size {
  horizon = terms.calendar.horizon_at(now)
  if horizon.distance_to(order.deadline) is none { return 0 }

  line = places_of(orders_with(state, [(key, Order { ..order, reserved: 0 })]), horizon)
  index = line.find_where(place => place.key == key) else panic("it has just been added")
  demand_of(state, terms, now, line).room_for(outlook_at(state, terms, now), index, order.reserved)
}
