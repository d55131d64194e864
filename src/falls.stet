// Brings a raised ceiling back down, once an order has been closed.
import ./calendar { Month }
import ./ceilings { Floors }
import ./holds
import ./pace { Meter }
import ./plan { Budget }
import ./schedule { Place }
import ./state { Explanation, OrderKey, State }
import ./terms { Terms }
import ./unused

pub fn give_back(edit state: State, terms: Terms, now: Moment, closed: OrderKey) {
  claim if (old state).is_within_free() { state.is_within_free() }
  claim state.is_explained_since(old state, terms)
  claim state.has_same_traffic_as(old state)

  // **Falls.** No ceiling rises, and only this month's and next month's come down.
  spec current = calendar.month_of(now)
  claim every month: Month {
    was = (old state).tariff(terms, month).ceiling
    state.tariff(terms, month).ceiling == was
      or (state.tariff(terms, month).ceiling < was
        and (month == current or month == calendar.month_after(current)))
  }

  this_month = calendar.month_of(now)
  next_month = calendar.month_after(this_month)
  if not (is_raised(state, terms, this_month) or is_raised(state, terms, next_month)) { return }

  line = schedule.review(edit state, terms, now)
  floors = Floors {
    this_month: floor_of(state, terms, now, this_month),
    next_month: floor_of(state, terms, now, next_month),
  }

  var outlook = schedule.outlook_at(state, terms, now)
  meter = unused.meter_for_fall(state, terms, now, line)
  if meter is some(skipped) { outlook.reach = skipped.reach(terms.progress_at(now)) }
  demand = schedule.demand_of(state, terms, now, line)
  planned = ceilings.lower_to_meet(outlook, floors, demand, schedule.prices_at(state, terms, now))
  if planned == outlook { return }

  lower(edit state, terms, now, closed, this_month, planned.this_month.ceiling)
  lower(edit state, terms, now, closed, next_month, planned.next_month.ceiling)
  if meter is some(skipped) { keep_margin(edit state, terms, now, line, skipped) }
}

// Gives up the time that the fall didn't count on, and waits for any GET that now has none to lose.
fn keep_margin(edit state: State, terms: Terms, now: Moment, line: [Place], meter: Meter) {
  proved require meter.bytes == (state.intervals.row(terms.calendar.interval_at(now))?.bytes else 0)
  claim if (old state).is_within_free() { state.is_within_free() }
  claim state.has_same_bills_as(old state, terms)

  state.record(terms, terms.calendar.interval_at(now), meter)
  holds.hold_after_fall(edit state, terms, now, line)
}

fn is_raised(state: State, terms: Terms, month: Month) -> Bool {
  state.tariff(terms, month).ceiling > state.starting_ceiling(terms, month)
}

// Under the level that traffic has already reached, more intervals would be over the ceiling than
// the carrier ignores.
fn floor_of(state: State, terms: Terms, now: Moment, month: Month) -> Budget {
  claim result.ceiling >= state.starting_ceiling(terms, month)
  claim every ceiling: Int {
    if result.ceiling <= ceiling { state.can_move_to(terms, month, ceiling) }
  }

  ceiling = max(state.starting_ceiling(terms, month), state.level(terms, month))
  spent = state.spent(month, ceiling, terms.calendar.interval_at(now))
  Budget { ceiling, free: state.tariff(terms, month).free, spent }
}

fn lower(edit state: State, terms: Terms, now: Moment, closed: OrderKey, month: Month, to: Size) {
  from = state.tariff(terms, month).ceiling
  if to == from { return }
  state.move_ceiling(terms, month, Explanation { at: now, from, to, order: closed, reason: :close })
}
