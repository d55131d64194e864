// Finds a GET's place in the queue, and what it's offered there. Once any site has a speed,
// turns.stet makes the offer.
import ./pace { Ahead }
import ./plan { Mode, Outlook }
import ./schedule { Place }
import ./state { Order, OrderKey, State }
import ./terms { Terms }

// A GET that's asking for `wanted` bytes, and where it stands.
pub data Asker {
  key: OrderKey,
  wanted: Size,
  place: Size?,           // Its order's place in the line, if it has a reservation.
  front: List<OrderKey>,  // The part of the queue that's served before it.
  ahead: Ahead,           // That part, summed up for the pacer.
}

// What a planner says to it.
pub type Offer =
  | piece(mode: Mode, most: Size)           // It's its turn, if the pacer has room.
  | wait(Duration)                          // The link is busy.
  | rest(time: Duration, ahead: OrderKey?)  // The link's next piece isn't for it.

// Finds where a GET stands that has `left` bytes to go.
pub fn find_place(
  state: State,
  terms: Terms,
  now: Moment,
  line: [Place],
  outlook: Outlook,
  key: OrderKey,
  left: Size,
) -> Asker {
  // A place is only good for the bytes that are reserved, or that those behind it can spare. Any
  // more would come out of their reservations.
  Order { reserved, deadline, .. } = state.orders.get(key) else panic("a plan removes no order")
  allowed = if reserved > 0 { reserved } else { schedule.spare_after(line, outlook, deadline) }

  var front = schedule.queue_of(state, terms, now, line)
  front.truncate(front.find(key) else panic("an order that's being fetched is in the queue"))
  ahead = schedule.ahead_of(state, terms, now, front)
  place = line.find_where(other => other.key == key)
  Asker { key, wanted: min(left, allowed), place, front, ahead }
}

// The order that's just ahead of its own in the line.
pub fn Asker.just_ahead(self, line: [Place]) -> OrderKey? { line.get((try @place) - 1)?.key }

// Where no site has a speed, an order just waits for its turn.
pub fn on_link(
  state: State,
  terms: Terms,
  now: Moment,
  line: [Place],
  outlook: Outlook,
  asker: Asker,
) -> Offer {
  meter = state.meter(terms, terms.calendar.interval_at(now))
  if meter.wait_until(terms.progress_at(now), asker.ahead) is some(later) {
    return :wait(terms.time_until(now, later))
  }

  // A burst is only started for a deadline that this piece brings nearer.
  helped = line[asker.place else line.size..]
  :piece(outlook.choose_mode(schedule.dues_of(helped)), asker.wanted)
}
