// Decides whether a GET that asks gets a piece now, and keeps the books for each one that does.
import ./lags
import ./lanes
import ./offers
import ./pace { Ahead, Meter }
import ./plan { Mode }
import ./schedule { Place }
import ./state { NextRequest, OrderKey, State, Status }
import ./terms { Terms }
import ./turns

// A piece that's to be sent, the interval's meter with it, and the orders ahead of its own.
pub data Piece { size: Size, meter: Meter, ahead: Ahead }

// When to ask again, which is sooner if the order that it `waits_for` leaves the line.
pub data Pause { status: Status, time: Duration, waits_for: OrderKey? }

pub type Turn = piece(Piece) | pause(Pause)

// Answers a GET that has `left` bytes to go. A piece still has to be recorded.
pub fn take_turn(
  edit state: State,
  terms: Terms,
  now: Moment,
  line: [Place],
  key: OrderKey,
  left: Size,
) -> Turn {
  outlook = schedule.outlook_at(state, terms, now)
  asker = offers.find_place(state, terms, now, line, outlook, key, left)
  offer = if state.has_speeds(terms) {
    turns.offer(edit state, terms, now, line, outlook, asker)
  } else {
    offers.on_link(state, terms, now, line, outlook, asker)
  }

  match offer {
    :piece(mode, most) => pace_piece(edit state, terms, now, mode, most, asker.ahead)
    :wait(time) => :pause(Pause { status: :waiting, time, waits_for: asker.just_ahead(line) })
    :rest(time, waits_for) => :pause(Pause { status: :resting, time, waits_for })
  }
}

// An order only finds that there's no room once those ahead have had their turn, since they may
// start a burst.
fn pace_piece(
  edit state: State,
  terms: Terms,
  now: Moment,
  mode: Mode,
  most: Size,
  ahead: Ahead,
) -> Turn {
  interval = terms.calendar.interval_at(now)
  progress = terms.progress_at(now)
  var meter = state.meter(terms, interval)
  ceiling = state.tariff(terms, interval.0).ceiling
  if meter.take_piece(progress, mode, ceiling, most) is some(size) {
    return :piece(Piece { size, meter, ahead })
  }

  // This order sleeps through the rest of the interval, so no plan may count on a burst in it.
  if meter.reach(progress) > 0 {
    meter.skip_to_end(progress)
    state.record(terms, interval, meter)
  }

  :pause(Pause { status: :waiting, time: terms.time_until(now, progress.end), waits_for: none })
}

// Counts a piece for its interval and its site, and notes when the site should next ask. Its first
// `resent` bytes had been released before.
pub fn record(
  edit state: State,
  terms: Terms,
  now: Moment,
  key: OrderKey,
  piece: Piece,
  resent: Size,
) {
  Piece { size, meter, ahead } = piece
  lane = lanes.lane_of(state, terms, now, key.0)
  planned = lags.credit(edit state, terms, now, key, size)
  time_to_take = max(
    terms.time_until(now, meter.next_turn(terms.progress_at(now), ahead)),
    if lane is none { 0s } else { planned },
  )
  state.requests.put(key, NextRequest { at: now + time_to_take, status: :taking })

  interval = terms.calendar.interval_at(now)
  counted = Meter { ..meter, resent: meter.resent + resent, by_site: meter.by_site + size }
  state.record(terms, interval, counted)
  if lane is some(own) { lanes.advance(edit state, now, key.0, own, size) }
  state.count_for(key.0, interval, size)
}

// Notes when a GET that got no piece should next ask. It isn't lagging until then.
pub fn put_off(edit state: State, now: Moment, key: OrderKey, pause: Pause) {
  state.requests.put(key, NextRequest { at: now + pause.time, status: pause.status })
  lags.excuse(edit state, key, now + pause.time)
}
