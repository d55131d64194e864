// Decides whether an order gets a piece, once any site has a speed.
//
// Orders still take turns on the link, earliest deadline first, with two exceptions that keep every
// deadline within reach. An order is *barred* from bytes that the active orders need. And it's
// *pressed* once its lane has no more time to lose, and then doesn't wait for its turn.
import ./calendar
import ./lags
import ./lanes
import ./offers { Asker, Offer }
import ./plan { Outlook }
import ./presence
import ./schedule { Place }
import ./sharing { Course, Sharing, Taker }
import ./state { OrderKey, State, bytes_to }
import ./terms { Terms }

// A piece that it offers may be taken now, whoever's turn it is.
pub fn offer(
  edit state: State,
  terms: Terms,
  now: Moment,
  line: [Place],
  outlook: Outlook,
  asker: Asker,
) -> Offer {
  claim if result is :piece(_, size) { size <= asker.wanted }
  claim if result is :piece(_, size)
      and terms.speed_for((old state).speeds.row(asker.key.0)) is some(speed) {
    bytes_to((old state).usage, (old state).intervals, asker.key.0, terms.calendar.interval_at(now))
        + size
      <= speed * terms.calendar.seconds
  }

  claim if result is :piece(:burst, _) { outlook.this_month.spent.size < outlook.this_month.free }

  lags.expect_all_after_restart(edit state, now)
  site = asker.key.0
  lane = lanes.lane_of(state, terms, now, site)
  if lane is some(own) {
    if behind_own_order(state, terms, now, asker) is some(rest) { return rest }
    if own.piece() == 0 { return :rest(own.time_to_piece(now), none) }
  }

  taker = Taker { site: place_of_site(line, site), order: asker.place }
  all = schedule.sharing_of(state, terms, now, line)
  standings = lags.standings(state, terms, now, line.map(place => place.key))
  active = all.only(i => i == taker.order or not standings[i].is_inactive)
  (course, counted) = course_for(edit state, now, all, active, outlook)

  progress = terms.progress_at(now)
  meter = state.meter(terms, terms.calendar.interval_at(now))
  limit = if course.mode is :burst { progress.end } else { outlook.this_month.ceiling }
  piece = progress.short_piece(limit, due: meter.next_turn(progress, asker.ahead))
  var wanted = min(min(asker.wanted, piece), lane?.piece() else piece)
  if taker.order is none {
    front = asker.front.count(key => state.is_in_line(key))
    wanted = all.most_to_spare(outlook, taker, front, wanted)

    // Late bytes may use a burst, but it's for an order that needs it to go over the ceiling.
    if course.mode is :burst and outlook.allows(:ordinary) {
      wanted = min(wanted, outlook.this_month.ceiling - outlook.used)
    }
  }

  size = active.most_to_take(course.supply, taker, wanted)
  turn = meter.wait_until(progress, asker.ahead)
  var pause = if size == 0 {
    terms.step()
  } else {
    turn.map(at => terms.time_until(now, at)) else 0s
  }

  // The lane gives up the time for which it waits, so that no plan counts on it, and all but a step
  // of any that it has lost. If the deadlines can't spare that, the wait is cut short.
  if lane is some(own) {
    unused = own.distance_to(if pause > 0s { now + pause } else { now - terms.step() }, now)
    spared = counted.most_to_idle(course.supply, taker.site, unused)
    if size > 0 and spared < unused {
      pause = min(pause, own.terms.time_until(now, own.position + spared))
    }

    is_first =
      not asker.front.any(key => key.0 == site and presence.is_asking(state, terms, now, key))
    if is_first { lanes.advance(edit state, now, site, own, spared) }
  }

  if size == 0 { return :rest(pause, none) }
  if pause > 0s { :wait(pause) } else { :piece(course.mode, size) }
}

// Returns the course, and the orders that it's for. One that nobody fetches counts like any other,
// unless it alone would start a burst.
fn course_for(
  edit state: State,
  now: Moment,
  all: Sharing,
  active: Sharing,
  outlook: Outlook,
) -> (Course, Sharing) {
  course = choose_course(edit state, now, all, outlook)
  if not course.only_bursts_for_others(active, all, outlook) { return (course, all) }
  (active.choose_course(outlook, guess: 0), active)
}

fn choose_course(edit state: State, now: Moment, all: Sharing, outlook: Outlook) -> Course {
  month = calendar.month_of(now)
  course = all.choose_course(outlook, guess: state.bursts_needed.get(month) else 0)
  state.bursts_needed.put(month, course.bursts)
  course
}

fn place_of_site(line: [Place], site: Str) -> Size? {
  line.find_where(place => place.key.0 == site)
}

// A site's orders share its lane, so one waits for those ahead of it for as long as they keep up.
fn behind_own_order(state: State, terms: Terms, now: Moment, asker: Asker) -> Offer? {
  times = asker.front.filter(key => key.0 == asker.key.0).filter_map(key => {
    lapses = (try state.kept_up.get(key)) + terms.grace()
    if now < lapses { (key, lapses) } else { none }
  })

  (_, lapses) = try times.first()
  nearest = times.last_where(((key, _)) => state.is_in_line(key))
  :rest((lapses - now).round_up(1ms), nearest?.0)
}

// Gives up what the site's lane has left unused, as far as the line can do without it, so that a
// new promise has the margin to catch up in.
pub fn skip_unused(edit state: State, terms: Terms, now: Moment, line: [Place], site: Str) {
  lane = lanes.lane_of(state, terms, now, site) else return
  shared = schedule.sharing_of(state, terms, now, line)
  course = choose_course(edit state, now, shared, schedule.outlook_at(state, terms, now))
  spared = shared.most_to_idle(course.supply, place_of_site(line, site), lane.distance_to(now, now))
  lanes.advance(edit state, now, site, lane, spared)
}
