// Simulates sites that have speeds, and has speed_audit.tests judge each raise, fall, refusal and
// burst. The ceiling is 20,000 an interval.
import ./audit { interval_ms, ms_of, opening }
import ./flows { Job }
import ./lanes
import ./orders { Span }
import ./plays {
  Cap, ceilings_of, explained_since, highest_ceiling, months, most_accepted, terms_for, version_of,
}
import ./speed_audit { SpeedBooks, link, peak }
import ./speeds
import ./state { OrderKey, State }
import ./terms { LinkRate, Terms }

// How fast a site really takes its pieces.
pub type Manner =
  | at_once
  | at_its_speed           // Or at the link's, if that's lower or it has none.
  | slower(percent: Size)  // It only has that much of the speed that's planned for.

pub data Site {
  speed: LinkRate? = none,
  manner: Manner = :at_its_speed,
  latency: Duration = 0s,  // It asks for each piece this long after it has taken the last.
  busy_until: Moment = Moment.epoch(),  // All of its connections share one line.
}

// Times count from the order.
pub type Habit =
  | fetches
  | never_fetches
  | stalls(at: Duration, time: Duration)
  | closes(at: Duration)
  // It closes one order after another before it has caught up, so it isn't owed a hold for each.
  | withdraws(at: Duration, is_fetching: Bool)
  | moves_deadline(at: Duration, notice: Duration)
  | starts_again(at: Duration)
  | pesters(pause: Duration, nibbles: Bool)  // It moves its deadline 80 times, and never fetches.

// With no `size`, it's for the most that would be accepted, which leaves the plan no slack.
pub data SpeedWish {
  site: Size,
  placed: Duration = 0s,
  notice: Duration,
  size: Size? = none,
  habit: Habit = :fetches,
}

pub data SpeedParcel {
  wish: SpeedWish,
  key: OrderKey,
  size: Size = 0,
  deadline: Moment,
  held: Size = 0,
  is_open: Bool = false,
  arrived: Moment? = none,
}

pub type Action =
  | order(parcel: Size)
  | fetch(parcel: Size, offset: Size)
  | nibble(parcel: Size)
  | stall(parcel: Size, time: Duration)
  | close(parcel: Size)
  | move_deadline(parcel: Size, notice: Duration)
  | start_again(parcel: Size)
  | set_speed(site: Size, speed: LinkRate?)
  | restart

pub data Event { at: Moment, action: Action, is_waiting: Bool = false, waits_for: OrderKey? = none }

pub data SpeedPlay {
  terms: Terms,
  state: State,
  sites: List<Site>,
  parcels: List<SpeedParcel>,
  events: List<Event>,
  sent: Map<Int, Int> = Map(),             // By interval.
  sent_to: Map<(Size, Int), Int> = Map(),  // By site and interval.
}

pub fn name_of(site: Size) -> Text { "site-{site}" }

pub fn play(
  sites: [Site],
  wishes: [SpeedWish],
  free: Size,
  cap: Cap,
  more: [Event] = [],
  max_speed: LinkRate = link,
) -> SpeedPlay {
  terms = Terms { ..terms_for(link, free, cap), max_speed }
  var game = SpeedPlay { terms, state: State.new(), sites, parcels: [], events: [] }
  for i, site in sites { game.set_speed(opening() - 1h, i, site.speed) }
  for i, wish in wishes {
    placed = opening() + wish.placed
    game.parcels.push(SpeedParcel {
      wish,
      key: (name_of(wish.site), "bundle-{i}"),
      deadline: placed + wish.notice,
    })

    game.events.push(Event { at: placed, action: :order(i) })
  }

  game.events.extend(more)
  while game.events.find_min_by(event => event.at) is some(next) {
    event = game.events.remove(next)
    expect event.at < opening() + 1h
    game.step(event.at, event.action)
    for edit other in game.events {
      if other.waits_for is some(ahead) and not game.state.is_in_line(ahead) {
        other.at = event.at
        other.waits_for = none
      }
    }

    // A punctual site never loses its place in the plan, even where a raise could make up for that.
    for parcel in game.parcels {
      if game.is_owed(parcel) {
        expect game.state.orders.get(parcel.key)?.reserved == parcel.size - parcel.held
      }
    }
  }

  // Rule 5.
  for parcel in game.parcels {
    if game.is_owed(parcel) { expect parcel.arrived is some(at) and at <= parcel.deadline }
  }

  game
}

// What a site that has set this speed can really be sent, or none if only the link limits it.
fn SpeedPlay.limit_for(self, speed: LinkRate?) -> LinkRate? {
  if @terms.max_speed < link and not (speed is some(rate) and rate <= @terms.max_speed) {
    return @terms.max_speed
  }

  speed
}

fn SpeedPlay.is_owed(self, parcel: SpeedParcel) -> Bool {
  parcel.is_open
    and parcel.wish.habit is :fetches | :closes(_) | :moves_deadline(_, _)
    and @sites[parcel.wish.site].manner is not :slower(_)
}

fn SpeedPlay.step(edit self, now: Moment, action: Action) {
  match action {
    :order(i) => {
      SpeedParcel { wish, key, deadline, .. } = copy @parcels[i]
      @parcels[i].size = wish.size else most_accepted(@state, @terms, now, key, deadline)
      if not @order(now, i, deadline) { return }
      for (time, next) in plans_of(i, wish.habit, now) {
        @events.push(Event { at: now + time, action: next })
      }
    }
    :fetch(i, offset) => @fetch(now, i, offset)
    :nibble(i) => if @parcels[i].held < @parcels[i].size {
      _ = @ask(now, i, Span { start: @parcels[i].held, end: @parcels[i].held + 1 })
    }
    :stall(i, time) => for edit event in @events {
      if event.action is :fetch(other, _) and other == i {
        event = Event { at: now + time, action: event.action }
      }
    }
    :close(i) => {
      before = copy @state
      orders.close(edit @state, @terms, now, @parcels[i].key) catch _ { panic("the order is open") }
      @check_fall(now, before)
      @parcels[i].is_open = false
      @hang_up(i)
    }
    :move_deadline(i, notice) => if @parcels[i].arrived is none { _ = @order(now, i, now + notice) }
    :start_again(i) => {
      @hang_up(i)
      @fetch(now, i, 0)
    }
    :set_speed(site, speed) => @set_speed(now, site, speed)
    :restart => {
      @state.requests.clear()
      @state.kept_up.clear()
      @state.lane_paces.clear()
      for edit event in @events {
        if event.is_waiting { event.at = now }
      }
    }
  }
}

fn SpeedPlay.hang_up(edit self, parcel: Size) {
  @events.retain(event => not (event.action is :fetch(other, _) and other == parcel))
}

fn plans_of(i: Size, habit: Habit, now: Moment) -> List<(Duration, Action)> {
  get: (Duration, Action) = (1ms * (ms_of(now) % 21), :fetch(i, 0))
  match habit {
    :fetches => [get]
    :never_fetches => []
    :stalls(at, time) => [get, (at, :stall(i, time))]
    :closes(at) | :withdraws(at, true) => [get, (at + 21ms, :close(i))]
    :withdraws(at, false) => [(at, :close(i))]
    :moves_deadline(at, notice) => [get, (at, :move_deadline(i, notice))]
    :starts_again(at) => [get, (at + 21ms, :start_again(i))]
    :pesters(pause, nibbles) => {
      var plans = List<(Duration, Action)>()
      for n in 1..=80 {
        notice = 1ms * (interval_ms - ms_of(now + pause * n) % interval_ms + n)
        plans.push((pause * n, :move_deadline(i, notice)))
        if nibbles { plans.push((pause * n + 1ms, :nibble(i))) }
      }

      plans
    }
  }
}

fn SpeedPlay.order(edit self, now: Moment, i: Size, deadline: Moment) -> Bool {
  SpeedParcel { key, size, held, .. } = copy @parcels[i]
  before = copy @state
  orders.place(edit @state, @terms, now, key, version_of(size), deadline) catch _ {
    @state = copy before
    var asked = plays.reviewed(@state, @terms, now)
    asked.orders.put(key, state.Order {
      version: version_of(size),
      deadline,
      reserved: size - held,
    })

    @check_refusal(now, asked, key.0, other => other == key)
    return false
  }

  @parcels[i].deadline = deadline
  @parcels[i].is_open = true
  @check_raises(before, @books(now, @state, paced: @state))
  true
}

fn SpeedPlay.set_speed(edit self, now: Moment, site: Size, speed: LinkRate?) {
  before = copy @state
  speeds.change(edit @state, @terms, now, name_of(site), speed) catch _ {
    @state = copy before
    var asked = without_partials(plays.reviewed(@state, @terms, now))
    asked.speeds.put(name_of(site), speed else panic("none is always accepted"))
    @check_refusal(now, asked, name_of(site), key => key.0 == name_of(site))
    return
  }

  was = replace(edit @sites[site].speed, speed)
  if @limit_for(speed) is some(rate) and rate < (@limit_for(was) else Int.max_value()) {
    @check_raises(before, @books(now, without_partials(@state), paced: @state))
  } else {
    expect ceilings_of(@state, @terms) == ceilings_of(before, @terms)
  }
}

fn without_partials(full: State) -> State {
  var rest = copy full
  for (key, order) in full.reserving_orders() {
    if order.is_short { rest.orders.remove(key) }
  }

  rest
}

// Asks for a piece, and plans the next request as `delivery.deliver` would.
fn SpeedPlay.fetch(edit self, now: Moment, i: Size, offset: Size) {
  match @ask(now, i, Span { start: offset, end: @parcels[i].size }) {
    :wait(time, waits_for) => {
      expect time > 0s
      @events.push(Event { at: now + time, action: :fetch(i, offset), is_waiting: true, waits_for })
    }
    :send(size) => {
      taken = @sites[@parcels[i].wish.site].busy_until
      if offset + size < @parcels[i].size {
        @events.push(Event {
          at: (taken + @sites[@parcels[i].wish.site].latency).round_up(1ms),
          action: :fetch(i, offset + size),
        })
      } else if @parcels[i].arrived is none {
        @parcels[i].arrived = taken
      }
    }
  }
}

fn SpeedPlay.ask(edit self, now: Moment, i: Size, span: Span) -> orders.Release {
  parcel = copy @parcels[i]
  before = copy @state
  release = plays.ask(edit @state, @terms, now, parcel.key, span)

  // The plan that it acted on had the piece's bytes reserved too, unless there was no room for
  // them.
  size = if release is :send(size) { size } else { 0 }
  interval = ms_of(now) / interval_ms
  used = @sent.get(interval) else 0
  spends = used <= ceilings_of(@state, @terms)[audit.month_number(interval)] < used + size
  if spends or ceilings_of(@state, @terms) != ceilings_of(before, @terms) {
    var planned = copy @state
    _ = planned.orders.update(parcel.key, order => { order.reserved += size })
    var books = @books(now, planned, paced: before)
    if not books.can_keep_promises() and @state.orders.get(parcel.key)?.reserved == 0 {
      expect not spends  // Bytes that have no reservation start no burst.
      books = @books(now, @state, paced: before)
    }

    expect not @is_owed(parcel) or ceilings_of(@state, @terms) == ceilings_of(before, @terms)
    @check_raises(before, books)
    expect not (spends and SpeedBooks { ..books, free: 0 }.can_keep_promises())  // Rule 6.
  }

  if size == 0 { return release }
  @parcels[i].held = max(parcel.held, span.start + size)
  @sent[interval] = used + size
  speed = @limit_for(@sites[parcel.wish.site].speed) else link
  edit site = @sites[parcel.wish.site]
  edit to_site = @sent_to.get_or_insert((parcel.wish.site, interval), 0)
  to_site += size
  expect to_site <= 10 * speed  // Rule 10.

  time = 1s * size / min(speed, link)
  site.busy_until = max(site.busy_until, now) + match site.manner {
    :at_once => 0s
    :at_its_speed => time
    :slower(percent) => time * 100 / percent
  }

  release
}

// It takes the server's word for the reservations, and for how far the link and each lane had been
// `paced`, less `lost` of their time.
fn SpeedPlay.books(
  self,
  now: Moment,
  reserved: State,
  paced: State,
  lost: Duration = 0s,
) -> SpeedBooks {
  current = ms_of(now).floor_div(interval_ms)
  meter = paced.meter(@terms, @terms.calendar.interval_at(now))
  SpeedBooks {
    current,
    room: max(meter.reach(@terms.progress_at(now)) - link * lost.ms() / 1000, 0),
    lanes: List.filled_by(@sites.size, site => {
      speed = @limit_for(paced.speeds.get(name_of(site))) else return (peak, peak)
      position = lanes.lane_of(paced, @terms, now, name_of(site))?.position else 0
      (max(9 * speed - position - speed * lost.ms() / 1000, 0), 9 * speed)
    }),
    volumes: @sent,
    ceilings: ceilings_of(reserved, @terms),
    free: @terms.free else panic("a play has a number of free intervals"),
    jobs: reserved.reserving_orders().map(((key, order)) => Job {
      site: @parcels.first_where(parcel => parcel.key == key)?.wish.site
        else panic("it was placed"),
      bytes: order.reserved,
      intervals: max(ms_of(order.deadline) / interval_ms - current, 0),
    }),
  }
}

// Rules 3 and 12: the old ceilings weren't enough, the new ones are, a byte less wouldn't be, and
// the numbers that WHY gives are true.
fn SpeedPlay.check_raises(self, before: State, books: SpeedBooks) {
  expect books.can_keep_promises()
  (was, raised) = (ceilings_of(before, @terms), books.ceilings)
  if was == raised { return }

  lower = [max(was[0], raised[0] - 1), max(was[1], raised[1] - 1)]
  expect not SpeedBooks { ..books, ceilings: lower }.can_keep_promises()
  short = SpeedBooks { ..books, ceilings: was }
  for month in months() {
    for why in explained_since(before, @state, month) {
      :raise(raise) = why.reason else panic("only a CLOSE lowers a ceiling")
      last = ms_of(raise.deadline) / interval_ms - books.current
      due = SpeedBooks { ..short, jobs: books.jobs.filter(job => job.intervals <= last) }
      expect raise.needed == due.jobs.sum(job => job.bytes)
      expect raise.needed - raise.possible
        == books.jobs.sum(job => job.bytes) - short.most_in_time()
      expect raise.possible <= due.most_in_time()
    }
  }
}

// The new ceilings are enough, and a byte less wouldn't be.
fn SpeedPlay.check_fall(self, now: Moment, before: State) {
  var books = @books(now, @state, paced: @state)
  (was, fallen) = (ceilings_of(before, @terms), books.ceilings)
  expect fallen == was or books.can_keep_promises()

  // If nothing fell, that may be because unused time that nobody needs would have been given up.
  present = link * (ms_of(now) % interval_ms) / 1000
  if fallen == was {
    books.room = books.room_needed((peak - present).clamp(0, books.room))
  }

  for ceilings in audit.check_fall(books.current, @sent, books.free, 20_000, was, fallen) {
    expect not SpeedBooks { ..books, ceilings }.can_keep_promises()
  }
}

// Even the highest ceiling wouldn't do for the new promises, once the unused time that the others
// don't need is given up. If they need none, a site that has left an order unfetched may be refused
// any deadline that depends on the current interval.
fn SpeedPlay.check_refusal(
  self,
  now: Moment,
  asked: State,
  site: Str,
  is_new: fn(OrderKey) -> Bool,
) {
  limit = highest_ceiling(@terms)
  var rest = copy asked
  for (key, _) in asked.reserving_orders() {
    if is_new(key) { rest.orders.remove(key) }
  }

  var books = SpeedBooks { ..@books(now, asked, paced: asked, lost: 2s), ceilings: [limit, limit] }

  // Only the site's own lane loses time.
  others = SpeedBooks { ..@books(now, rest, paced: asked), ceilings: [limit, limit] }
  for i, lane in others.lanes {
    if name_of(i) != site { books.lanes[i] = lane }
  }

  needed = others.room_needed(books.room)
  has_left_one = asked.unused_holds.get(site)?.interval == @terms.calendar.interval_at(now)
  books.room = if has_left_one and needed == books.room { 0 } else { needed }
  expect not books.can_keep_promises()
}
