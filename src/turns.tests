// Plays sites with speeds to the end, and judges the result as they and the carrier would. Raises,
// refusals and bursts are checked against the model in flows.tests.
import random
import ./audit { interval_ms, ms_of, opening }
import ./calendar { Calendar }
import ./flows { Job }
import ./orders { Span }
import ./pairs
import ./plays {
  Cap, ceilings_of, explained_since, highest_ceiling, months, most_accepted, terms_for, version_of,
}
import ./speeds
import ./terms { LinkRate }

const link = 10_000
const peak = 90_000

// How fast a site really takes its pieces.
type Manner =
  | at_once
  | at_its_speed           // Or at the link's, if that's lower or it has none.
  | slower(percent: Size)  // It only has that much of the speed that's planned for.

data Site {
  speed: LinkRate? = none,
  manner: Manner = :at_its_speed,
  latency: Duration = 0s,  // It asks for each piece this long after it has taken the last.
  busy_until: Moment = Moment.epoch(),  // All of its connections share one line.
}

// Times count from the order.
type Habit =
  | fetches
  | never_fetches
  | stalls(at: Duration, time: Duration)
  | closes(at: Duration)
  // It closes one order after another before it has caught up, so it isn't owed a hold for each.
  | withdraws(at: Duration, is_fetching: Bool)
  | moves_deadline(at: Duration, notice: Duration)
  | starts_again(at: Duration)
  | pesters(pause: Duration, nibbles: Bool)  // It moves its deadline 80 times, and never fetches.

// With no `size`, it's for the most that would be accepted, which leaves the plan no slack.
data Wish {
  site: Size,
  placed: Duration = 0s,
  notice: Duration,
  size: Size? = none,
  habit: Habit = :fetches,
}

data Parcel {
  wish: Wish,
  key: OrderKey,
  size: Size = 0,
  deadline: Moment,
  held: Size = 0,
  is_open: Bool = false,
  arrived: Moment? = none,
}

type Action =
  | order(parcel: Size)
  | fetch(parcel: Size, offset: Size)
  | nibble(parcel: Size)
  | stall(parcel: Size, time: Duration)
  | close(parcel: Size)
  | move_deadline(parcel: Size, notice: Duration)
  | start_again(parcel: Size)
  | set_speed(site: Size, speed: LinkRate?)
  | restart

data Event { at: Moment, action: Action, is_waiting: Bool = false, waits_for: OrderKey? = none }

data Play {
  terms: Terms,
  state: State,
  sites: List<Site>,
  parcels: List<Parcel>,
  events: List<Event>,
  sent: Map<Int, Int> = Map(),             // By interval.
  sent_to: Map<(Size, Int), Int> = Map(),  // By site and interval.
}

fn name_of(site: Size) -> Text { "site-{site}" }

fn play(
  sites: [Site],
  wishes: [Wish],
  free: Size,
  cap: Cap,
  more: [Event] = [],
  max_speed: LinkRate = link,
) -> Play {
  terms = Terms { ..terms_for(link, free, cap), max_speed }
  var game = Play { terms, state: State.new(), sites, parcels: [], events: [] }
  for i, site in sites { game.set_speed(opening() - 1h, i, site.speed) }
  for i, wish in wishes {
    placed = opening() + wish.placed
    game.parcels.push(Parcel {
      wish,
      key: (name_of(wish.site), "bundle-{i}"),
      deadline: placed + wish.notice,
    })

    game.events.push(Event { at: placed, action: :order(i) })
  }

  game.events.extend(more)
  while game.events.find_min_by(event => event.at) is some(next) {
    event = game.events.remove(next)
    expect event.at < opening() + 1h
    game.step(event.at, event.action)
    for edit other in game.events {
      if other.waits_for is some(ahead) and not game.state.is_in_line(ahead) {
        other.at = event.at
        other.waits_for = none
      }
    }

    // A punctual site never loses its place in the plan, even where a raise could make up for that.
    for parcel in game.parcels {
      if game.is_owed(parcel) {
        expect game.state.orders.get(parcel.key)?.reserved == parcel.size - parcel.held
      }
    }
  }

  // Rule 5.
  for parcel in game.parcels {
    if game.is_owed(parcel) { expect parcel.arrived is some(at) and at <= parcel.deadline }
  }

  game
}

// What a site that has set this speed can really be sent, or none if only the link limits it.
fn Play.limit_for(self, speed: LinkRate?) -> LinkRate? {
  if @terms.max_speed < link and not (speed is some(rate) and rate <= @terms.max_speed) {
    return @terms.max_speed
  }

  speed
}

fn Play.is_owed(self, parcel: Parcel) -> Bool {
  parcel.is_open
    and parcel.wish.habit is :fetches | :closes(_) | :moves_deadline(_, _)
    and @sites[parcel.wish.site].manner is not :slower(_)
}

fn Play.step(edit self, now: Moment, action: Action) {
  match action {
    :order(i) => {
      Parcel { wish, key, deadline, .. } = copy @parcels[i]
      @parcels[i].size = wish.size else most_accepted(@state, @terms, now, key, deadline)
      if not @order(now, i, deadline) { return }
      for (time, next) in plans_of(i, wish.habit, now) {
        @events.push(Event { at: now + time, action: next })
      }
    }
    :fetch(i, offset) => @fetch(now, i, offset)
    :nibble(i) => if @parcels[i].held < @parcels[i].size {
      _ = @ask(now, i, Span { start: @parcels[i].held, end: @parcels[i].held + 1 })
    }
    :stall(i, time) => for edit event in @events {
      if event.action is :fetch(other, _) and other == i {
        event = Event { at: now + time, action: event.action }
      }
    }
    :close(i) => {
      before = copy @state
      orders.close(edit @state, @terms, now, @parcels[i].key) catch _ { panic("the order is open") }
      @check_fall(now, before)
      @parcels[i].is_open = false
      @hang_up(i)
    }
    :move_deadline(i, notice) => if @parcels[i].arrived is none { _ = @order(now, i, now + notice) }
    :start_again(i) => {
      @hang_up(i)
      @fetch(now, i, 0)
    }
    :set_speed(site, speed) => @set_speed(now, site, speed)
    :restart => {
      @state.requests.clear()
      @state.kept_up.clear()
      @state.lane_paces.clear()
      for edit event in @events {
        if event.is_waiting { event.at = now }
      }
    }
  }
}

fn Play.hang_up(edit self, parcel: Size) {
  @events.retain(event => not (event.action is :fetch(other, _) and other == parcel))
}

fn plans_of(i: Size, habit: Habit, now: Moment) -> List<(Duration, Action)> {
  get: (Duration, Action) = (1ms * (ms_of(now) % 21), :fetch(i, 0))
  match habit {
    :fetches => [get]
    :never_fetches => []
    :stalls(at, time) => [get, (at, :stall(i, time))]
    :closes(at) | :withdraws(at, true) => [get, (at + 21ms, :close(i))]
    :withdraws(at, false) => [(at, :close(i))]
    :moves_deadline(at, notice) => [get, (at, :move_deadline(i, notice))]
    :starts_again(at) => [get, (at + 21ms, :start_again(i))]
    :pesters(pause, nibbles) => {
      var plans = List<(Duration, Action)>()
      for n in 1..=80 {
        notice = 1ms * (interval_ms - ms_of(now + pause * n) % interval_ms + n)
        plans.push((pause * n, :move_deadline(i, notice)))
        if nibbles { plans.push((pause * n + 1ms, :nibble(i))) }
      }

      plans
    }
  }
}

fn Play.order(edit self, now: Moment, i: Size, deadline: Moment) -> Bool {
  Parcel { key, size, held, .. } = copy @parcels[i]
  before = copy @state
  orders.place(edit @state, @terms, now, key, version_of(size), deadline) catch _ {
    @state = copy before
    var asked = plays.reviewed(@state, @terms, now)
    asked.orders.put(key, state.Order {
      version: version_of(size),
      deadline,
      reserved: size - held,
    })

    @check_refusal(now, asked, key.0, other => other == key)
    return false
  }

  @parcels[i].deadline = deadline
  @parcels[i].is_open = true
  @check_raises(before, @books(now, @state, paced: @state))
  true
}

fn Play.set_speed(edit self, now: Moment, site: Size, speed: LinkRate?) {
  before = copy @state
  speeds.change(edit @state, @terms, now, name_of(site), speed) catch _ {
    @state = copy before
    var asked = without_partials(plays.reviewed(@state, @terms, now))
    asked.speeds.put(name_of(site), speed else panic("none is always accepted"))
    @check_refusal(now, asked, name_of(site), key => key.0 == name_of(site))
    return
  }

  was = replace(edit @sites[site].speed, speed)
  if @limit_for(speed) is some(rate) and rate < (@limit_for(was) else Int.max_value()) {
    @check_raises(before, @books(now, without_partials(@state), paced: @state))
  } else {
    expect ceilings_of(@state, @terms) == ceilings_of(before, @terms)
  }
}

fn without_partials(full: State) -> State {
  var rest = copy full
  for (key, order) in full.reserving_orders() {
    if order.is_short { rest.orders.remove(key) }
  }

  rest
}

// Asks for a piece, and plans the next request as `delivery.deliver` would.
fn Play.fetch(edit self, now: Moment, i: Size, offset: Size) {
  match @ask(now, i, Span { start: offset, end: @parcels[i].size }) {
    :wait(time, waits_for) => {
      expect time > 0s
      @events.push(Event { at: now + time, action: :fetch(i, offset), is_waiting: true, waits_for })
    }
    :send(size) => {
      taken = @sites[@parcels[i].wish.site].busy_until
      if offset + size < @parcels[i].size {
        @events.push(Event {
          at: (taken + @sites[@parcels[i].wish.site].latency).round_up(1ms),
          action: :fetch(i, offset + size),
        })
      } else if @parcels[i].arrived is none {
        @parcels[i].arrived = taken
      }
    }
  }
}

fn Play.ask(edit self, now: Moment, i: Size, span: Span) -> orders.Release {
  parcel = copy @parcels[i]
  before = copy @state
  release = plays.ask(edit @state, @terms, now, parcel.key, span)

  // The plan that it acted on had the piece's bytes reserved too, unless there was no room for
  // them.
  size = if release is :send(size) { size } else { 0 }
  interval = ms_of(now) / interval_ms
  used = @sent.get(interval) else 0
  spends = used <= ceilings_of(@state, @terms)[audit.month_number(interval)] < used + size
  if spends or ceilings_of(@state, @terms) != ceilings_of(before, @terms) {
    var planned = copy @state
    _ = planned.orders.update(parcel.key, order => { order.reserved += size })
    var books = @books(now, planned, paced: before)
    if not books.can_keep_promises() and @state.orders.get(parcel.key)?.reserved == 0 {
      expect not spends  // Bytes that have no reservation start no burst.
      books = @books(now, @state, paced: before)
    }

    expect not @is_owed(parcel) or ceilings_of(@state, @terms) == ceilings_of(before, @terms)
    @check_raises(before, books)
    expect not (spends and Books { ..books, free: 0 }.can_keep_promises())  // Rule 6.
  }

  if size == 0 { return release }
  @parcels[i].held = max(parcel.held, span.start + size)
  @sent[interval] = used + size
  speed = @limit_for(@sites[parcel.wish.site].speed) else link
  edit site = @sites[parcel.wish.site]
  edit to_site = @sent_to.get_or_insert((parcel.wish.site, interval), 0)
  to_site += size
  expect to_site <= 10 * speed  // Rule 10.

  time = 1s * size / min(speed, link)
  site.busy_until = max(site.busy_until, now) + match site.manner {
    :at_once => 0s
    :at_its_speed => time
    :slower(percent) => time * 100 / percent
  }

  release
}

// How things stood when the server made a decision. A job's intervals count from the `current` one.
data Books {
  current: Int,
  room: Int,                // What the rest of it could carry at full speed.
  lanes: List<(Int, Int)>,  // What each site can take of that, and of a whole interval.
  volumes: Map<Int, Int>,
  ceilings: [Int; 2],
  free: Int,
  jobs: List<Job>,
}

// It takes the server's word for the reservations, and for how far the link and each lane had been
// `paced`, less `lost` of their time.
fn Play.books(self, now: Moment, reserved: State, paced: State, lost: Duration = 0s) -> Books {
  current = ms_of(now).floor_div(interval_ms)
  meter = paced.meter(@terms, @terms.calendar.interval_at(now))
  Books {
    current,
    room: max(meter.reach(@terms.progress_at(now)) - link * lost.ms() / 1000, 0),
    lanes: List.filled_by(@sites.size, site => {
      speed = @limit_for(paced.speeds.get(name_of(site))) else return (peak, peak)
      position = lanes.lane_of(paced, @terms, now, name_of(site))?.position else 0
      (max(9 * speed - position - speed * lost.ms() / 1000, 0), 9 * speed)
    }),
    volumes: @sent,
    ceilings: ceilings_of(reserved, @terms),
    free: @terms.free else panic("a play has a number of free intervals"),
    jobs: reserved.reserving_orders().map(((key, order)) => Job {
      site: @parcels.first_where(parcel => parcel.key == key)?.wish.site
        else panic("it was placed"),
      bytes: order.reserved,
      intervals: max(ms_of(order.deadline) / interval_ms - current, 0),
    }),
  }
}

// The most that can arrive in time. Bursts are best first, but the current interval may be left.
fn Books.most_in_time(self) -> Int {
  count = @jobs.map(job => job.intervals).max() else return 0
  sites =
    @lanes.map(((rest, whole)) => List.filled_by(count, t => if t == 0 { rest } else { whole }))
  [0, 1]
      .filter_map(first_burst => {
        var free_left = [0, 1].map(
          month => @free - @volumes.count((interval, bytes) => {
            interval < @current
              and audit.month_number(interval) == month
              and bytes > @ceilings[month]
          })
        )

        var carried = List<Int>()
        for t in 0..count {
          month = audit.month_number(@current + t)
          room = if t == 0 { @room } else { peak }
          under_ceiling = @ceilings[month] - (@volumes.get(@current + t) else 0)
          if t >= first_burst and free_left[month] > 0 {
            free_left[month] -= 1
            carried.push(room)
          } else {
            if under_ceiling < 0 { return none }
            carried.push(min(under_ceiling, room))
          }
        }

        flows.most_in_time(@jobs, sites, carried)
      })
      .max()
    else panic("an interval that's over the ceiling is a free one")
}

fn Books.can_keep_promises(self) -> Bool { @most_in_time() == @jobs.sum(job => job.bytes) }

// What the jobs need of the room, but no less than `least`.
fn Books.room_needed(self, least: Int) -> Int {
  pairs.lowest(least, @room, room => Books { ..self, room }.can_keep_promises())
}

// Rules 3 and 12: the old ceilings weren't enough, the new ones are, a byte less wouldn't be, and
// the numbers that WHY gives are true.
fn Play.check_raises(self, before: State, books: Books) {
  expect books.can_keep_promises()
  (was, raised) = (ceilings_of(before, @terms), books.ceilings)
  if was == raised { return }

  lower = [max(was[0], raised[0] - 1), max(was[1], raised[1] - 1)]
  expect not Books { ..books, ceilings: lower }.can_keep_promises()
  short = Books { ..books, ceilings: was }
  for month in months() {
    for why in explained_since(before, @state, month) {
      :raise(raise) = why.reason else panic("only a CLOSE lowers a ceiling")
      last = ms_of(raise.deadline) / interval_ms - books.current
      due = Books { ..short, jobs: books.jobs.filter(job => job.intervals <= last) }
      expect raise.needed == due.jobs.sum(job => job.bytes)
      expect raise.needed - raise.possible
        == books.jobs.sum(job => job.bytes) - short.most_in_time()
      expect raise.possible <= due.most_in_time()
    }
  }
}

// The new ceilings are enough, and a byte less wouldn't be.
fn Play.check_fall(self, now: Moment, before: State) {
  var books = @books(now, @state, paced: @state)
  (was, fallen) = (ceilings_of(before, @terms), books.ceilings)
  expect fallen == was or books.can_keep_promises()

  // If nothing fell, that may be because unused time that nobody needs would have been given up.
  present = link * (ms_of(now) % interval_ms) / 1000
  if fallen == was {
    books.room = books.room_needed((peak - present).clamp(0, books.room))
  }

  for ceilings in audit.check_fall(books.current, @sent, books.free, 20_000, was, fallen) {
    expect not Books { ..books, ceilings }.can_keep_promises()
  }
}

// Even the highest ceiling wouldn't do for the new promises, once the unused time that the others
// don't need is given up. If they need none, a site that has left an order unfetched may be refused
// any deadline that depends on the current interval.
fn Play.check_refusal(self, now: Moment, asked: State, site: Str, is_new: fn(OrderKey) -> Bool) {
  limit = highest_ceiling(@terms)
  var rest = copy asked
  for (key, _) in asked.reserving_orders() {
    if is_new(key) { rest.orders.remove(key) }
  }

  var books = Books { ..@books(now, asked, paced: asked, lost: 2s), ceilings: [limit, limit] }

  // Only the site's own lane loses time.
  others = Books { ..@books(now, rest, paced: asked), ceilings: [limit, limit] }
  for i, lane in others.lanes {
    if name_of(i) != site { books.lanes[i] = lane }
  }

  needed = others.room_needed(books.room)
  has_left_one = asked.unused_holds.get(site)?.interval == @terms.calendar.interval_at(now)
  books.room = if has_left_one and needed == books.room { 0 } else { needed }
  expect not books.can_keep_promises()
}

type Few = Int where 0 <= it <= 3

fn some_speed(edit rng: random.Rng) -> LinkRate? {
  if rng.below(5) == 0 { none } else { 1_000 + (rng.below(12_000) >> rng.below(5)) }
}

fn punctual_site(edit rng: random.Rng) -> Site {
  Site {
    speed: some_speed(edit rng),
    manner: if rng.below(3) == 0 { :at_once } else { :at_its_speed },
    latency: 1ms * rng.below(5),
  }
}

fn punctual_wish(edit rng: random.Rng, sites: Size) -> Wish {
  Wish {
    site: rng.below(sites),
    placed: 1ms * (rng.below(60_000) >> rng.below(8)),
    notice: 1s * (10 + rng.below(50)),
    size: if rng.below(3) == 0 { none } else { 1 + (rng.below(100_000) >> rng.below(6)) },
  }
}

fn changes(edit rng: random.Rng, sites: Size) -> List<Event> {
  List.filled_by(rng.below(5), _ => Event {
    at: opening() + 1ms * rng.below(60_000),
    action: if rng.below(4) == 0 {
      :restart
    } else {
      :set_speed(rng.below(sites), some_speed(edit rng))
    },
  })
}

test "sites that fetch at their speeds meet their deadlines, with no later raise" (
  seed: u32,
  free: Few,
  cap: Cap,
) {
  play_punctual_sites(seed, free, cap)
}

fn play_punctual_sites(seed: u32, free: Few, cap: Cap, max_speed: LinkRate = link) {
  var rng = random.new(seed)
  sites = List.filled_by(4, _ => punctual_site(edit rng))
  wishes = List.filled_by(5, _ => punctual_wish(edit rng, sites.size))
  _ = play(sites, wishes, free, cap, changes(edit rng, sites.size), max_speed)
}

test "a punctual site meets its deadline, whatever the others set and do" (
  seed: u32,
  free: Few,
  cap: Cap,
) {
  play_any_sites(seed, free, cap)
}

fn play_any_sites(seed: u32, free: Few, cap: Cap, max_speed: LinkRate = link) {
  var rng = random.new(seed)
  sites = List.filled_by(4, _ => {
    site = punctual_site(edit rng)
    if rng.below(3) == 0 { Site { ..site, manner: :slower(20 + rng.below(75)) } } else { site }
  })

  wishes = List.filled_by(6, _ => {
    habit = if rng.below(2) == 0 { Habit.fetches } else { bad_habit(edit rng) }
    Wish { ..punctual_wish(edit rng, sites.size), habit }
  })

  _ = play(sites, wishes, free, cap, changes(edit rng, sites.size), max_speed)
}

type UnderLink = Int where 1_000 <= it < link

test "where the machine is slower than the link, punctual sites meet their deadlines at its speed" (
  seed: u32,
  free: Few,
  cap: Cap,
  max_speed: UnderLink,
  is_everyone_punctual: Bool,
) {
  if is_everyone_punctual {
    play_punctual_sites(seed, free, cap, max_speed)
  } else {
    play_any_sites(seed, free, cap, max_speed)
  }
}

fn bad_habit(edit rng: random.Rng) -> Habit {
  (at, time) = (1ms * rng.below(20_000), 1ms * (rng.below(30_000) >> rng.below(6)))
  habits: List<Habit> = [
    :never_fetches,
    :stalls(0s, time),
    :stalls(at, time),
    :closes(at),
    :moves_deadline(at, time),
    :starts_again(at),
    :pesters(1ms * (1 + rng.below(200)), rng.below(2) == 0),
  ]
  habits[rng.below(habits.size)]
}

// Two slow sites and a rival take all the room between them, and a fourth site wants any that's
// left.
test "with no slack at all, a punctual site loses nothing to one that lags" (
  seed: u32,
  free: Few,
  cap: Cap,
) {
  var rng = random.new(seed)
  rival = Site {
    speed: some_speed(edit rng),
    manner: if rng.below(2) == 0 { :at_once } else { :slower(10 + rng.below(85)) },
  }

  sites = [punctual_site(edit rng), punctual_site(edit rng), rival, punctual_site(edit rng)]
  wishes = List.filled_by(5, i => {
    site = if i < 3 { i } else { rng.below(3) }
    Wish {
      site,
      placed: 1ms * (rng.below(10_000) >> rng.below(8)),
      notice: 1s * (10 + rng.below(30)),
      size: if rng.below(2) == 0 { none } else { 1 + rng.below(20_000) },
      habit: if site == 2 and rng.below(2) == 0 { bad_habit(edit rng) } else { :fetches },
    }
  })

  unhurried = Wish { site: 3, notice: 30m, size: 60_000 }
  _ = play(sites, wishes + [unhurried], free, cap, changes(edit rng, sites.size))
}

test "what punctual sites can't take goes to the others" (seed: u32, free: Few, cap: Cap) {
  var rng = random.new(seed)
  sites = List.filled_by(3, _ => punctual_site(edit rng)) + [Site {}]
  wishes = List.filled_by(4, _ => punctual_wish(edit rng, 3))
  game = play(sites, [Wish { site: 3, notice: 30m, size: 200_000 }] + wishes, free, cap)
  last = ms_of(game.parcels[0].arrived else panic("it's punctual")) / interval_ms
  for interval in 0..last { expect (game.sent.get(interval) else 0) >= 20_000 }
}

test "a slow site that starts late and then keeps fetching is sent all that fits by its deadline" (
  seed: u32,
  free: Few,
  cap: Cap,
) {
  var rng = random.new(seed)
  sites = [punctual_site(edit rng), punctual_site(edit rng)]
  (back, notice) = (1ms * (1_000 + rng.below(30_000)), 1s * (10 + rng.below(50)))
  wishes = [
    Wish { site: 0, placed: 1ms, notice, habit: :stalls(0s, back) },
    Wish { site: 1, placed: 2ms, notice: 30m, size: 60_000 },
  ]
  game = play(sites, wishes, free, cap)

  // It's only counted on from the interval after the one in which it came back.
  (first, end) = (back.ms() / interval_ms + 1, notice.ms() / interval_ms)
  most = 9 * min(sites[0].speed else link, link)
  ceiling = ceilings_of(game.state, game.terms)[0]
  var in_time = 0
  for interval in 0..end { in_time += game.sent_to.get((0, interval)) else 0 }
  bursts = min(free, max(end - first, 0))
  fits = bursts * most + max(end - first - bursts, 0) * min(most, ceiling)
  expect in_time >= min(fits, game.parcels[0].size)
}

test "a site that keeps changing its speed, and never fetches, costs the others nothing" (
  seed: u32,
  free: Few,
  cap: Cap,
) {
  play_changing_speed(seed, free, cap)
}

fn play_changing_speed(seed: u32, free: Few, cap: Cap) {
  var rng = random.new(seed)
  sites = [punctual_site(edit rng), punctual_site(edit rng), Site {}]
  wishes = [
    Wish {
      site: 2,
      notice: 1s * (10 + rng.below(30)),
      size: 1 + rng.below(9_000),
      habit: :never_fetches,
    },
    Wish { site: 0, placed: 1ms, notice: 1s * (10 + rng.below(30)) },
    Wish { site: 1, placed: 2ms, notice: 1s * (10 + rng.below(30)) },
  ]
  pause = 1ms * (1 + rng.below(200))
  flips = List.filled_by(200, n => Event {
    at: opening() + pause * n,
    action: :set_speed(2, some_speed(edit rng)),
  })

  _ = play(sites, wishes, free, cap, flips)
}

// One site mistypes a deadline, and closes that order about when the others place theirs.
test "a fall costs a punctual site nothing, at any speed" (seed: u32, free: Few) {
  play_mistake(seed, free)
}

fn play_mistake(seed: u32, free: Few) {
  var rng = random.new(seed)
  sites = List.filled_by(3, _ => punctual_site(edit rng)) + [Site {}]
  (placed, at) = (1ms * rng.below(60_000), 1ms * (rng.below(20_000) >> rng.below(10)))
  mistake = Wish {
    site: 3,
    placed,
    notice: 1m,
    size: 200_000 + rng.below(200_000),
    habit: :closes(at),
  }

  others = List.filled_by(1 + rng.below(3), _ => Wish {
    site: rng.below(3),
    placed: placed + at + 20ms - 1ms * (rng.below(at.ms() + 1) >> rng.below(12)),
    notice: 1s * (10 + rng.below(40)),
    size: 1 + rng.below(150_000),
  })

  unhurried = List.filled(rng.below(2), Wish { site: 2, notice: 30m, size: 200_000 })
  _ = play(sites, [mistake] + others + unhurried, free, :any_raises)
}

// The first site has no slack and loses time, while the others order, fetch, close and set speeds.
test "nobody's request is held up by a site that's behind, at any speed" (
  seed: u32,
  free: Few,
  cap: Cap,
) {
  play_beside_laggard(seed, free, cap)
}

fn play_beside_laggard(seed: u32, free: Few, cap: Cap) {
  var rng = random.new(seed)
  speed = if rng.below(2) == 0 { some_speed(edit rng) } else { none }
  slow = Site { speed, manner: :slower(40 + rng.below(50)) }
  sites = List.filled_by(2, _ => punctual_site(edit rng)) + [slow]
  start = 10s * rng.below(5)
  habits: List<Habit> = [:fetches, :never_fetches, :stalls(0s, 1ms * rng.below(3_000))]
  laggard = Wish {
    site: 2,
    placed: start,
    notice: 10s * (1 + rng.below(free + 1)),
    habit: habits[rng.below(habits.size)],
  }

  others = List.filled_by(1 + rng.below(4), _ => Wish {
    site: rng.below(2),
    placed: start + 1ms * (rng.below(20_000) >> rng.below(6)),
    notice: 1s * (20 + rng.below(50)),
    size: if rng.below(4) == 0 { none } else { 1 + (rng.below(200_000) >> rng.below(4)) },
    habit: if rng.below(3) == 0 { :fetches } else { :closes(1ms * rng.below(12_000)) },
  })

  _ = play(sites, [laggard] + others, free, cap, changes(edit rng, 2))
}

test "after a restart, a site's later order doesn't take what its earlier one can't make up" {
  wishes = [Wish { site: 0, notice: 20s }, Wish { site: 0, placed: 1ms, notice: 50s, size: 9_000 }]
  restart = Event { at: opening() + 10ms * each(100..150), action: :restart }
  _ = play([Site { speed: 1_500 }], wishes, free: 0, cap: :any_raises, more: [restart])
}

test "a restart doesn't give a lane back the time that it had used" {
  play_punctual_sites(3_515_868_830, free: 0, cap: :no_raises)
}

test "a barred order doesn't hide that its site lags with an earlier one" {
  play_any_sites(17, free: 2, cap: :some_raises)
}

test "time that was lost before the last speed is removed comes out of the order that lost it" {
  play_changing_speed(77_609, free: 2, cap: :any_raises)
}

test "a site with no speed keeps its share once a slow one has finished" {
  play_punctual_sites(4_225_155_764, free: 0, cap: :any_raises)
}

// The pest's order is for nearly all of each interval, and it asks for a byte after each move.
test "a site that keeps renewing an order, and only nibbles at it, can't keep its room" {
  pause = each(60ms, 130ms, 240ms)
  pest = Wish { site: 0, notice: 10s, size: 18_000, habit: :pesters(pause, true) }
  unhurried = Wish { site: 1, placed: 1ms, notice: 30m, size: 60_000 }
  game = play([Site { speed: link }, Site {}], [pest, unhurried], free: 0, cap: :any_raises)
  expect (game.sent_to.get((1, 0)) else 0) >= 18_000
}

test "late bytes don't spend a free interval for a slow site that has yet to" {
  wishes = [
    Wish { site: 0, notice: 10s, size: 19_000, habit: :stalls(0s, 10s), placed: 1ms },
    Wish { site: 1, placed: 10s, notice: 10s, size: 25_000 },
  ]
  _ = play([Site {}, Site { speed: 3_000 }], wishes, free: 1, cap: :no_raises)
}

test "a site whose speed is far over the link's isn't taken to lag for going at the link's" {
  sites = [Site { speed: 100_000_000_000 }, Site { speed: 5_000, manner: :slower(50) }, Site {}]
  wishes = [
    Wish { site: 1, notice: each(10s, 30s), size: 20_000 },
    Wish { site: 2, placed: 1ms, notice: 10s, size: 5_000, habit: :starts_again(2s) },
    Wish { site: 0, placed: 2ms, notice: 20s },
  ]
  _ = play(sites, wishes, free: each(0, 2), cap: each(:no_raises, :any_raises))
}

test "the largest speeds and terms don't overflow, over the longest horizon" {
  terms = Terms {
    calendar: Calendar { seconds: each(1, 3600) },
    free: each(0, 1 << 56),
    price: 1_000_000,
    link: 100_000_000_000,
    ceiling: each(1, 90_000_000_000),
    max_ceiling: none,
    max_speed: each(100_000_000_000, 400_000_000),
  }

  now = opening() + 24h * 150 + 1m  // The first of July.
  var stored = State.new()
  for site in 0..40 {
    key: OrderKey = (name_of(site), "all")
    speeds.change(edit stored, terms, now, key.0, if site == 0 { 1_000 } else { 100_000_000_000 })
    version = version_of(if site == 0 { 1 << 30 } else { 1 << 50 })
    orders.place(edit stored, terms, now, key, version, now + 24h * (62 - site / 2))
    span = Span { start: 0, end: version.size }
    expect orders.release_piece(edit stored, terms, now, key, version, span) succeeds
  }
}

test "a site that keeps raising the ceiling and closing its order costs the others no deadline" (
  seed: u32,
  free: Few,
  cap: Cap,
) {
  play_raises_and_falls(seed, free, cap)
}

fn play_raises_and_falls(seed: u32, free: Few, cap: Cap) {
  var rng = random.new(seed)
  sites = List.filled_by(3, _ => punctual_site(edit rng)) + [Site {}]
  wishes = List.filled_by(3, _ => {
    Wish { ..punctual_wish(edit rng, 3), size: 1 + rng.below(150_000) }
  })

  pause = 1ms * (1 + (rng.below(4_000) >> rng.below(8)))
  mistakes = List.filled_by(15, n => Wish {
    site: 3,
    placed: pause * n,
    notice: 1s * (10 + rng.below(50)),
    size: 1 + rng.below(200_000),
    habit: :withdraws(1ms * rng.below(pause.ms()), is_fetching: rng.below(3) == 0),
  })

  _ = play(sites, wishes + mistakes, free, cap)
}

test "a fall doesn't count on the time that a slow site has yet to make up" {
  play_any_sites(1_580_180_740, free: 1, cap: :some_raises)
}

test "a hold takes no room from a punctual site that's still taking its pieces" {
  play_beside_laggard(1_100, free: 0, cap: :any_raises)
}
