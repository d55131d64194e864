// Plays generated orders to their end, and judges the result as the sites and the carrier would.
import random
import time
import server/saved_state
import ./audit { Books, Promise, interval_ms, margin_ms, ms_of, opening, planned_ms }
import ./calendar { Calendar }
import ./plays {
  Cap, ceilings_of, explained_since, highest_ceiling, months, most_accepted, terms_for, version_of,
}
import ./presence
import ./reports
import ./state { Explanation }

type Second = Int where 0 <= it <= 59
type Thousands = Int where 0 <= it <= 30
type Remainder = Int where 0 <= it <= 999
type Few = Int where 0 <= it <= 4
type Delay = Int where 0 <= it <= 20

// How a site goes on ordering without ever fetching. Each deadline is just after an interval's end.
type Pestering =
  | moves
  | closes_and_reorders
  | adds_orders
  | nibbles  // It does ask for one byte, just before each move.

// A site's times count from its order.
type Habit =
  | fetches
  | fetches_twice
  | never_fetches
  | dawdles(tenths: Second)  // It pauses for this many tenths of a second after each piece.
  | stalls(at: Second, back: Second)
  | closes(at: Second, is_fetching: Bool)
  | moves_deadline(at: Second, notice: Second)
  | repeats_order(at: Second)  // It never fetches.
  | starts_again(at: Second)
  | connects_again(at: Second)  // A second connection fetches it all, beside the first.
  | pesters(way: Pestering, hundredths: Delay)  // It orders 90 more times, with this pause.

// Whether the site takes each piece as it's offered, and needs no resend before its deadline.
fn Habit.is_punctual(self) -> Bool {
  match self {
    :fetches | :fetches_twice | :moves_deadline(_, _) => true
    :closes(_, is_fetching) => is_fetching
    :never_fetches | :repeats_order(_) | :dawdles(_) | :stalls(_, _) => false
    :starts_again(_) | :connects_again(_) | :pesters(_, _) => false
  }
}

// A site orders at second `placed`, and sends its GET `delay` milliseconds later. A greedy one
// ignores `size`, and orders the most that would be accepted, which leaves the plan no slack.
data Wish {
  placed: Second,
  notice: Second,
  size: (Thousands, Remainder) = (0, 0),
  delay: Delay = 0,
  habit: Habit = :fetches,
  is_greedy: Bool = false,
}

data Site {
  habit: Habit,
  key: OrderKey,
  size: Size,
  deadline: Moment,
  held: Size = 0,  // How much of the bundle has reached it.
  is_open: Bool = false,
  is_connected: Bool = false,   // Whether it has sent a GET since the last restart.
  has_caught_up: Bool = false,  // Whether it has also been told to wait since then.
  // Its site had left an order unfetched, so this one got no hold, and its GET hasn't come yet.
  is_unheld: Bool = false,
  finished: Moment? = none,
}

fn Site.is_owed_its_deadline(self) -> Bool {
  @is_open and @habit.is_punctual() and @finished is none
}

type Action =
  | order(Wish)
  | fetch(offset: Size)
  | stall(Duration)
  | close
  | move_deadline(Moment)
  | start_again
  | pester(way: Pestering, intervals: Size)

// Something that a site will do `at` that moment, or once the order that it `waits_for` changes.
data Event {
  site: Size,
  at: Moment,
  action: Action,
  is_waiting: Bool = false,  // Whether the server told it to wait.
  waits_for: OrderKey? = none,
}

data Play {
  terms: Terms,
  state: State,
  lag: Duration,
  sites: List<Site> = [],
  events: List<Event> = [],
  // The interval of each order that's not been caught up with.
  unfetched: Map<OrderKey, Int> = Map(),
  sent: Map<Int, Int> = Map(),  // The bytes that the carrier saw in each interval.
}

fn Play.new(wishes: [Wish], free: Few, cap: Cap, lag: Duration = 0s) -> Play {
  var game = Play { terms: terms_for(1_000, free, cap), state: State.new(), lag }
  for i, wish in wishes {
    placed = opening() + 1s * wish.placed
    game.events.push(Event { site: i, at: placed, action: :order(wish) })
    game.sites.push(Site {
      habit: wish.habit,
      key: (if wish.habit is :pesters(_, _) { "pest" } else { "site-{i % 3}" }, "bundle-{i}"),
      size: wish.size.0 * 1000 + wish.size.1 + 1,
      deadline: placed + 2s * wish.notice,
    })
  }

  game
}

// At each of the `restarts`, every waiting GET is cut off and sent again. With a `lag`, a site is
// still taking each piece until that long after its next one is due.
fn play(wishes: [Wish], free: Few, cap: Cap, restarts: [Second] = [], lag: Duration = 0s) -> Play {
  var game = Play(wishes, free, cap, lag)
  for second in restarts.sorted() {
    now = opening() + 2s * second
    game.run_until(now)
    game.state.requests.clear()
    for edit site in game.sites {
      site.is_connected = false
      site.has_caught_up = false
    }

    for edit event in game.events {
      if event.action is :fetch(_) and game.sites[event.site].habit.is_punctual() { event.at = now }
    }
  }

  game.run_until(opening() + 24h)
  expect game.events.is_empty()
  game
}

fn Play.run_until(edit self, end: Moment) {
  while @events.find_min_by(event => event.at) is some(next) and @events[next].at < end {
    event = @events.remove(next)
    @check_small_order(event.at)
    before = copy @state.orders
    @step(event.site, event.at, event.action)
    for edit other in @events {
      if other.waits_for is some(ahead) and @state.orders.get(ahead) != before.get(ahead) {
        other.at = event.at
        other.waits_for = none
      }
    }

    @check_reservations()
    @check_pace(event.at)
  }
}

fn Play.step(edit self, index: Size, now: Moment, action: Action) {
  match action {
    :order(wish) => {
      Site { key, deadline, .. } = copy @sites[index]
      if wish.is_greedy {
        @sites[index].size = most_accepted(@state, @terms, now, key, deadline)
      }

      if not @order(index, now, deadline) { return }
      for (time, next) in plans_of(wish, now) {
        @events.push(Event { site: index, at: now + time, action: next })
      }
    }
    :fetch(offset) => @fetch(index, now, offset)
    :stall(time) => for edit event in @events {
      if event.site == index {
        event = Event { site: index, at: now + time, action: event.action }
      }
    }
    :close => {
      @close(index, now)
      @events.retain(event => event.site != index)
    }
    :move_deadline(deadline) => if @sites[index].finished is none {
      _ = @order(index, now, deadline)
    }
    :start_again => {
      @events.retain(event => event.site != index)
      @fetch(index, now, 0)
    }
    :pester(way, intervals) => @pester(index, now, way, intervals)
  }
}

// Orders again, for just after the end of this interval or of a later one.
fn Play.pester(edit self, index: Size, now: Moment, way: Pestering, intervals: Size) {
  end = (ms_of(now) / interval_ms + 1 + intervals) * interval_ms
  deadline = opening() + 1ms * (end + ms_of(now) % interval_ms / 10)
  if way is :nibbles and @sites[index].held < @sites[index].size {
    release = @ask_for_piece(@sites[index], now, @sites[index].held, most: 1)
    if release is :send(size) { @sites[index].held += size }
  }

  site = copy @sites[index]
  if way is :closes_and_reorders and site.is_open { @close(index, now) }

  if way is :adds_orders and @state.orders.count_under("pest") < max_orders_per_site - 8 {
    @sites.push(Site { ..site, key: ("pest", "another-{@sites.size}"), is_open: false })
    _ = @order(@sites.size - 1, now, deadline)
  } else {
    _ = @order(index, now, deadline)
  }
}

// What a site will do, and how soon, once its order has been accepted.
fn plans_of(wish: Wish, now: Moment) -> List<(Duration, Action)> {
  get: (Duration, Action) = (1ms * wish.delay, :fetch(0))
  match wish.habit {
    :fetches | :fetches_twice | :dawdles(_) => [get]
    :never_fetches => []
    :stalls(at, back) => [get, (1s * at, :stall(1s * back))]
    :closes(at, true) => [get, (1s * at, :close)]
    :closes(at, false) => [(1s * at, :close)]
    :moves_deadline(at, notice) => [get, (1s * at, :move_deadline(now + 1s * (at + notice)))]
    :repeats_order(at) => [(1s * at, :move_deadline(now + 2s * wish.notice))]
    :starts_again(at) => [get, (1s * at, :start_again)]
    :connects_again(at) => [get, (1s * at, :fetch(0))]
    :pesters(way, hundredths) =>
      List.filled_by(90, n => (10ms * (hundredths + 1) * (n + 1), :pester(way, wish.notice / 30)))
  }
}

// Places the site's order or moves its deadline, and returns whether that was accepted.
fn Play.order(edit self, index: Size, now: Moment, deadline: Moment) -> Bool {
  site = Site { ..@sites[index], deadline, is_open: true }
  owed = site.size - site.held
  is_link_in_use = @sites.any(other => other.has_caught_up and other.is_owed_its_deadline())
  this_interval = ms_of(now) / interval_ms
  has_left_one = @unfetched.any((key, at) => key.0 == site.key.0 and at == this_interval)
  before = copy @state
  room = @books(before, now, if is_link_in_use { margin_ms } else { 0 }, site, 0).room
  place(edit @state, @terms, now, site.key, version_of(site.size), deadline) catch reason {
    @state = copy before
    expect reason == :late

    // If it has left an order unfetched, this interval may not be held for it.
    limit = highest_ceiling(@terms)
    expect not @fits_beside_others(before, now, site, if has_left_one { 0 } else { room }, limit)
    return false
  }

  expect ceilings_of(@state, @terms) == ceilings_of(before, @terms)
    or not @fits_beside_others(before, now, site, room, 0)

  // An order may give up time that went unused, but none that a punctual site was kept waiting for.
  interval = @terms.calendar.interval_at(now)
  expect not is_link_in_use or @state.meter(@terms, interval) == before.meter(@terms, interval)

  // Whatever is accepted has a reservation, and the audit finds that there's room for it.
  expect @reserved(site) >= owed
  books = Books {
    ..@books(@state, now, margin_ms, site, owed),
    ceilings: ceilings_of(before, @terms),
  }

  @audit(before, books, site)
  expect Books { ..books, ceilings: ceilings_of(@state, @terms) }.can_keep_promises()
  @sites[index] = site
  @sites[index].is_unheld =
    has_left_one and presence.next_request(@state, @terms, now, site.key)?.status is some(:expected)
  @unfetched[site.key] = this_interval
  true
}

// Rule 13: whether the site's order fits, with no ceiling under `level`. It can count on that much
// `room` in this interval, and the others keep any more that their reservations need.
fn Play.fits_beside_others(
  self,
  before: State,
  now: Moment,
  site: Site,
  room: Int,
  level: Int,
) -> Bool {
  reviewed = Play { ..self, state: plays.reviewed(before, @terms, now) }
  others = reviewed.books(before, now, margin_ms, site, 0).raised_to(level)
  all = reviewed.books(before, now, margin_ms, site, site.size - site.held).raised_to(level)
  Books { ..all, room: others.room_needed(room) }.can_keep_promises()
}

// Closes the site's order, and checks that the ceilings fall as far as they can, and no further.
fn Play.close(edit self, index: Size, now: Moment) {
  site = copy @sites[index]
  before = copy @state
  close(edit @state, @terms, now, site.key) catch _ { panic("the order is open") }
  @sites[index].is_open = false
  @check_rules(before)

  (was, fallen) = (ceilings_of(before, @terms), ceilings_of(@state, @terms))
  for number, month in months() {
    (from, to) = (was[number], fallen[number])
    line = Explanation { at: now, from: max(from, to + 1), to, order: site.key, reason: :close }
    expect explained_since(before, @state, month) == List.filled(Int(to != from), line)
  }

  // If nothing fell, that may be because unused time that nobody needs would have been given up.
  var books = @books(@state, now, margin_ms, site, 0)
  expect fallen == was or books.can_keep_promises()
  if fallen == was {
    books.room = books.room_needed(@books(@state, now, 0, site, 0).room)
  }

  for ceilings in audit.check_fall(
    ms_of(now) / interval_ms,
    @sent,
    books.free,
    2_000,
    was,
    fallen,
  ) {
    expect not Books { ..books, ceilings }.can_keep_promises()
  }
}

// Asks for a piece, and plans the next request as `delivery.deliver` would.
fn Play.fetch(edit self, index: Size, now: Moment, offset: Size) {
  @sites[index].is_connected = true
  release = @ask_for_piece(@sites[index], now, offset)
  @sites[index].is_unheld = false
  if release is :wait(_, _) or release == :send(@sites[index].size - offset) {
    @unfetched.swap_remove(@sites[index].key)
  }

  match release {
    :wait(time, ahead) => {
      expect time > 0s
      @sites[index].has_caught_up = true
      @events.push(Event {
        site: index,
        at: now + time,
        action: :fetch(offset),
        is_waiting: true,
        waits_for: ahead,
      })
    }
    :send(size) => {
      at = now + @time_to_take(@sites[index], now, offset + size)
      edit site = @sites[index]
      site.held = max(site.held, offset + size)
      if offset + size < site.size {
        @events.push(Event { site: index, at, action: :fetch(offset + size) })
      } else if site.finished is none {
        site.finished = now
        if site.habit is :fetches_twice {
          @events.push(Event { site: index, at, action: :fetch(0) })
        }
      }
    }
  }
}

// How long the site takes over the piece that it has just been sent, which ends at `offset`.
fn Play.time_to_take(self, site: Site, now: Moment, offset: Size) -> Duration {
  if site.habit is :dawdles(tenths) { return 100ms * tenths }
  if @lag == 0s or offset == site.size { return 0s }

  var rehearsal = copy self
  @lag + if rehearsal.ask_for_piece(site, now, offset) is :wait(time, _) { time } else { 0s }
}

fn Play.ask_for_piece(
  edit self,
  site: Site,
  now: Moment,
  offset: Size,
  most: Size? = none,
) -> Release {
  before = copy @state
  span = Span { start: offset, end: site.size }
  asked = Span { start: offset, end: offset + (most else span.size()) }
  release = plays.ask(edit @state, @terms, now, site.key, asked)
  size = if release is :send(size) { size } else { 0 }
  had = before.orders.get(site.key)?.reserved else 0
  left = @reserved(site)
  expect left <= max(span.size(), had) - size or left == 0

  // The piece was sent on a reservation if some of that is left, or if there was room for one.
  reserved = if left > 0 or @fits(before, now, site, size) { left + size } else { 0 }
  books = @books(before, now, margin_ms, site, reserved)
  @audit(before, books, site)

  // A GET has all that it wants reserved. If no raise would do that, it has all that still fits.
  if reserved < span.size() {
    in_full = @books(before, now, margin_ms, site, span.size())
    expect not in_full.raised_to(highest_ceiling(@terms)).can_keep_promises()
    expect not @fits(before, now, site, reserved + 1)
    expect ceilings_of(@state, @terms) == ceilings_of(before, @terms)
  }

  planned = Books { ..books, ceilings: ceilings_of(@state, @terms) }
  planned.check_piece(size, is_reserved: reserved > 0)
  @sent.get_or_insert(ms_of(now) / interval_ms, 0) += size
  if size > 0 { @check_turn(now, site, reserved > 0, planned) }
  release
}

// The site has just been sent a piece. No site that's waiting for one should have come first.
fn Play.check_turn(self, now: Moment, site: Site, is_reserved: Bool, before_piece: Books) {
  for event in @events {
    other = @sites[event.site]
    is_awake = ms_of(event.at) / interval_ms == ms_of(now) / interval_ms
    if not (event.is_waiting and is_awake and other.is_connected) { continue }
    if other.habit is :connects_again(_) { continue }  // Its other GET may be taking a piece.

    if @reserved(other) == 0 and other.deadline < site.deadline {
      expect is_reserved and before_piece.spare_from(ms_of(site.deadline)) <= 0
    } else if @reserved(other) > 0 and not is_reserved {
      expect other.deadline > site.deadline
      expect @books(@state, now, margin_ms, site, 0).spare_from(ms_of(other.deadline)) >= 0
    }
  }
}

// Whether the ceilings now have room for that many of the site's bytes, beside the others'.
fn Play.fits(self, before: State, now: Moment, site: Site, bytes: Int) -> Bool {
  books = @books(before, now, margin_ms, site, bytes)
  Books { ..books, ceilings: ceilings_of(@state, @terms) }.can_keep_promises()
}

fn Play.reserved(self, site: Site) -> Int { @state.orders.get(site.key)?.reserved else 0 }

// The books for a decision at `now`, which is for this many bytes of this site's and the others'
// reservations. The plan may make up `grace` milliseconds that went unused.
fn Play.books(self, before: State, now: Moment, grace: Int, site: Site, bytes: Int) -> Books {
  var promises = [Promise { bytes, deadline: ms_of(site.deadline) }]
    + @sites
      .filter(other => other.key != site.key)
      .map(other => Promise { bytes: @reserved(other), deadline: ms_of(other.deadline) })
  promises.retain(promise => promise.bytes > 0)

  paced_to = before.meter(@terms, @terms.calendar.interval_at(now)).paced_to
  Books {
    now: ms_of(now),
    room: max(planned_ms - max(paced_to, ms_of(now) % interval_ms - grace), 0),
    volumes: @sent,
    ceilings: ceilings_of(before, @terms),
    free: @terms.free else panic("a play has a number of free intervals"),
    promises,
  }
}

fn Play.check_rules(self, before: State) {
  var tx = saved_state.fake_tx("", Moment.epoch())
  saved_state.run_rules(before, @state, edit tx)
  expect tx.broken_rule is none
}

// Judges what one site's request has changed since `before`.
fn Play.audit(self, before: State, books: Books, site: Site) {
  @check_rules(before)
  @check_losses(before, books, site)
  raised = ceilings_of(@state, @terms)
  if raised != books.ceilings { books.check_raise(raised) }
  for number, month in months() {
    explained = explained_since(before, @state, month)
    expect explained.size == Int(raised[number] != books.ceilings[number])
    for why in explained {
      expect (why.to, why.order) == (raised[number], site.key)
      :raise(raise) = why.reason else panic("only a CLOSE lowers a ceiling")
      expect raise.cause is not :behind or not site.habit.is_punctual() or site.is_unheld
      books.check_explanation(number, why)
    }
  }
}

// Rule 5: no order that was reserved in full loses any of that to make room for a partial one.
fn Play.check_losses(self, before: State, books: Books, asking: Site) {
  var kept = List<Promise>(), lost = List<Promise>()
  for site in @sites {
    was = before.orders.get(site.key) else continue
    if was.is_short or was.reserved == 0 { continue }
    promise = Promise { bytes: was.reserved, deadline: ms_of(was.deadline) }
    if site.key == asking.key or @reserved(site) == was.reserved {
      kept.push(promise)
    } else {
      lost.push(promise)
    }
  }

  for promise in lost {
    expect not Books { ..books, promises: kept + [promise] }.can_keep_promises()
  }
}

// A punctual site never loses its place in the plan, even where a raise could make up for that.
fn Play.check_reservations(self) {
  for site in @sites {
    if site.is_owed_its_deadline() and not site.is_unheld {
      expect @reserved(site) == site.size - site.held
    }
  }
}

// Rule 9: while a punctual site is fetching, no more time goes unused than can be made up.
fn Play.check_pace(self, now: Moment) {
  if not @sites.any(site => site.is_connected and site.is_owed_its_deadline()) { return }
  paced_to = @state.meter(@terms, @terms.calendar.interval_at(now)).paced_to
  expect min(ms_of(now) % interval_ms, planned_ms) - paced_to <= margin_ms
}

// A byte that's due long after everything else would be accepted, and would cost nobody anything.
fn Play.check_small_order(self, now: Moment) {
  var draft = copy @state
  place(edit draft, @terms, now, ("another", "byte"), version_of(1), now + 1h) catch _ {
    panic("there's room for a byte")
  }

  interval = @terms.calendar.interval_at(now)
  expect ceilings_of(draft, @terms) == ceilings_of(@state, @terms)
  expect draft.meter(@terms, interval) == @state.meter(@terms, interval)
}

fn Play.check_deadlines_and_bills(self) {
  for site in @sites {
    if site.is_open and site.habit.is_punctual() {
      expect site.finished is some(finished) and finished < site.deadline
    }
  }

  for number, month in months() {
    var seen = List<Int>()
    for interval, bytes in @sent {
      if audit.month_number(interval) == number { seen.push(bytes) }
    }

    tariff = @state.tariff(@terms, month)
    level = seen.sorted().reversed().get(tariff.free) else 0
    expect reports.bill(@state, @terms, month).contains(" level={level} ")
    expect level <= tariff.ceiling <= highest_ceiling(@terms)

    // Rules 11 and 12.
    moves = @state.explanations.all().under(month).values()
    expect 2_000 <= tariff.ceiling == 2_000 + moves.sum(why => why.to - why.from)
  }
}

test "sites that keep fetching meet their deadlines, whatever the others do" (
  wishes: [Wish; 4],
  free: Few,
  cap: Cap,
  restarts: [Second; 2],
) {
  play(wishes, free, cap, restarts).check_deadlines_and_bills()
}

test "when every site fetches once, the plan that accepted it needs no later raise" (
  wishes: [Wish; 4],
  free: Few,
) {
  game = play(wishes.map(wish => Wish { ..wish, habit: :fetches }), free, :any_raises)
  game.check_deadlines_and_bills()
  expect game.state.explanations.all()
    .values()
    .all(why => { why.reason is :raise(raise) and raise.cause is :order })
}

test "a resend that there's no room for takes nothing from a later reservation" {
  wishes = [
    Wish { placed: 9, notice: 16, size: (4, 0), habit: :connects_again(0) },
    Wish { placed: 29, notice: 6 },
  ]
  play(wishes, free: 0, cap: :some_raises).check_deadlines_and_bills()
}

test "an idle order that now needs a burst doesn't push out one that kept to the ceiling" {
  wishes = [
    Wish { placed: 0, notice: 45, is_greedy: true },
    Wish { placed: 50, notice: 10, habit: :never_fetches, is_greedy: true },
  ]
  play(wishes, free: 1, cap: :some_raises).check_deadlines_and_bills()
}

test "a site that's stopped at the ceiling doesn't sleep through a burst that it needs" {
  wishes = [
    Wish { placed: 0, notice: 35, size: (18, 0), habit: :dawdles(26) },
    Wish { placed: 2, notice: 59, size: (28, 0) },
    Wish { placed: 6, notice: 17, size: (18, 0) },
    Wish { placed: 12, notice: 4, is_greedy: true },
  ]
  play(wishes, free: 3, cap: :some_raises).check_deadlines_and_bills()
}

test "a slow site can't resume its burst once a later one has gone to sleep at the ceiling" {
  wishes = [
    Wish { placed: 0, notice: 10, size: (5, 999), habit: :dawdles(12) },
    Wish { placed: 0, notice: 20, is_greedy: true },
  ]
  play(wishes, free: 1, cap: :no_raises).check_deadlines_and_bills()
}

// Generated wishes are often too small or too far apart to compete, so these are drawn evenly.
fn crowded_wish(edit rng: random.Rng) -> Wish {
  (at, later) = (Second(rng.below(30)), Second(rng.below(40)))
  habits: List<Habit> = [
    :fetches,
    :fetches,
    :fetches,
    :fetches_twice,
    :never_fetches,
    :dawdles(later),
    :stalls(0, at),
    :stalls(at, later / 4),
    :closes(at, true),
    :closes(at, false),
    :moves_deadline(at, later),
    :repeats_order(later),
    :starts_again(at),
    :connects_again(at),
  ]
  Wish {
    placed: rng.below(60),
    notice: 5 + rng.below(30),
    size: (rng.below(31) >> rng.below(6), rng.below(1000) >> rng.below(10)),
    delay: rng.below(21),
    habit: habits[rng.below(habits.size)],
    is_greedy: rng.below(3) == 0,
  }
}

test "punctual sites meet their deadlines in a crowd" (seed: u32, free: Few, cap: Cap) {
  var rng = random.new(seed)
  wishes = List.filled_by(8, _ => crowded_wish(edit rng))
  restarts = List.filled_by(rng.below(4), _ => Second(rng.below(60)))
  play(wishes, free, cap, restarts).check_deadlines_and_bills()
}

test "a site that starts late and then keeps fetching is sent all that fits by its deadline" (
  back: Second,
  notice: Thousands,
  free: Few,
  cap: Cap,
) {
  late = Wish { placed: 0, notice: 5 + notice, delay: 1, habit: :stalls(0, back), is_greedy: true }
  game = play([late], free, cap)
  game.check_deadlines_and_bills()

  site = game.sites[0]
  deadline = ms_of(site.deadline)
  var in_time = 0
  for interval, bytes in game.sent {
    if interval < deadline / interval_ms { in_time += bytes }
  }

  on_return = Books {
    now: 1000 * back,
    room: max(planned_ms - 1000 * back % interval_ms, 0),
    volumes: Map(),
    ceilings: ceilings_of(game.state, game.terms),
    free,
    promises: [Promise { bytes: in_time + 1, deadline }],
  }

  expect in_time == site.size or not on_return.can_keep_promises()
}

// Up to three sites come back after their deadlines, or just before, to find a punctual one
// fetching.
test "late bytes go ahead of just the orders that have an interval to spare" (
  late: [(Delay, Second, Few); 3],
  size: (Thousands, Remainder),
  notice: Thousands,
  free: Few,
) {
  wishes = late.map(((due, back, thousands)) => Wish {
    placed: 0,
    notice: due,
    size: (thousands, 0),
    delay: 1,
    habit: :stalls(0, back),
  })

  punctual = Wish { placed: 0, notice: 29 + notice, size }
  play(wishes + [punctual], free, :no_raises).check_deadlines_and_bills()
}

// One site needs all that the plan has, one is in no hurry, and one orders while the pest is busy.
test "however a site goes on ordering without fetching, the others lose nothing" (
  seed: u32,
  way: Pestering,
  free: Few,
  cap: Cap,
) {
  var rng = random.new(seed)
  placed = Second(rng.below(20))
  pest = Wish {
    placed,
    notice: 5 + rng.below(40),
    size: (0, rng.below(1000) >> rng.below(20)),
    habit: :pesters(way, rng.below(21)),
  }

  wishes = [
    Wish { placed: 0, notice: 59, size: (3, 0) },
    pest,
    Wish { placed: 0, notice: 15, size: (5, 0), is_greedy: rng.below(2) == 0 },
    Wish { placed: placed + rng.below(5), notice: 5 + rng.below(10), delay: 20, is_greedy: true },
  ]
  play(wishes, free, cap).check_deadlines_and_bills()
}

// The site orders all that would be accepted, just when a piece may be overdue for another.
test "a site that has left orders unfetched still meets a deadline that it's given" (
  seed: u32,
  free: Few,
  cap: Cap,
) {
  var rng = random.new(seed)
  wishes = [
    Wish { placed: 0, notice: 59, size: (8, 0), is_greedy: rng.below(3) == 0 },
    Wish { placed: 0, notice: 5, habit: :pesters(:moves, 9) },
    Wish { placed: 0, notice: 5 + rng.below(15), is_greedy: true },
  ]

  var game = Play(wishes, free, cap)
  placed = opening() + 1ms * (900 * rng.below(10) + rng.below(300))
  game.sites[2].key = ("pest", "real")
  game.events.retain(event => event.site != 2)
  game.run_until(placed)
  game.step(2, placed, :order(wishes[2]))
  game.step(2, placed, :stall(1ms * rng.below(125)))
  game.run_until(opening() + 24h)
  game.check_deadlines_and_bills()
}

// One site mistypes a deadline, and closes that order about when the others place theirs.
test "a fall costs a punctual site nothing, even while its GET is on the way" (
  seed: u32,
  free: Few,
) {
  play_mistake(seed, free)
}

test "a fall holds the line for an order that it has just made urgent" {
  play_mistake(86_401, free: 0)
}

fn play_mistake(seed: u32, free: Few) {
  var rng = random.new(seed)
  (placed, at) = (Second(rng.below(55)), Second(rng.below(3) * rng.below(8)))
  mistake = Wish {
    placed,
    notice: 20 + rng.below(10),
    size: (20 + rng.below(11), 0),
    habit: :closes(at, false),
  }

  others = List.filled_by(1 + rng.below(3), _ => Wish {
    placed: min(placed + at - rng.below(at + 1) * rng.below(2), 59),
    notice: 5 + rng.below(15),
    size: (rng.below(20), rng.below(1000)),
    delay: rng.below(21),
  })

  unhurried = List.filled(rng.below(2), Wish { placed: 0, notice: 59, size: (20, 0) })
  play([mistake] + others + unhurried, free, :any_raises).check_deadlines_and_bills()
}

// The first site has no slack and loses time, while the others order, fetch and close.
test "nobody's ORDER or CLOSE is held up by a site that's behind" (seed: u32, free: Few, cap: Cap) {
  play_beside_laggard(seed, free, cap)
}

fn play_beside_laggard(seed: u32, free: Few, cap: Cap) {
  var rng = random.new(seed)
  start = 10 * rng.below(5)
  habits: List<Habit> = [:never_fetches, :dawdles(11 + rng.below(9)), :stalls(rng.below(9), 1)]
  laggard = Wish {
    placed: start,
    notice: 5 + 5 * rng.below(free + 1),
    habit: habits[rng.below(habits.size)],
    is_greedy: true,
  }

  others = List.filled_by(1 + rng.below(4), _ => Wish {
    placed: start + (rng.below(16) >> rng.below(4)),
    notice: 10 + rng.below(30),
    size: (rng.below(31) >> rng.below(4), rng.below(1000)),
    delay: rng.below(21),
    habit: if rng.below(3) == 0 { :fetches } else { :closes(rng.below(12), rng.below(3) == 0) },
    is_greedy: rng.below(4) == 0,
  })

  play([laggard] + others, free, cap).check_deadlines_and_bills()
}

// This far back in the line, two places have the same delay to the millisecond.
test "behind many idle orders, a later deadline still gets nothing that an earlier one needs" {
  idle = List.filled(50, Wish { placed: 0, notice: 10, habit: :never_fetches })
  later = Wish { placed: 0, notice: 59, size: (3, 0) }
  tight = Wish { placed: 0, notice: 15, delay: 1, is_greedy: true }
  play(idle + [later, tight], free: 0, cap: :no_raises).check_deadlines_and_bills()
}

test "a site that's a little slow over each piece keeps its turn, however many orders are idle" (
  idle: Second,
  notice: Thousands,
  lag: Delay,
  free: Few,
  cap: Cap,
) {
  wishes = List.filled(idle, Wish { placed: 0, notice: 14 + notice, habit: :never_fetches }) + [
    Wish { placed: 0, notice: 59, size: (2, 0) },
    Wish { placed: 0, notice: 15 + notice, is_greedy: true },
  ]
  play(wishes, free, cap, lag: 2ms * lag).check_deadlines_and_bills()
}

test "an urgent order takes no time from a site that's waiting behind an idle one" {
  wishes = [
    Wish { placed: 0, notice: 15, habit: :never_fetches },
    Wish { placed: 0, notice: 15, size: (20, 0) },
    Wish { placed: each(1..10), notice: 15, size: (each(0, 3), 0), delay: 20 },
  ]
  play(wishes, free: 1, cap: :any_raises).check_deadlines_and_bills()
}

test "a site that brings its deadline forward while it waits isn't overtaken" {
  wishes = [
    Wish { placed: 0, notice: 30, size: (4, 0) },
    Wish { placed: 0, notice: 45, size: (2, 0) },
    Wish { placed: 0, notice: 59, size: (2, 199), habit: :moves_deadline(8, 12) },
  ]
  play(wishes, free: 0, cap: :no_raises).check_deadlines_and_bills()
}

test "the largest terms don't overflow, over the longest horizon" {
  terms = Terms {
    calendar: Calendar { seconds: each(1, 3600) },
    free: each(0, 1 << 56),
    price: 1_000_000,
    link: 100_000_000_000,
    ceiling: each(1, 90_000_000_000),
    max_ceiling: none,
    max_speed: each(100_000_000_000, 400_000_000),
  }

  now = time.parse("2027-07-01T00:00:00Z") else panic("that's a time")
  version = version_of(1 << 50)
  var state = State.new()
  place(edit state, terms, now, ("east", "all"), version, now + 24h * 62)
  span = Span { start: 0, end: version.size }
  expect release_piece(edit state, terms, now, ("east", "all"), version, span) is :send(_)
  expect reports.bill(state, terms, calendar.month_of(now)).starts_with("OK")
}

test "an order that was saved without a status time can still be fetched" {
  var state = State.new()
  key: OrderKey = ("east", "shoes")
  state.orders.put(key, Order { version: version_of(9), deadline: opening() })
  file = Version { ..version_of(9), status_time: (1, 2) }
  expect to_fetch(state, key, file, 0, 9).version == version_of(9)
  expect to_fetch(state, key, Version { ..file, inode: 1 }, 0, 9) fails :changed
}

test "an order that falls behind keeps what fits if it's being fetched, and otherwise nothing" {
  terms = terms_for(1_000, free: 1, cap: :no_raises)
  (key, is_fetched): (OrderKey, Bool) = (("east", "coats"), each(true, false))
  var state = State.new()
  place(edit state, terms, opening(), key, version_of(9_000), opening() + 10s)

  // Another site's request finds it half a second further behind than the margin makes up for.
  now = opening() + 1500ms
  if is_fetched {
    state.requests.put(key, NextRequest { at: now, status: :taking })
  }

  _ = schedule.review(edit state, terms, now)
  expect state.orders.get(key)?.reserved == if is_fetched { 8_500 } else { 0 }
}

test "a site may move its deadline while it is still making up unused time" {
  wish = Wish { placed: 2, notice: 9, size: (0, 200), habit: :moves_deadline(0, 8) }
  play([wish], free: 0, cap: :some_raises).check_deadlines_and_bills()
}

test "an order that got no hold isn't left short by one that's then placed ahead of it" {
  // The first and last wishes are one site's, and a slow site may be keeping the pacer behind.
  wishes = [
    Wish { placed: 16, notice: 8, delay: 1, is_greedy: true },
    Wish { placed: 16, notice: 7, delay: 1, is_greedy: true },
    each(
      Wish { placed: 8, notice: 11, habit: :never_fetches },
      Wish { placed: 8, notice: 59, size: (9, 0), habit: :dawdles(50) },
    ),
    Wish { placed: 10, notice: 5, habit: :never_fetches, is_greedy: true },
  ]
  play(wishes, free: 0, cap: :any_raises).check_deadlines_and_bills()
}
