// Simulates sites that have no speeds, and has audit.tests judge each step as they and the carrier
// would. The link carries a byte in each millisecond, and the ceiling is 2,000 an interval.
import server/saved_state
import ./audit { Books, Promise, interval_ms, margin_ms, ms_of, opening, planned_ms }
import ./orders { Release, Span }
import ./plays {
  Cap, ceilings_of, explained_since, highest_ceiling, months, most_accepted, terms_for, version_of,
}
import ./presence
import ./reports
import ./state { Explanation, OrderKey, State }
import ./terms { Terms }

pub type Second = Int where 0 <= it <= 59
pub type Thousands = Int where 0 <= it <= 30
pub type Remainder = Int where 0 <= it <= 999
pub type Few = Int where 0 <= it <= 4
pub type Delay = Int where 0 <= it <= 20

const most_pest_orders = 92  // A site may have 100, and this leaves it some for other wishes.

// How a site goes on ordering without ever fetching. Each deadline is just after an interval's end.
pub type Pestering =
  | moves
  | closes_and_reorders
  | adds_orders
  | nibbles  // It does ask for one byte, just before each move.

// A site's times count from its order.
pub type Habit =
  | fetches
  | fetches_twice
  | never_fetches
  | dawdles(tenths: Second)  // It pauses for this many tenths of a second after each piece.
  | stalls(at: Second, back: Second)
  | closes(at: Second, is_fetching: Bool)
  | moves_deadline(at: Second, notice: Second)
  | repeats_order(at: Second)  // It never fetches.
  | starts_again(at: Second)
  | connects_again(at: Second)  // A second connection fetches it all, beside the first.
  | pesters(way: Pestering, hundredths: Delay)  // It orders 90 more times, with this pause.

// Whether the site takes each piece as it's offered, and needs no resend before its deadline.
fn Habit.is_punctual(self) -> Bool {
  match self {
    :fetches | :fetches_twice | :moves_deadline(_, _) => true
    :closes(_, is_fetching) => is_fetching
    :never_fetches | :repeats_order(_) | :dawdles(_) | :stalls(_, _) => false
    :starts_again(_) | :connects_again(_) | :pesters(_, _) => false
  }
}

// A site orders at second `placed`, and sends its GET `delay` milliseconds later. A greedy one
// ignores `size`, and orders the most that would be accepted, which leaves the plan no slack.
pub data LinkWish {
  placed: Second,
  notice: Second,
  size: (Thousands, Remainder) = (0, 0),
  delay: Delay = 0,
  habit: Habit = :fetches,
  is_greedy: Bool = false,
}

// How far one wish's order has got.
pub data LinkParcel {
  habit: Habit,
  key: OrderKey,
  size: Size,
  deadline: Moment,
  held: Size = 0,  // How much of the bundle has reached it.
  is_open: Bool = false,
  is_connected: Bool = false,   // Whether it has sent a GET since the last restart.
  has_caught_up: Bool = false,  // Whether it has also been told to wait since then.
  // Its site had left an order unfetched, so this one got no hold, and its GET hasn't come yet.
  is_unheld: Bool = false,
  finished: Moment? = none,
}

fn LinkParcel.is_owed_its_deadline(self) -> Bool {
  @is_open and @habit.is_punctual() and @finished is none
}

pub type Action =
  | order(LinkWish)
  | fetch(offset: Size)
  | stall(Duration)
  | close
  | move_deadline(Moment)
  | start_again
  | pester(way: Pestering, intervals: Size)

// Something that a site will do `at` that moment, or once the order that it `waits_for` changes.
pub data Event {
  parcel: Size,
  at: Moment,
  action: Action,
  is_waiting: Bool = false,  // Whether the server told it to wait.
  waits_for: OrderKey? = none,
}

pub data LinkPlay {
  terms: Terms,
  state: State,
  lag: Duration,
  parcels: List<LinkParcel> = [],
  events: List<Event> = [],
  // The interval of each order that's not been caught up with.
  unfetched: Map<OrderKey, Int> = Map(),
  sent: Map<Int, Int> = Map(),  // The bytes that the carrier saw in each interval.
}

pub fn LinkPlay.new(wishes: [LinkWish], free: Few, cap: Cap, lag: Duration = 0s) -> LinkPlay {
  var game = LinkPlay { terms: terms_for(1_000, free, cap), state: State.new(), lag }
  for i, wish in wishes {
    placed = opening() + 1s * wish.placed
    game.events.push(Event { parcel: i, at: placed, action: :order(wish) })
    game.parcels.push(LinkParcel {
      habit: wish.habit,
      key: (if wish.habit is :pesters(_, _) { "pest" } else { "site-{i % 3}" }, "bundle-{i}"),
      size: wish.size.0 * 1000 + wish.size.1 + 1,
      deadline: placed + 2s * wish.notice,
    })
  }

  game
}

// At each of the `restarts`, every waiting GET is cut off and sent again. With a `lag`, a site is
// still taking each piece until that long after its next one is due.
pub fn play(
  wishes: [LinkWish],
  free: Few,
  cap: Cap,
  restarts: [Second] = [],
  lag: Duration = 0s,
) -> LinkPlay {
  var game = LinkPlay(wishes, free, cap, lag)
  for second in restarts.sorted() {
    now = opening() + 2s * second
    game.run_until(now)
    game.state.requests.clear()
    for edit parcel in game.parcels {
      parcel.is_connected = false
      parcel.has_caught_up = false
    }

    for edit event in game.events {
      if event.action is :fetch(_) and game.parcels[event.parcel].habit.is_punctual() {
        event.at = now
      }
    }
  }

  game.run_until(opening() + 24h)
  expect game.events.is_empty()
  game
}

pub fn LinkPlay.run_until(edit self, end: Moment) {
  while @events.find_min_by(event => event.at) is some(next) and @events[next].at < end {
    event = @events.remove(next)
    @check_small_order(event.at)
    before = copy @state.orders
    @step(event.parcel, event.at, event.action)
    for edit other in @events {
      if other.waits_for is some(ahead) and @state.orders.get(ahead) != before.get(ahead) {
        other.at = event.at
        other.waits_for = none
      }
    }

    @check_reservations()
    @check_pace(event.at)
  }
}

pub fn LinkPlay.step(edit self, index: Size, now: Moment, action: Action) {
  match action {
    :order(wish) => {
      LinkParcel { key, deadline, .. } = copy @parcels[index]
      if wish.is_greedy {
        @parcels[index].size = most_accepted(@state, @terms, now, key, deadline)
      }

      if not @order(index, now, deadline) { return }
      for (time, next) in plans_of(wish, now) {
        @events.push(Event { parcel: index, at: now + time, action: next })
      }
    }
    :fetch(offset) => @fetch(index, now, offset)
    :stall(time) => for edit event in @events {
      if event.parcel == index {
        event = Event { parcel: index, at: now + time, action: event.action }
      }
    }
    :close => {
      @close(index, now)
      @events.retain(event => event.parcel != index)
    }
    :move_deadline(deadline) => if @parcels[index].finished is none {
      _ = @order(index, now, deadline)
    }
    :start_again => {
      @events.retain(event => event.parcel != index)
      @fetch(index, now, 0)
    }
    :pester(way, intervals) => @pester(index, now, way, intervals)
  }
}

// Orders again, for just after the end of this interval or of a later one.
fn LinkPlay.pester(edit self, index: Size, now: Moment, way: Pestering, intervals: Size) {
  end = (ms_of(now) / interval_ms + 1 + intervals) * interval_ms
  deadline = opening() + 1ms * (end + ms_of(now) % interval_ms / 10)
  if way is :nibbles and @parcels[index].held < @parcels[index].size {
    release = @ask_for_piece(@parcels[index], now, @parcels[index].held, most: 1)
    if release is :send(size) { @parcels[index].held += size }
  }

  parcel = copy @parcels[index]
  if way is :closes_and_reorders and parcel.is_open { @close(index, now) }

  if way is :adds_orders and @state.orders.count_under("pest") < most_pest_orders {
    @parcels.push(LinkParcel { ..parcel, key: ("pest", "another-{@parcels.size}"), is_open: false })
    _ = @order(@parcels.size - 1, now, deadline)
  } else {
    _ = @order(index, now, deadline)
  }
}

// What a site will do, and how soon, once its order has been accepted.
fn plans_of(wish: LinkWish, now: Moment) -> List<(Duration, Action)> {
  get: (Duration, Action) = (1ms * wish.delay, :fetch(0))
  match wish.habit {
    :fetches | :fetches_twice | :dawdles(_) => [get]
    :never_fetches => []
    :stalls(at, back) => [get, (1s * at, :stall(1s * back))]
    :closes(at, true) => [get, (1s * at, :close)]
    :closes(at, false) => [(1s * at, :close)]
    :moves_deadline(at, notice) => [get, (1s * at, :move_deadline(now + 1s * (at + notice)))]
    :repeats_order(at) => [(1s * at, :move_deadline(now + 2s * wish.notice))]
    :starts_again(at) => [get, (1s * at, :start_again)]
    :connects_again(at) => [get, (1s * at, :fetch(0))]
    :pesters(way, hundredths) =>
      List.filled_by(90, n => (10ms * (hundredths + 1) * (n + 1), :pester(way, wish.notice / 30)))
  }
}

// Places the site's order or moves its deadline, and returns whether that was accepted.
fn LinkPlay.order(edit self, index: Size, now: Moment, deadline: Moment) -> Bool {
  parcel = LinkParcel { ..@parcels[index], deadline, is_open: true }
  owed = parcel.size - parcel.held
  is_link_in_use = @parcels.any(other => other.has_caught_up and other.is_owed_its_deadline())
  this_interval = ms_of(now) / interval_ms
  has_left_one = @unfetched.any((key, at) => key.0 == parcel.key.0 and at == this_interval)
  before = copy @state
  room = @books(before, now, if is_link_in_use { margin_ms } else { 0 }, parcel, 0).room
  orders.place(
    edit @state,
    @terms,
    now,
    parcel.key,
    version_of(parcel.size),
    deadline,
  ) catch reason {
    @state = copy before
    expect reason == :late

    // If it has left an order unfetched, this interval may not be held for it.
    limit = highest_ceiling(@terms)
    expect not @fits_beside_others(before, now, parcel, if has_left_one { 0 } else { room }, limit)
    return false
  }

  expect ceilings_of(@state, @terms) == ceilings_of(before, @terms)
    or not @fits_beside_others(before, now, parcel, room, 0)

  // An order may give up time that went unused, but none that a punctual site was kept waiting for.
  interval = @terms.calendar.interval_at(now)
  expect not is_link_in_use or @state.meter(@terms, interval) == before.meter(@terms, interval)

  // Whatever is accepted has a reservation, and the audit finds that there's room for it.
  expect @reserved(parcel) >= owed
  books = Books {
    ..@books(@state, now, margin_ms, parcel, owed),
    ceilings: ceilings_of(before, @terms),
  }

  @audit(before, books, parcel)
  expect Books { ..books, ceilings: ceilings_of(@state, @terms) }.can_keep_promises()
  @parcels[index] = parcel
  @parcels[index].is_unheld = has_left_one
    and presence.next_request(@state, @terms, now, parcel.key)?.status is some(:expected)
  @unfetched[parcel.key] = this_interval
  true
}

// Rule 13: whether the site's order fits, with no ceiling under `level`. It can count on that much
// `room` in this interval, and the others keep any more that their reservations need.
fn LinkPlay.fits_beside_others(
  self,
  before: State,
  now: Moment,
  parcel: LinkParcel,
  room: Int,
  level: Int,
) -> Bool {
  reviewed = LinkPlay { ..self, state: plays.reviewed(before, @terms, now) }
  others = reviewed.books(before, now, margin_ms, parcel, 0).raised_to(level)
  all = reviewed.books(before, now, margin_ms, parcel, parcel.size - parcel.held).raised_to(level)
  Books { ..all, room: others.room_needed(room) }.can_keep_promises()
}

// Closes the site's order, and checks that the ceilings fall as far as they can, and no further.
fn LinkPlay.close(edit self, index: Size, now: Moment) {
  parcel = copy @parcels[index]
  before = copy @state
  orders.close(edit @state, @terms, now, parcel.key) catch _ { panic("the order is open") }
  @parcels[index].is_open = false
  @check_rules(before)

  (was, fallen) = (ceilings_of(before, @terms), ceilings_of(@state, @terms))
  for number, month in months() {
    (from, to) = (was[number], fallen[number])
    line = Explanation { at: now, from: max(from, to + 1), to, order: parcel.key, reason: :close }
    expect explained_since(before, @state, month) == List.filled(Int(to != from), line)
  }

  // If nothing fell, that may be because unused time that nobody needs would have been given up.
  var books = @books(@state, now, margin_ms, parcel, 0)
  expect fallen == was or books.can_keep_promises()
  if fallen == was {
    books.room = books.room_needed(@books(@state, now, 0, parcel, 0).room)
  }

  for ceilings in audit.check_fall(
    ms_of(now) / interval_ms,
    @sent,
    books.free,
    2_000,
    was,
    fallen,
  ) {
    expect not Books { ..books, ceilings }.can_keep_promises()
  }
}

// Asks for a piece, and plans the next request as `delivery.deliver` would.
fn LinkPlay.fetch(edit self, index: Size, now: Moment, offset: Size) {
  @parcels[index].is_connected = true
  release = @ask_for_piece(@parcels[index], now, offset)
  @parcels[index].is_unheld = false
  if release is :wait(_, _) or release == :send(@parcels[index].size - offset) {
    @unfetched.swap_remove(@parcels[index].key)
  }

  match release {
    :wait(time, ahead) => {
      expect time > 0s
      @parcels[index].has_caught_up = true
      @events.push(Event {
        parcel: index,
        at: now + time,
        action: :fetch(offset),
        is_waiting: true,
        waits_for: ahead,
      })
    }
    :send(size) => {
      at = now + @time_to_take(@parcels[index], now, offset + size)
      edit parcel = @parcels[index]
      parcel.held = max(parcel.held, offset + size)
      if offset + size < parcel.size {
        @events.push(Event { parcel: index, at, action: :fetch(offset + size) })
      } else if parcel.finished is none {
        parcel.finished = now
        if parcel.habit is :fetches_twice {
          @events.push(Event { parcel: index, at, action: :fetch(0) })
        }
      }
    }
  }
}

// How long the site takes over the piece that it has just been sent, which ends at `offset`.
fn LinkPlay.time_to_take(self, parcel: LinkParcel, now: Moment, offset: Size) -> Duration {
  if parcel.habit is :dawdles(tenths) { return 100ms * tenths }
  if @lag == 0s or offset == parcel.size { return 0s }

  var rehearsal = copy self
  @lag + if rehearsal.ask_for_piece(parcel, now, offset) is :wait(time, _) { time } else { 0s }
}

fn LinkPlay.ask_for_piece(
  edit self,
  parcel: LinkParcel,
  now: Moment,
  offset: Size,
  most: Size? = none,
) -> Release {
  before = copy @state
  span = Span { start: offset, end: parcel.size }
  asked = Span { start: offset, end: offset + (most else span.size()) }
  release = plays.ask(edit @state, @terms, now, parcel.key, asked)
  size = if release is :send(size) { size } else { 0 }
  had = before.orders.get(parcel.key)?.reserved else 0
  left = @reserved(parcel)
  expect left <= max(span.size(), had) - size or left == 0

  // The piece was sent on a reservation if some of that is left, or if there was room for one.
  reserved = if left > 0 or @fits(before, now, parcel, size) { left + size } else { 0 }
  books = @books(before, now, margin_ms, parcel, reserved)
  @audit(before, books, parcel)

  // A GET has all that it wants reserved. If no raise would do that, it has all that still fits.
  if reserved < span.size() {
    in_full = @books(before, now, margin_ms, parcel, span.size())
    expect not in_full.raised_to(highest_ceiling(@terms)).can_keep_promises()
    expect not @fits(before, now, parcel, reserved + 1)
    expect ceilings_of(@state, @terms) == ceilings_of(before, @terms)
  }

  planned = Books { ..books, ceilings: ceilings_of(@state, @terms) }
  planned.check_piece(size, is_reserved: reserved > 0)
  @sent.get_or_insert(ms_of(now) / interval_ms, 0) += size
  if size > 0 { @check_turn(now, parcel, reserved > 0, planned) }
  release
}

// The site has just been sent a piece. No site that's waiting for one should have come first.
fn LinkPlay.check_turn(
  self,
  now: Moment,
  parcel: LinkParcel,
  is_reserved: Bool,
  before_piece: Books,
) {
  for event in @events {
    other = @parcels[event.parcel]
    is_awake = ms_of(event.at) / interval_ms == ms_of(now) / interval_ms
    if not (event.is_waiting and is_awake and other.is_connected) { continue }
    if other.habit is :connects_again(_) { continue }  // Its other GET may be taking a piece.

    if @reserved(other) == 0 and other.deadline < parcel.deadline {
      expect is_reserved and before_piece.spare_from(ms_of(parcel.deadline)) <= 0
    } else if @reserved(other) > 0 and not is_reserved {
      expect other.deadline > parcel.deadline
      expect @books(@state, now, margin_ms, parcel, 0).spare_from(ms_of(other.deadline)) >= 0
    }
  }
}

// Whether the ceilings now have room for that many of the site's bytes, beside the others'.
fn LinkPlay.fits(self, before: State, now: Moment, parcel: LinkParcel, bytes: Int) -> Bool {
  books = @books(before, now, margin_ms, parcel, bytes)
  Books { ..books, ceilings: ceilings_of(@state, @terms) }.can_keep_promises()
}

fn LinkPlay.reserved(self, parcel: LinkParcel) -> Int {
  @state.orders.get(parcel.key)?.reserved else 0
}

// The books for a decision at `now`, which is for this many bytes of this site's and the others'
// reservations. The plan may make up `grace` milliseconds that went unused.
fn LinkPlay.books(
  self,
  before: State,
  now: Moment,
  grace: Int,
  parcel: LinkParcel,
  bytes: Int,
) -> Books {
  var promises = [Promise { bytes, deadline: ms_of(parcel.deadline) }]
    + @parcels
      .filter(other => other.key != parcel.key)
      .map(other => Promise { bytes: @reserved(other), deadline: ms_of(other.deadline) })
  promises.retain(promise => promise.bytes > 0)

  paced_to = before.meter(@terms, @terms.calendar.interval_at(now)).paced_to
  Books {
    now: ms_of(now),
    room: max(planned_ms - max(paced_to, ms_of(now) % interval_ms - grace), 0),
    volumes: @sent,
    ceilings: ceilings_of(before, @terms),
    free: @terms.free else panic("a play has a number of free intervals"),
    promises,
  }
}

fn LinkPlay.check_rules(self, before: State) {
  var tx = saved_state.fake_tx("", Moment.epoch())
  saved_state.run_rules(before, @state, edit tx)
  expect tx.broken_rule is none
}

// Judges what one site's request has changed since `before`.
fn LinkPlay.audit(self, before: State, books: Books, parcel: LinkParcel) {
  @check_rules(before)
  @check_losses(before, books, parcel)
  raised = ceilings_of(@state, @terms)
  if raised != books.ceilings { books.check_raise(raised) }
  for number, month in months() {
    explained = explained_since(before, @state, month)
    expect explained.size == Int(raised[number] != books.ceilings[number])
    for why in explained {
      expect (why.to, why.order) == (raised[number], parcel.key)
      :raise(raise) = why.reason else panic("only a CLOSE lowers a ceiling")
      expect raise.cause is not :behind or not parcel.habit.is_punctual() or parcel.is_unheld
      books.check_explanation(number, why)
    }
  }
}

// Rule 5: no order that was reserved in full loses any of that to make room for a partial one.
fn LinkPlay.check_losses(self, before: State, books: Books, asking: LinkParcel) {
  var kept = List<Promise>(), lost = List<Promise>()
  for parcel in @parcels {
    was = before.orders.get(parcel.key) else continue
    if was.is_short or was.reserved == 0 { continue }
    promise = Promise { bytes: was.reserved, deadline: ms_of(was.deadline) }
    if parcel.key == asking.key or @reserved(parcel) == was.reserved {
      kept.push(promise)
    } else {
      lost.push(promise)
    }
  }

  for promise in lost {
    expect not Books { ..books, promises: kept + [promise] }.can_keep_promises()
  }
}

// A punctual site never loses its place in the plan, even where a raise could make up for that.
fn LinkPlay.check_reservations(self) {
  for parcel in @parcels {
    if parcel.is_owed_its_deadline() and not parcel.is_unheld {
      expect @reserved(parcel) == parcel.size - parcel.held
    }
  }
}

// Rule 9: while a punctual site is fetching, no more time goes unused than can be made up.
fn LinkPlay.check_pace(self, now: Moment) {
  if not @parcels.any(parcel => parcel.is_connected and parcel.is_owed_its_deadline()) { return }
  paced_to = @state.meter(@terms, @terms.calendar.interval_at(now)).paced_to
  expect min(ms_of(now) % interval_ms, planned_ms) - paced_to <= margin_ms
}

// A byte that's due long after everything else would be accepted, and would cost nobody anything.
fn LinkPlay.check_small_order(self, now: Moment) {
  var draft = copy @state
  orders.place(edit draft, @terms, now, ("another", "byte"), version_of(1), now + 1h) catch _ {
    panic("there's room for a byte")
  }

  interval = @terms.calendar.interval_at(now)
  expect ceilings_of(draft, @terms) == ceilings_of(@state, @terms)
  expect draft.meter(@terms, interval) == @state.meter(@terms, interval)
}

pub fn LinkPlay.check_deadlines_and_bills(self) {
  for parcel in @parcels {
    if parcel.is_open and parcel.habit.is_punctual() {
      expect parcel.finished is some(finished) and finished < parcel.deadline
    }
  }

  for number, month in months() {
    var seen = List<Int>()
    for interval, bytes in @sent {
      if audit.month_number(interval) == number { seen.push(bytes) }
    }

    tariff = @state.tariff(@terms, month)
    level = seen.sorted().reversed().get(tariff.free) else 0
    expect reports.bill(@state, @terms, month).contains(" level={level} ")
    expect level <= tariff.ceiling <= highest_ceiling(@terms)

    // Rules 11 and 12.
    moves = @state.explanations.all().under(month).values()
    expect 2_000 <= tariff.ceiling == 2_000 + moves.sum(why => why.to - why.from)
  }
}
