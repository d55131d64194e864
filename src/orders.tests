// Plays generated orders to their end, and judges the result as the sites and the carrier would.
import time
import server/saved_state
import ./audit { Books, Promise, interval_ms, ms_of, opening, planned_ms }
import ./calendar { Calendar, Month }
import ./reports
import ./terms { Rate }

type Second = Int where 0 <= it <= 59
type Thousands = Int where 0 <= it <= 30
type Remainder = Int where 0 <= it <= 999
type Few = Int where 0 <= it <= 4
type Delay = Int where 0 <= it <= 20

type Habit = fetches | fetches_twice | never_fetches

// A site orders at second `placed`, and sends its GET `delay` milliseconds later.
data Wish {
  placed: Second,
  notice: Second,
  size: (Thousands, Remainder),
  delay: Delay,
  habit: Habit,
}

type Phase = to_order | fetching | resending | over

data Site {
  wish: Wish,
  key: OrderKey,
  size: Size,
  deadline: Moment,
  wakes: Moment,
  phase: Phase = :to_order,
  offset: Size = 0,
  waits_for: OrderKey? = none,
  finished: Moment? = none,
  was_accepted: Bool = false,
}

data Play {
  terms: Terms,
  state: State,
  sites: List<Site>,
  sent: Map<Int, Int> = Map(),  // The bytes that the carrier saw in each interval.
}

fn months() -> [Month; 2] {
  [calendar.month_of(opening()), calendar.month_of(opening() + 1h)]
}

fn play(wishes: [Wish], free: Few, max_ceiling: Rate?) -> Play {
  terms = Terms {
    calendar: Calendar { seconds: 10 },
    free,
    price: 1,
    link: 1_000,
    ceiling: 200,
    max_ceiling,
  }

  var game = Play { terms, state: State.new(), sites: [] }
  for i, wish in wishes {
    placed = opening() + Duration.from_seconds(wish.placed)
    game.sites.push(Site {
      wish,
      key: ("site-{i}", "bundle"),
      size: wish.size.0 * 1000 + wish.size.1 + 1,
      deadline: placed + Duration.from_seconds(2 * wish.notice),
      wakes: placed,
    })
  }

  while game.sites.find_min_by(site => (site.phase is :over, site.wakes)) is some(next) {
    if game.sites[next].phase is :over { break }
    game.step(next)
  }

  game
}

fn Site.version(self) -> Version {
  Version { size: @size, inode: 0, modified_seconds: 0, modified_nanos: 0 }
}

fn Play.ceilings(self, state: State) -> [Int; 2] {
  [state.tariff(@terms, months()[0]).ceiling, state.tariff(@terms, months()[1]).ceiling]
}

// The books for a decision at `now`, which is for this many bytes of this site's and the others'
// reservations. The plan may make up `grace` milliseconds that went unused.
fn Play.books(self, before: State, now: Moment, grace: Int, site: Site, bytes: Int) -> Books {
  var promises = List<Promise>()
  for other in @sites {
    owed = if other.key == site.key { bytes } else { @state.orders.get(other.key)?.reserved else 0 }
    if owed > 0 {
      promises.push(Promise { bytes: owed, deadline: ms_of(other.deadline) })
    }
  }

  paced_to = before.meter(@terms.calendar.interval_at(now)).paced_to
  Books {
    now: ms_of(now),
    room: max(planned_ms - max(paced_to, ms_of(now) % interval_ms - grace), 0),
    volumes: @sent,
    ceilings: @ceilings(before),
    free: @terms.free else panic("a play has a number of free intervals"),
    promises,
  }
}

// Judges what one site's request has changed since `before`.
fn Play.audit(self, before: State, books: Books, site: Site) {
  var tx = saved_state.fake_tx("", Moment.epoch())
  saved_state.run_rules(before, @state, edit tx)
  expect tx.broken_rule is none

  raised = @ceilings(@state)
  if raised != books.ceilings { books.check_raise(raised) }
  for number, month in months() {
    earlier = before.raises.count_under(month)
    explained = @state.raises.all().under(month).values()[earlier..]
    expect explained.size == Int(raised[number] != books.ceilings[number])
    for raise in explained {
      expect (raise.to, raise.order) == (raised[number], site.key)
      books.check_explanation(number, raise)
    }
  }
}

// Returns whether the site's order was accepted.
fn Play.order(edit self, site: Site, now: Moment) -> Bool {
  before = copy @state
  place(edit @state, @terms, now, site.key, site.version(), site.deadline) catch reason {
    @state = copy before
    expect reason == :late
    highest = @books(before, now, 0, site, site.size).raised_to(10 * (@terms.max_ceiling else 900))
    expect not highest.can_keep_promises()
    return false
  }

  books = @books(before, now, 0, site, site.size)
  @audit(before, books, site)
  expect Books { ..books, ceilings: @ceilings(@state) }.can_keep_promises()
  true
}

// Asks for the site's next piece.
fn Play.fetch(edit self, site: Site, now: Moment) -> Release {
  before = copy @state
  span = Span { start: site.offset, end: site.size }
  release = release_piece(edit @state, @terms, now, site.key, site.version(), span) catch _ {
    panic("a site only asks for what it has ordered")
  }

  size = if release is :send(size) { size } else { 0 }
  left = @state.orders.get(site.key)?.reserved else 0
  expect left <= span.size() - size

  // The piece was sent on a reservation if some of that is left, or if there was no need for more.
  reserved = if left > 0 or size == span.size() { left + size } else { 0 }
  books = @books(before, now, interval_ms - planned_ms, site, reserved)
  @audit(before, books, site)
  Books { ..books, ceilings: @ceilings(@state) }.check_piece(size)
  @sent.get_or_insert(ms_of(now) / interval_ms, 0) += size
  release
}

fn Play.step(edit self, index: Size) {
  var site = copy @sites[index]
  now = site.wakes
  if site.phase is :to_order {
    site.was_accepted = @order(site, now)
    site.wakes = now + Duration.from_ms(site.wish.delay)
    will_fetch = site.was_accepted and site.wish.habit is not :never_fetches
    site.phase = if will_fetch { :fetching } else { :over }
    @sites[index] = site
    return
  }

  match @fetch(site, now) {
    :wait(time, ahead) => {
      expect time > 0s
      site.wakes = now + time
      site.waits_for = ahead
    }
    :send(size) => site.offset += size
  }

  if site.offset == site.size {
    if site.phase is :fetching { site.finished = now }
    wants_again = site.phase is :fetching and site.wish.habit is :fetches_twice
    site.phase = if wants_again { :resending } else { :over }
    site.offset = 0
  }

  @sites[index] = site
  for edit other in @sites {
    if other.waits_for is some(ahead) and not @state.is_in_line(ahead) {
      other.wakes = now
      other.waits_for = none
    }
  }
}

fn Play.check_deadlines_and_bills(self) {
  for site in @sites {
    if site.was_accepted and site.wish.habit is not :never_fetches {
      expect site.finished is some(finished) and finished < site.deadline
    }
  }

  for number, month in months() {
    var seen = List<Int>()
    for interval, bytes in @sent {
      if audit.month_number(interval) == number { seen.push(bytes) }
    }

    tariff = @state.tariff(@terms, month)
    level = seen.sorted().reversed().get(tariff.free) else 0
    expect reports.bill(@state, @terms, month).contains(" level={level} ")
    expect level <= tariff.ceiling <= 10 * (@terms.max_ceiling else 900)
  }
}

test "sites that keep fetching meet their deadlines, whatever the others do" (
  wishes: [Wish; 4],
  free: Few,
  is_limited: Bool,
) {
  play(wishes, free, if is_limited { 300 } else { none }).check_deadlines_and_bills()
}

test "when every site fetches once, the plan that accepted it needs no later raise" (
  wishes: [Wish; 4],
  free: Few,
) {
  game = play(wishes.map(wish => Wish { ..wish, habit: :fetches }), free, none)
  game.check_deadlines_and_bills()
  expect game.state.raises.all().values().all(raise => raise.cause is :order)
}

test "the largest terms don't overflow, over the longest horizon" {
  terms = Terms {
    calendar: Calendar { seconds: each(1, 3600) },
    free: each(0, 1 << 56),
    price: 1_000_000,
    link: 100_000_000_000,
    ceiling: each(1, 90_000_000_000),
    max_ceiling: none,
  }

  now = time.parse("2027-07-01T00:00:00Z") else panic("that's a time")
  version = Version { size: 1 << 50, inode: 0, modified_seconds: 0, modified_nanos: 0 }
  var state = State.new()
  place(edit state, terms, now, ("east", "all"), version, now + 24h * 62)
  span = Span { start: 0, end: version.size }
  expect release_piece(edit state, terms, now, ("east", "all"), version, span) is :send(_)
  expect reports.bill(state, terms, calendar.month_of(now)).starts_with("OK")
}
