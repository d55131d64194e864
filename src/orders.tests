// Plays generated orders to their end, and judges the result as the sites and the carrier would.
import time
import server/saved_state
import ./calendar { Calendar }
import ./reports
import ./terms { Rate }

type Second = Int where 0 <= it <= 59
type Thousands = Int where 0 <= it <= 30
type Remainder = Int where 0 <= it <= 999
type Few = Int where 0 <= it <= 4
type Delay = Int where 0 <= it <= 20

type Habit = fetches | fetches_twice | never_fetches

// A site orders at second `placed`, and sends its GET `delay` milliseconds later.
data Wish {
  placed: Second,
  notice: Second,
  size: (Thousands, Remainder),
  delay: Delay,
  habit: Habit,
}

type Phase = to_order | fetching | resending | over

data Site {
  wish: Wish,
  key: OrderKey,
  size: Size,
  deadline: Moment,
  wakes: Moment,
  phase: Phase = :to_order,
  offset: Size = 0,
  waits_for: OrderKey? = none,
  finished: Moment? = none,
  was_accepted: Bool = false,
}

// `sent` has the bytes that the carrier saw in each ten seconds.
data Play { terms: Terms, state: State, sites: List<Site>, sent: Map<Int, Int> = Map() }

// The month ends a minute after this.
fn opening() -> Moment {
  time.parse("2027-01-31T23:59:00Z") else panic("that's a time")
}

fn play(wishes: [Wish], free: Few, max_ceiling: Rate?) -> Play {
  terms = Terms {
    calendar: Calendar { seconds: 10 },
    free,
    price: 1,
    link: 1_000,
    ceiling: 200,
    max_ceiling,
  }

  var game = Play { terms, state: State.new(), sites: [] }
  for i, wish in wishes {
    placed = opening() + Duration.from_seconds(wish.placed)
    game.sites.push(Site {
      wish,
      key: ("site-{i}", "bundle"),
      size: wish.size.0 * 1000 + wish.size.1 + 1,
      deadline: placed + Duration.from_seconds(2 * wish.notice),
      wakes: placed,
    })
  }

  while game.sites.find_min_by(site => (site.phase is :over, site.wakes)) is some(next) {
    if game.sites[next].phase is :over { break }
    before = copy game.state
    game.step(next) catch reason {
      expect reason == :late
      game.state = copy before
      game.sites[next].phase = :over
    }

    var tx = saved_state.fake_tx("", Moment.epoch())
    saved_state.run_rules(before, game.state, edit tx)
    expect tx.broken_rule is none
  }

  game
}

fn Play.step(edit self, index: Size) {
  edit site = @sites[index]
  now = site.wakes
  version = Version { size: site.size, inode: 0, modified_seconds: 0, modified_nanos: 0 }
  if site.phase is :to_order {
    place(edit @state, @terms, now, site.key, version, site.deadline)
    site.was_accepted = true
    site.wakes = now + Duration.from_ms(site.wish.delay)
    site.phase = if site.wish.habit is :never_fetches { :over } else { :fetching }
    return
  }

  span = Span { start: site.offset, end: site.size }
  match release_piece(edit @state, @terms, now, site.key, version, span) {
    :wait(time, ahead) => {
      expect time > 0s
      site.wakes = now + time
      site.waits_for = ahead
    }
    :send(size) => {
      @sent.get_or_insert(now.seconds() / 10, 0) += size
      site.offset += size
    }
  }

  if site.offset == site.size {
    if site.phase is :fetching { site.finished = now }
    wants_again = site.phase is :fetching and site.wish.habit is :fetches_twice
    site.phase = if wants_again { :resending } else { :over }
    site.offset = 0
  }

  for edit other in @sites {
    if other.waits_for is some(ahead) and not @state.is_in_line(ahead) {
      other.wakes = now
      other.waits_for = none
    }
  }
}

fn Play.check_deadlines_and_bills(self) {
  for site in @sites {
    if site.was_accepted and site.wish.habit is not :never_fetches {
      expect site.finished is some(finished) and finished < site.deadline
    }
  }

  for month in [calendar.month_of(opening()), calendar.month_of(opening() + 1h)] {
    var seen = List<Int>()
    for number, bytes in @sent {
      if calendar.month_of(Moment.from_seconds(number * 10)) == month { seen.push(bytes) }
    }

    tariff = @state.tariff(@terms, month)
    level = seen.sorted().reversed().get(tariff.free) else 0
    expect reports.bill(@state, @terms, month).contains(" level={level} ")
    expect level <= tariff.ceiling <= 10 * (@terms.max_ceiling else 900)
  }
}

test "sites that keep fetching meet their deadlines, whatever the others do" (
  wishes: [Wish; 4],
  free: Few,
  is_limited: Bool,
) {
  play(wishes, free, if is_limited { 300 } else { none }).check_deadlines_and_bills()
}

test "when every site fetches once, the plan that accepted it needs no later raise" (
  wishes: [Wish; 4],
  free: Few,
) {
  game = play(wishes.map(wish => Wish { ..wish, habit: :fetches }), free, none)
  game.check_deadlines_and_bills()
  expect game.state.raises.all().values().all(raise => raise.cause is :order)
}

test "the largest terms don't overflow, over the longest horizon" {
  terms = Terms {
    calendar: Calendar { seconds: each(1, 3600) },
    free: each(0, 1 << 56),
    price: 1_000_000,
    link: 100_000_000_000,
    ceiling: each(1, 90_000_000_000),
    max_ceiling: none,
  }

  now = time.parse("2027-07-01T00:00:00Z") else panic("that's a time")
  version = Version { size: 1 << 50, inode: 0, modified_seconds: 0, modified_nanos: 0 }
  var state = State.new()
  place(edit state, terms, now, ("east", "all"), version, now + 24h * 62)
  span = Span { start: 0, end: version.size }
  expect release_piece(edit state, terms, now, ("east", "all"), version, span) is :send(_)
  expect reports.bill(state, terms, calendar.month_of(now)).starts_with("OK")
}
