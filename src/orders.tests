// Plays orders to their end where no site has a speed. link_plays.tests has the simulator.
import random
import time
import ./audit { Books, Promise, interval_ms, ms_of, opening, planned_ms }
import ./calendar { Calendar }
import ./link_plays {
  Delay, Few, Habit, LinkPlay, LinkWish, Pestering, Remainder, Second, Thousands, play,
}
import ./plays { Cap, ceilings_of, terms_for, version_of }
import ./reports

test "sites that keep fetching meet their deadlines, whatever the others do" (
  wishes: [LinkWish; 4],
  free: Few,
  cap: Cap,
  restarts: [Second; 2],
) {
  play(wishes, free, cap, restarts).check_deadlines_and_bills()
}

test "when every site fetches once, the plan that accepted it needs no later raise" (
  wishes: [LinkWish; 4],
  free: Few,
) {
  game = play(wishes.map(wish => LinkWish { ..wish, habit: :fetches }), free, :any_raises)
  game.check_deadlines_and_bills()
  expect game.state.explanations.all()
    .values()
    .all(why => { why.reason is :raise(raise) and raise.cause is :order })
}

test "a resend that there's no room for takes nothing from a later reservation" {
  wishes = [
    LinkWish { placed: 9, notice: 16, size: (4, 0), habit: :connects_again(0) },
    LinkWish { placed: 29, notice: 6 },
  ]
  play(wishes, free: 0, cap: :some_raises).check_deadlines_and_bills()
}

test "an idle order that now needs a burst doesn't push out one that kept to the ceiling" {
  wishes = [
    LinkWish { placed: 0, notice: 45, is_greedy: true },
    LinkWish { placed: 50, notice: 10, habit: :never_fetches, is_greedy: true },
  ]
  play(wishes, free: 1, cap: :some_raises).check_deadlines_and_bills()
}

test "a site that's stopped at the ceiling doesn't sleep through a burst that it needs" {
  wishes = [
    LinkWish { placed: 0, notice: 35, size: (18, 0), habit: :dawdles(26) },
    LinkWish { placed: 2, notice: 59, size: (28, 0) },
    LinkWish { placed: 6, notice: 17, size: (18, 0) },
    LinkWish { placed: 12, notice: 4, is_greedy: true },
  ]
  play(wishes, free: 3, cap: :some_raises).check_deadlines_and_bills()
}

test "a slow site can't resume its burst once a later one has gone to sleep at the ceiling" {
  wishes = [
    LinkWish { placed: 0, notice: 10, size: (5, 999), habit: :dawdles(12) },
    LinkWish { placed: 0, notice: 20, is_greedy: true },
  ]
  play(wishes, free: 1, cap: :no_raises).check_deadlines_and_bills()
}

// Generated wishes are often too small or too far apart to compete, so these are drawn evenly.
fn crowded_wish(edit rng: random.Rng) -> LinkWish {
  (at, later) = (Second(rng.below(30)), Second(rng.below(40)))
  habits: List<Habit> = [
    :fetches,
    :fetches,
    :fetches,
    :fetches_twice,
    :never_fetches,
    :dawdles(later),
    :stalls(0, at),
    :stalls(at, later / 4),
    :closes(at, true),
    :closes(at, false),
    :moves_deadline(at, later),
    :repeats_order(later),
    :starts_again(at),
    :connects_again(at),
  ]
  LinkWish {
    placed: rng.below(60),
    notice: 5 + rng.below(30),
    size: (rng.below(31) >> rng.below(6), rng.below(1000) >> rng.below(10)),
    delay: rng.below(21),
    habit: habits[rng.below(habits.size)],
    is_greedy: rng.below(3) == 0,
  }
}

test "punctual sites meet their deadlines in a crowd" (seed: u32, free: Few, cap: Cap) {
  play_crowd(seed, free, cap)
}

fn play_crowd(seed: u32, free: Few, cap: Cap) {
  var rng = random.new(seed)
  wishes = List.filled_by(8, _ => crowded_wish(edit rng))
  restarts = List.filled_by(rng.below(4), _ => Second(rng.below(60)))
  play(wishes, free, cap, restarts).check_deadlines_and_bills()
}

test "a site that starts late and then keeps fetching is sent all that fits by its deadline" (
  back: Second,
  notice: Thousands,
  free: Few,
  cap: Cap,
) {
  late = LinkWish {
    placed: 0,
    notice: 5 + notice,
    delay: 1,
    habit: :stalls(0, back),
    is_greedy: true,
  }

  game = play([late], free, cap)
  game.check_deadlines_and_bills()

  parcel = game.parcels[0]
  deadline = ms_of(parcel.deadline)
  var in_time = 0
  for interval, bytes in game.sent {
    if interval < deadline / interval_ms { in_time += bytes }
  }

  on_return = Books {
    now: 1000 * back,
    room: max(planned_ms - 1000 * back % interval_ms, 0),
    volumes: Map(),
    ceilings: ceilings_of(game.state, game.terms),
    free,
    promises: [Promise { bytes: in_time + 1, deadline }],
  }

  expect in_time == parcel.size or not on_return.can_keep_promises()
}

// Up to three sites come back after their deadlines, or just before, to find a punctual one
// fetching.
test "late bytes go ahead of just the orders that have an interval to spare" (
  late: [(Delay, Second, Few); 3],
  size: (Thousands, Remainder),
  notice: Thousands,
  free: Few,
) {
  wishes = late.map(((due, back, thousands)) => LinkWish {
    placed: 0,
    notice: due,
    size: (thousands, 0),
    delay: 1,
    habit: :stalls(0, back),
  })

  punctual = LinkWish { placed: 0, notice: 29 + notice, size }
  play(wishes + [punctual], free, :no_raises).check_deadlines_and_bills()
}

// One site needs all that the plan has, one is in no hurry, and one orders while the pest is busy.
test "however a site goes on ordering without fetching, the others lose nothing" (
  seed: u32,
  way: Pestering,
  free: Few,
  cap: Cap,
) {
  var rng = random.new(seed)
  placed = Second(rng.below(20))
  pest = LinkWish {
    placed,
    notice: 5 + rng.below(40),
    size: (0, rng.below(1000) >> rng.below(20)),
    habit: :pesters(way, rng.below(21)),
  }

  wishes = [
    LinkWish { placed: 0, notice: 59, size: (3, 0) },
    pest,
    LinkWish { placed: 0, notice: 15, size: (5, 0), is_greedy: rng.below(2) == 0 },
    LinkWish {
      placed: placed + rng.below(5),
      notice: 5 + rng.below(10),
      delay: 20,
      is_greedy: true,
    },
  ]
  play(wishes, free, cap).check_deadlines_and_bills()
}

// The site orders all that would be accepted, just when a piece may be overdue for another.
test "a site that has left orders unfetched still meets a deadline that it's given" (
  seed: u32,
  free: Few,
  cap: Cap,
) {
  var rng = random.new(seed)
  wishes = [
    LinkWish { placed: 0, notice: 59, size: (8, 0), is_greedy: rng.below(3) == 0 },
    LinkWish { placed: 0, notice: 5, habit: :pesters(:moves, 9) },
    LinkWish { placed: 0, notice: 5 + rng.below(15), is_greedy: true },
  ]

  var game = LinkPlay(wishes, free, cap)
  placed = opening() + 1ms * (900 * rng.below(10) + rng.below(300))
  game.parcels[2].key = ("pest", "real")
  game.events.retain(event => event.parcel != 2)
  game.run_until(placed)
  game.step(2, placed, :order(wishes[2]))
  game.step(2, placed, :stall(1ms * rng.below(125)))
  game.run_until(opening() + 24h)
  game.check_deadlines_and_bills()
}

// One site mistypes a deadline, and closes that order about when the others place theirs.
test "a fall costs a punctual site nothing, even while its GET is on the way" (
  seed: u32,
  free: Few,
) {
  play_fall_before_gets(seed, free)
}

// An order at 30 s raises the ceiling, and is never fetched. At 38 s two others are placed, and
// it's closed, which leaves the more urgent of them no slack. The other's GET comes 4 ms sooner,
// and has to wait. A change to what the play draws would give this seed another run.
test "a fall holds the line for an order that it has just made urgent" {
  play_fall_before_gets(86_401, free: 0)
}

fn play_fall_before_gets(seed: u32, free: Few) {
  var rng = random.new(seed)
  (placed, at) = (Second(rng.below(55)), Second(rng.below(3) * rng.below(8)))
  mistake = LinkWish {
    placed,
    notice: 20 + rng.below(10),
    size: (20 + rng.below(11), 0),
    habit: :closes(at, false),
  }

  others = List.filled_by(1 + rng.below(3), _ => LinkWish {
    placed: min(placed + at - rng.below(at + 1) * rng.below(2), 59),
    notice: 5 + rng.below(15),
    size: (rng.below(20), rng.below(1000)),
    delay: rng.below(21),
  })

  unhurried = List.filled(rng.below(2), LinkWish { placed: 0, notice: 59, size: (20, 0) })
  play([mistake] + others + unhurried, free, :any_raises).check_deadlines_and_bills()
}

// The first site has no slack and loses time, while the others order, fetch and close.
test "nobody's ORDER or CLOSE is held up by a site that's behind" (seed: u32, free: Few, cap: Cap) {
  play_beside_late_order(seed, free, cap)
}

fn play_beside_late_order(seed: u32, free: Few, cap: Cap) {
  var rng = random.new(seed)
  start = 10 * rng.below(5)
  habits: List<Habit> = [:never_fetches, :dawdles(11 + rng.below(9)), :stalls(rng.below(9), 1)]
  laggard = LinkWish {
    placed: start,
    notice: 5 + 5 * rng.below(free + 1),
    habit: habits[rng.below(habits.size)],
    is_greedy: true,
  }

  others = List.filled_by(1 + rng.below(4), _ => LinkWish {
    placed: start + (rng.below(16) >> rng.below(4)),
    notice: 10 + rng.below(30),
    size: (rng.below(31) >> rng.below(4), rng.below(1000)),
    delay: rng.below(21),
    habit: if rng.below(3) == 0 { :fetches } else { :closes(rng.below(12), rng.below(3) == 0) },
    is_greedy: rng.below(4) == 0,
  })

  play([laggard] + others, free, cap).check_deadlines_and_bills()
}

// This far back in the line, two places have the same delay to the millisecond.
test "behind many idle orders, a later deadline still gets nothing that an earlier one needs" {
  idle = List.filled(50, LinkWish { placed: 0, notice: 10, habit: :never_fetches })
  later = LinkWish { placed: 0, notice: 59, size: (3, 0) }
  tight = LinkWish { placed: 0, notice: 15, delay: 1, is_greedy: true }
  play(idle + [later, tight], free: 0, cap: :no_raises).check_deadlines_and_bills()
}

test "a site that's a little slow over each piece keeps its turn, however many orders are idle" (
  idle: Second,
  notice: Thousands,
  lag: Delay,
  free: Few,
  cap: Cap,
) {
  wishes = List.filled(idle, LinkWish { placed: 0, notice: 14 + notice, habit: :never_fetches }) + [
    LinkWish { placed: 0, notice: 59, size: (2, 0) },
    LinkWish { placed: 0, notice: 15 + notice, is_greedy: true },
  ]
  play(wishes, free, cap, lag: 2ms * lag).check_deadlines_and_bills()
}

test "an urgent order takes no time from a site that's waiting behind an idle one" {
  wishes = [
    LinkWish { placed: 0, notice: 15, habit: :never_fetches },
    LinkWish { placed: 0, notice: 15, size: (20, 0) },
    LinkWish { placed: each(1..10), notice: 15, size: (each(0, 3), 0), delay: 20 },
  ]
  play(wishes, free: 1, cap: :any_raises).check_deadlines_and_bills()
}

test "a site that brings its deadline forward while it waits isn't overtaken" {
  wishes = [
    LinkWish { placed: 0, notice: 30, size: (4, 0) },
    LinkWish { placed: 0, notice: 45, size: (2, 0) },
    LinkWish { placed: 0, notice: 59, size: (2, 199), habit: :moves_deadline(8, 12) },
  ]
  play(wishes, free: 0, cap: :no_raises).check_deadlines_and_bills()
}

test "the largest terms don't overflow, over the longest horizon" {
  terms = Terms {
    calendar: Calendar { seconds: each(1, 3600) },
    free: each(0, 1 << 56),
    price: 1_000_000,
    link: 100_000_000_000,
    ceiling: each(1, 90_000_000_000),
    max_ceiling: none,
    max_speed: each(100_000_000_000, 400_000_000),
  }

  now = time.parse("2027-07-01T00:00:00Z") else panic("that's a time")
  version = version_of(1 << 50)
  var state = State.new()
  place(edit state, terms, now, ("east", "all"), version, now + 24h * 62)
  span = Span { start: 0, end: version.size }
  expect release_piece(edit state, terms, now, ("east", "all"), version, span) is :send(_)
  expect reports.bill(state, terms, calendar.month_of(now)).starts_with("OK")
}

test "an order that was saved without a status time can still be fetched" {
  var state = State.new()
  key: OrderKey = ("east", "shoes")
  state.orders.put(key, Order { version: version_of(9), deadline: opening() })
  file = Version { ..version_of(9), status_time: (1, 2) }
  expect to_fetch(state, key, file, 0, 9).version == version_of(9)
  expect to_fetch(state, key, Version { ..file, inode: 1 }, 0, 9) fails :changed
}

test "an order that falls behind keeps what fits if it's being fetched, and otherwise nothing" {
  terms = terms_for(1_000, free: 1, cap: :no_raises)
  (key, is_fetched): (OrderKey, Bool) = (("east", "coats"), each(true, false))
  var state = State.new()
  place(edit state, terms, opening(), key, version_of(9_000), opening() + 10s)

  // Another site's request finds it half a second further behind than the margin makes up for.
  now = opening() + 1500ms
  if is_fetched {
    state.requests.put(key, NextRequest { at: now, status: :taking })
  }

  _ = schedule.review(edit state, terms, now)
  expect state.orders.get(key)?.reserved == if is_fetched { 8_500 } else { 0 }
}

test "a site may move its deadline while it is still making up unused time" {
  wish = LinkWish { placed: 2, notice: 9, size: (0, 200), habit: :moves_deadline(0, 8) }
  play([wish], free: 0, cap: :some_raises).check_deadlines_and_bills()
}

test "an order that got no hold isn't left short by one that's then placed ahead of it" {
  // The first and last wishes are one site's, and a slow site may be keeping the pacer behind.
  wishes = [
    LinkWish { placed: 16, notice: 8, delay: 1, is_greedy: true },
    LinkWish { placed: 16, notice: 7, delay: 1, is_greedy: true },
    each(
      LinkWish { placed: 8, notice: 11, habit: :never_fetches },
      LinkWish { placed: 8, notice: 59, size: (9, 0), habit: :dawdles(50) },
    ),
    LinkWish { placed: 10, notice: 5, habit: :never_fetches, is_greedy: true },
  ]
  play(wishes, free: 0, cap: :any_raises).check_deadlines_and_bills()
}
