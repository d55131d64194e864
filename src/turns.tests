// Plays orders to their end where sites have speeds. speed_plays.tests has the simulator.
import random
import ./audit { interval_ms, ms_of, opening }
import ./calendar { Calendar }
import ./orders { Span }
import ./plays { Cap, ceilings_of, version_of }
import ./speed_audit { link }
import ./speed_plays { Event, Habit, Site, SpeedWish, name_of, play }
import ./speeds
import ./terms { LinkRate }

type Few = Int where 0 <= it <= 3

fn some_speed(edit rng: random.Rng) -> LinkRate? {
  if rng.below(5) == 0 { none } else { 1_000 + (rng.below(12_000) >> rng.below(5)) }
}

fn punctual_site(edit rng: random.Rng) -> Site {
  Site {
    speed: some_speed(edit rng),
    manner: if rng.below(3) == 0 { :at_once } else { :at_its_speed },
    latency: 1ms * rng.below(5),
  }
}

fn punctual_wish(edit rng: random.Rng, sites: Size) -> SpeedWish {
  SpeedWish {
    site: rng.below(sites),
    placed: 1ms * (rng.below(60_000) >> rng.below(8)),
    notice: 1s * (10 + rng.below(50)),
    size: if rng.below(3) == 0 { none } else { 1 + (rng.below(100_000) >> rng.below(6)) },
  }
}

fn changes(edit rng: random.Rng, sites: Size) -> List<Event> {
  List.filled_by(rng.below(5), _ => Event {
    at: opening() + 1ms * rng.below(60_000),
    action: if rng.below(4) == 0 {
      :restart
    } else {
      :set_speed(rng.below(sites), some_speed(edit rng))
    },
  })
}

test "sites that fetch at their speeds meet their deadlines, with no later raise" (
  seed: u32,
  free: Few,
  cap: Cap,
) {
  play_punctual_sites(seed, free, cap)
}

fn play_punctual_sites(seed: u32, free: Few, cap: Cap, max_speed: LinkRate = link) {
  var rng = random.new(seed)
  sites = List.filled_by(4, _ => punctual_site(edit rng))
  wishes = List.filled_by(5, _ => punctual_wish(edit rng, sites.size))
  _ = play(sites, wishes, free, cap, changes(edit rng, sites.size), max_speed)
}

test "a punctual site meets its deadline, whatever the others set and do" (
  seed: u32,
  free: Few,
  cap: Cap,
) {
  play_any_sites(seed, free, cap)
}

fn play_any_sites(seed: u32, free: Few, cap: Cap, max_speed: LinkRate = link) {
  var rng = random.new(seed)
  sites = List.filled_by(4, _ => {
    site = punctual_site(edit rng)
    if rng.below(3) == 0 { Site { ..site, manner: :slower(20 + rng.below(75)) } } else { site }
  })

  wishes = List.filled_by(6, _ => {
    habit = if rng.below(2) == 0 { Habit.fetches } else { bad_habit(edit rng) }
    SpeedWish { ..punctual_wish(edit rng, sites.size), habit }
  })

  _ = play(sites, wishes, free, cap, changes(edit rng, sites.size), max_speed)
}

type UnderLink = Int where 1_000 <= it < link

test "where the machine is slower than the link, punctual sites meet their deadlines at its speed" (
  seed: u32,
  free: Few,
  cap: Cap,
  max_speed: UnderLink,
  is_everyone_punctual: Bool,
) {
  if is_everyone_punctual {
    play_punctual_sites(seed, free, cap, max_speed)
  } else {
    play_any_sites(seed, free, cap, max_speed)
  }
}

fn bad_habit(edit rng: random.Rng) -> Habit {
  (at, time) = (1ms * rng.below(20_000), 1ms * (rng.below(30_000) >> rng.below(6)))
  habits: List<Habit> = [
    :never_fetches,
    :stalls(0s, time),
    :stalls(at, time),
    :closes(at),
    :moves_deadline(at, time),
    :starts_again(at),
    :pesters(1ms * (1 + rng.below(200)), rng.below(2) == 0),
  ]
  habits[rng.below(habits.size)]
}

// Two slow sites and a rival take all the room between them, and a fourth site wants any that's
// left.
test "with no slack at all, a punctual site loses nothing to one that lags" (
  seed: u32,
  free: Few,
  cap: Cap,
) {
  var rng = random.new(seed)
  rival = Site {
    speed: some_speed(edit rng),
    manner: if rng.below(2) == 0 { :at_once } else { :slower(10 + rng.below(85)) },
  }

  sites = [punctual_site(edit rng), punctual_site(edit rng), rival, punctual_site(edit rng)]
  wishes = List.filled_by(5, i => {
    site = if i < 3 { i } else { rng.below(3) }
    SpeedWish {
      site,
      placed: 1ms * (rng.below(10_000) >> rng.below(8)),
      notice: 1s * (10 + rng.below(30)),
      size: if rng.below(2) == 0 { none } else { 1 + rng.below(20_000) },
      habit: if site == 2 and rng.below(2) == 0 { bad_habit(edit rng) } else { :fetches },
    }
  })

  unhurried = SpeedWish { site: 3, notice: 30m, size: 60_000 }
  _ = play(sites, wishes + [unhurried], free, cap, changes(edit rng, sites.size))
}

test "what punctual sites can't take goes to the others" (seed: u32, free: Few, cap: Cap) {
  var rng = random.new(seed)
  sites = List.filled_by(3, _ => punctual_site(edit rng)) + [Site {}]
  wishes = List.filled_by(4, _ => punctual_wish(edit rng, 3))
  game = play(sites, [SpeedWish { site: 3, notice: 30m, size: 200_000 }] + wishes, free, cap)
  last = ms_of(game.parcels[0].arrived else panic("it's punctual")) / interval_ms
  for interval in 0..last { expect (game.sent.get(interval) else 0) >= 20_000 }
}

test "a slow site that starts late and then keeps fetching is sent all that fits by its deadline" (
  seed: u32,
  free: Few,
  cap: Cap,
) {
  var rng = random.new(seed)
  sites = [punctual_site(edit rng), punctual_site(edit rng)]
  (back, notice) = (1ms * (1_000 + rng.below(30_000)), 1s * (10 + rng.below(50)))
  wishes = [
    SpeedWish { site: 0, placed: 1ms, notice, habit: :stalls(0s, back) },
    SpeedWish { site: 1, placed: 2ms, notice: 30m, size: 60_000 },
  ]
  game = play(sites, wishes, free, cap)

  // It's only counted on from the interval after the one in which it came back.
  (first, end) = (back.ms() / interval_ms + 1, notice.ms() / interval_ms)
  most = 9 * min(sites[0].speed else link, link)
  ceiling = ceilings_of(game.state, game.terms)[0]
  var in_time = 0
  for interval in 0..end { in_time += game.sent_to.get((0, interval)) else 0 }
  bursts = min(free, max(end - first, 0))
  fits = bursts * most + max(end - first - bursts, 0) * min(most, ceiling)
  expect in_time >= min(fits, game.parcels[0].size)
}

test "a site that keeps changing its speed, and never fetches, costs the others nothing" (
  seed: u32,
  free: Few,
  cap: Cap,
) {
  play_changing_speed(seed, free, cap)
}

fn play_changing_speed(seed: u32, free: Few, cap: Cap) {
  var rng = random.new(seed)
  sites = [punctual_site(edit rng), punctual_site(edit rng), Site {}]
  wishes = [
    SpeedWish {
      site: 2,
      notice: 1s * (10 + rng.below(30)),
      size: 1 + rng.below(9_000),
      habit: :never_fetches,
    },
    SpeedWish { site: 0, placed: 1ms, notice: 1s * (10 + rng.below(30)) },
    SpeedWish { site: 1, placed: 2ms, notice: 1s * (10 + rng.below(30)) },
  ]
  pause = 1ms * (1 + rng.below(200))
  flips = List.filled_by(200, n => Event {
    at: opening() + pause * n,
    action: :set_speed(2, some_speed(edit rng)),
  })

  _ = play(sites, wishes, free, cap, flips)
}

// One site mistypes a deadline, and closes that order about when the others place theirs.
test "a fall costs a punctual site nothing, at any speed" (seed: u32, free: Few) {
  play_mistyped_deadline(seed, free)
}

fn play_mistyped_deadline(seed: u32, free: Few) {
  var rng = random.new(seed)
  sites = List.filled_by(3, _ => punctual_site(edit rng)) + [Site {}]
  (placed, at) = (1ms * rng.below(60_000), 1ms * (rng.below(20_000) >> rng.below(10)))
  mistake = SpeedWish {
    site: 3,
    placed,
    notice: 1m,
    size: 200_000 + rng.below(200_000),
    habit: :closes(at),
  }

  others = List.filled_by(1 + rng.below(3), _ => SpeedWish {
    site: rng.below(3),
    placed: placed + at + 20ms - 1ms * (rng.below(at.ms() + 1) >> rng.below(12)),
    notice: 1s * (10 + rng.below(40)),
    size: 1 + rng.below(150_000),
  })

  unhurried = List.filled(rng.below(2), SpeedWish { site: 2, notice: 30m, size: 200_000 })
  _ = play(sites, [mistake] + others + unhurried, free, :any_raises)
}

// The first site has no slack and loses time, while the others order, fetch, close and set speeds.
test "nobody's request is held up by a site that's behind, at any speed" (
  seed: u32,
  free: Few,
  cap: Cap,
) {
  play_beside_laggard(seed, free, cap)
}

fn play_beside_laggard(seed: u32, free: Few, cap: Cap) {
  var rng = random.new(seed)
  speed = if rng.below(2) == 0 { some_speed(edit rng) } else { none }
  slow = Site { speed, manner: :slower(40 + rng.below(50)) }
  sites = List.filled_by(2, _ => punctual_site(edit rng)) + [slow]
  start = 10s * rng.below(5)
  habits: List<Habit> = [:fetches, :never_fetches, :stalls(0s, 1ms * rng.below(3_000))]
  laggard = SpeedWish {
    site: 2,
    placed: start,
    notice: 10s * (1 + rng.below(free + 1)),
    habit: habits[rng.below(habits.size)],
  }

  others = List.filled_by(1 + rng.below(4), _ => SpeedWish {
    site: rng.below(2),
    placed: start + 1ms * (rng.below(20_000) >> rng.below(6)),
    notice: 1s * (20 + rng.below(50)),
    size: if rng.below(4) == 0 { none } else { 1 + (rng.below(200_000) >> rng.below(4)) },
    habit: if rng.below(3) == 0 { :fetches } else { :closes(1ms * rng.below(12_000)) },
  })

  _ = play(sites, [laggard] + others, free, cap, changes(edit rng, 2))
}

test "after a restart, a site's later order doesn't take what its earlier one can't make up" {
  wishes = [
    SpeedWish { site: 0, notice: 20s },
    SpeedWish { site: 0, placed: 1ms, notice: 50s, size: 9_000 },
  ]
  restart = Event { at: opening() + 10ms * each(100..150), action: :restart }
  _ = play([Site { speed: 1_500 }], wishes, free: 0, cap: :any_raises, more: [restart])
}

// Each of the tests that name a seed replays a run that once failed. A change to what a play draws,
// or to the order of its draws, would give them other runs.

// Site 2, whose speed is 1,685, orders all that would be accepted by 22.7 s, and then 8,199 bytes
// that are due later. The server restarts at 5.4 s, while it's fetching both, and the later order
// mustn't take time that the earlier one needs.
test "a restart doesn't give a lane back the time that it had used" {
  play_punctual_sites(3_515_868_830, free: 0, cap: :no_raises)
}

// Site 1 is punctual, and orders all that fits by 58 s. Site 3 takes its pieces at under half of
// its speed, and loses the reservation of its first order. At 15.3 s it orders all that fits again,
// and fetches both on its one line. The time that it then loses mustn't come out of site 1's order.
test "a barred order doesn't hide that its site lags with an earlier one" {
  play_any_sites(17, free: 2, cap: :some_raises)
}

// Site 2 never fetches its 3,183 bytes, and every 164 ms it sets a new speed or removes it. Site 0
// has no speed, and orders all the room that's left by 36 s, which leaves site 1 none. It has to
// keep its whole reservation as site 2's order falls behind.
test "time that was lost before the last speed is removed comes out of the order that lost it" {
  play_changing_speed(77_609, free: 2, cap: :any_raises)
}

// Site 3, whose speed is 1,011, finishes its small order after about 2.4 s. That leaves only sites
// with no speed in the line. Site 2 has ordered all that fits by 22.9 s and takes pieces no faster
// than the link, and site 0, which is due later and takes them at once, mustn't get its share.
test "a site with no speed keeps its share once a slow one has finished" {
  play_punctual_sites(4_225_155_764, free: 0, cap: :any_raises)
}

// The pest's order is for nearly all of each interval, and it asks for a byte after each move.
test "a site that keeps renewing an order, and only nibbles at it, can't keep its room" {
  pause = each(60ms, 130ms, 240ms)
  pest = SpeedWish { site: 0, notice: 10s, size: 18_000, habit: :pesters(pause, true) }
  unhurried = SpeedWish { site: 1, placed: 1ms, notice: 30m, size: 60_000 }
  game = play([Site { speed: link }, Site {}], [pest, unhurried], free: 0, cap: :any_raises)
  expect (game.sent_to.get((1, 0)) else 0) >= 18_000
}

test "late bytes don't spend a free interval for a slow site that has yet to" {
  wishes = [
    SpeedWish { site: 0, notice: 10s, size: 19_000, habit: :stalls(0s, 10s), placed: 1ms },
    SpeedWish { site: 1, placed: 10s, notice: 10s, size: 25_000 },
  ]
  _ = play([Site {}, Site { speed: 3_000 }], wishes, free: 1, cap: :no_raises)
}

test "a site whose speed is far over the link's isn't taken to lag for going at the link's" {
  sites = [Site { speed: 100_000_000_000 }, Site { speed: 5_000, manner: :slower(50) }, Site {}]
  wishes = [
    SpeedWish { site: 1, notice: each(10s, 30s), size: 20_000 },
    SpeedWish { site: 2, placed: 1ms, notice: 10s, size: 5_000, habit: :starts_again(2s) },
    SpeedWish { site: 0, placed: 2ms, notice: 20s },
  ]
  _ = play(sites, wishes, free: each(0, 2), cap: each(:no_raises, :any_raises))
}

test "the largest speeds and terms don't overflow, over the longest horizon" {
  terms = Terms {
    calendar: Calendar { seconds: each(1, 3600) },
    free: each(0, 1 << 56),
    price: 1_000_000,
    link: 100_000_000_000,
    ceiling: each(1, 90_000_000_000),
    max_ceiling: none,
    max_speed: each(100_000_000_000, 400_000_000),
  }

  now = opening() + 24h * 150 + 1m  // The first of July.
  var stored = State.new()
  for site in 0..40 {
    key: OrderKey = (name_of(site), "all")
    speeds.change(edit stored, terms, now, key.0, if site == 0 { 1_000 } else { 100_000_000_000 })
    version = version_of(if site == 0 { 1 << 30 } else { 1 << 50 })
    orders.place(edit stored, terms, now, key, version, now + 24h * (62 - site / 2))
    span = Span { start: 0, end: version.size }
    expect orders.release_piece(edit stored, terms, now, key, version, span) succeeds
  }
}

test "a site that keeps raising the ceiling and closing its order costs the others no deadline" (
  seed: u32,
  free: Few,
  cap: Cap,
) {
  play_raises_and_falls(seed, free, cap)
}

fn play_raises_and_falls(seed: u32, free: Few, cap: Cap) {
  var rng = random.new(seed)
  sites = List.filled_by(3, _ => punctual_site(edit rng)) + [Site {}]
  wishes = List.filled_by(3, _ => {
    SpeedWish { ..punctual_wish(edit rng, 3), size: 1 + rng.below(150_000) }
  })

  pause = 1ms * (1 + (rng.below(4_000) >> rng.below(8)))
  mistakes = List.filled_by(15, n => SpeedWish {
    site: 3,
    placed: pause * n,
    notice: 1s * (10 + rng.below(50)),
    size: 1 + rng.below(200_000),
    habit: :withdraws(1ms * rng.below(pause.ms()), is_fetching: rng.below(3) == 0),
  })

  _ = play(sites, wishes + mistakes, free, cap)
}

// Site 3, whose speed is 3,226, orders all that fits by 16 s, and then an order that raises the
// ceiling and waits behind the first. It closes the first at 8.9 s, while site 2 keeps moving a
// deadline and nibbling. The second order still needs the raise, so nothing falls.
test "a fall doesn't count on the time that a slow site has yet to make up" {
  play_any_sites(1_580_180_740, free: 1, cap: :some_raises)
}

// Site 2 is slow, and has lost its reservation by 25 s. Site 0 is punctual, and has two orders on
// one line. It closes the small one at 25.2 s, while it's still taking a piece, and the fall leaves
// the large one no slack. Site 2's late bytes mustn't then take a piece that this needs.
test "a hold takes no room from a punctual site that's still taking its pieces" {
  play_beside_laggard(1_100, free: 0, cap: :any_raises)
}
