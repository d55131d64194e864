// Giving back a raise, at full size. The tests that need a restart are in main.tests.
import random
import ./pairs { Pair }
import ./speeds
import ./stand_in { Server, mb }

test "a mistyped order that's closed costs nothing, and traffic is paced by the old ceiling" {
  var server = Server()
  server.order("east", "coats", 170 * mb, due: 10s)
  server.close("east", "coats")
  expect server.bill().contains(" ceiling=2000000 projected_cents=80000 ")
  expect server.why() == [
    "from=2000000 to=16571429 added_cents=582858 cause=order site=east bundle=coats",
    "from=16571429 to=2000000 added_cents=-582858 cause=close site=east bundle=coats",
  ]

  server.order("west", "hats", 10 * mb, due: 1h)
  expect server.fetch("west", "hats", until: 5s)
  expect server.state.intervals.all().values().all(meter => meter.bytes <= 2 * mb)
}

test "one CLOSE can give back two raises, and a later order raises the ceiling again" {
  var server = Server()
  server.order("east", "coats", 82 * mb, due: 10s)
  server.order("west", "hats", 14 * mb, due: 10s)
  server.close("east", "coats")
  server.close("west", "hats")
  server.order("east", "coats", 82 * mb, due: 10s)
  expect server.why() == [
    "from=2000000 to=4000000 added_cents=80000 cause=order site=east bundle=coats",
    "from=4000000 to=6000000 added_cents=80000 cause=order site=west bundle=hats",
    "from=6000000 to=2000000 added_cents=-160000 cause=close site=east bundle=coats",
    "from=2000000 to=4000000 added_cents=80000 cause=order site=east bundle=coats",
  ]
}

test "the ceiling falls to what's still needed, whichever order raised it" {
  var server = Server()
  server.order("west", "hats", 14 * mb, due: 10s)
  server.order("east", "coats", 82 * mb, due: 10s)
  server.order("west", "socks", mb, due: 1h)
  server.close("west", "socks")
  server.close("west", "hats")
  expect server.fetch("east", "coats", until: 10s)
  expect server.why() == [
    "from=2000000 to=6000000 added_cents=160000 cause=order site=east bundle=coats",
    "from=6000000 to=4000000 added_cents=-80000 cause=close site=west bundle=hats",
  ]
}

test "a fall allows for the sites' speeds" {
  var server = Server()
  speeds.change(edit server.state, server.terms, server.now, "east", 3 * mb)
  server.order("east", "coats", 30 * mb, due: 12s)
  server.order("west", "hats", 55 * mb, due: 12s)
  server.close("west", "hats")
  expect server.fetch("east", "coats", until: 12s)
  expect server.why()[2..]
    == ["from=3444445 to=2433334 added_cents=-40444 cause=close site=west bundle=hats"]
}

test "a later deadline lowers nothing, and nor does a CLOSE that's refused" {
  var server = Server()
  server.order("east", "coats", 82 * mb, due: 10s)
  server.order("east", "coats", 82 * mb, due: 1h)
  expect server.close("east", "hats") fails :unordered
  expect server.ceiling() == 4 * mb
  server.close("east", "coats")
  expect server.ceiling() == 2 * mb
}

test "next month's raise is given back, whatever the options are now" {
  var server = Server(free: 0, at: "2027-03-31T23:59:58Z")
  server.order("east", "coats", 44 * mb, due: 10s)
  server.terms.ceiling = each(mb, 2 * mb, 3 * mb)
  server.close("east", "coats")
  expect (server.ceiling(), server.why()) == (2 * mb, [])
  expect server.why(later: 1) == [
    "from=2000000 to=5000000 added_cents=120000 cause=order site=east bundle=coats",
    "from=5000000 to=2000000 added_cents=-120000 cause=close site=east bundle=coats",
  ]
}

test "one CLOSE can lower both months' ceilings, but not a past month's" {
  var server = Server(free: 0, at: "2027-03-31T23:59:55Z")
  server.order("east", "coats", 150 * mb, due: 10s)
  server.order("west", "hats", 20 * mb, due: 10s)
  expect (server.ceiling(), server.ceiling(later: 1)) == (17 * mb, 17 * mb)

  server.close("west", "hats")
  expect (server.ceiling(), server.ceiling(later: 1)) == (13 * mb, 17 * mb)
  if each(true, false) {
    server.close("east", "coats")
    expect (server.ceiling(), server.why().size) == (2 * mb, 4)
  } else {
    server.now += 5s
    server.close("east", "coats")
    expect (server.ceiling(), server.why().size) == (13 * mb, 3)
  }

  expect server.ceiling(later: 1) == 2 * mb
}

test "a raise is kept once traffic has filled more intervals than are free, counting this one" {
  var server = Server()
  server.order("east", "coats", 170 * mb, due: 10s)
  server.order("west", "hats", 900 * mb, due: 1h)
  (until, ceiling, spent) = each((3s, 2 * mb, 3), (3400ms, 8 << 20, 3), (4s, 16_571_429, 0))
  expect not server.fetch("west", "hats", until)
  server.close("east", "coats")
  expect server.ceiling() == ceiling and server.bill().ends_with(" spent={spent}")
}

test "the orders that are left can't count on free intervals that the fall would spend" {
  var server = Server()
  server.order("east", "coats", 170 * mb, due: 10s)
  expect not server.fetch("east", "coats", until: 1s)
  server.order("west", "hats", 2 * 18 * mb + 28 * 3 * mb, due: 31s)
  server.close("east", "coats")
  expect server.ceiling() == 3 * mb
  expect server.fetch("west", "hats", until: 31s) and server.ceiling() == 3 * mb
}

test "a partial reservation keeps the ceiling up, and an order that has lost its own doesn't" {
  var server = Server(free: 0)
  server.terms.max_ceiling = 4 * mb
  server.order("east", "coats", 40 * mb, due: 10s)
  server.order("west", "socks", mb, due: 1h)
  server.now += 2s
  is_fetched = each(true, false)
  if is_fetched { expect not server.fetch("east", "coats", until: 2001ms) }
  server.close("west", "socks")
  expect server.ceiling() == if is_fetched { 4 * mb } else { 2 * mb }
}

// West needs all three free intervals, and takes its pieces more slowly than its plan.
test "a raise is given back while another site is behind" {
  var server = Server(seconds: 10)
  server.order("west", "hats", 530 * mb, due: 30s)
  server.get("west", "hats", speed: 12 * mb)
  server.order("east", "coats", 400 * mb, due: 60s)
  expect server.ceiling() == 130 * mb

  server.wait(until: each(6s, 3s, 8s, 16s))
  server.close("east", "coats")
  expect server.bill().contains(" ceiling=20000000 projected_cents=80000 ")
  expect server.why().last() is some(fall)
    and fall.contains(" to=20000000 ")
    and fall.contains(" cause=close site=east ")

  server.wait(until: 31s)
  server.order("north", "socks", 900 * mb, due: 1h)
  expect server.fetch("north", "socks", until: 1h)
  expect server.bill().contains(" cents=80000 ")
}

test "next month's raise is given back while another site is behind" {
  var server = Server(at: "2027-01-09T00:00:00Z", seconds: 10)
  server.order("west", "hats", 530 * mb, due: 30s)
  server.get("west", "hats", speed: 12 * mb)
  server.order("east", "coats", 15_000_000 * mb, due: 24h * 51)
  expect server.ceiling(later: 1) > 20 * mb

  server.wait(until: 8s)
  server.close("east", "coats")
  expect server.bill(later: 1).contains(" projected_cents=80000 ")
}

// West's intervals can all be free ones, so no ceiling brings it a byte more.
test "a site that needs no raise keeps none up, however far behind it is" (seed: u32) {
  var rng = random.new(seed), server = Server(at: "2027-03-31T23:59:55Z")
  intervals = 1 + rng.below(3)
  server.order("west", "hats", 18 * mb * intervals - rng.below(3 * mb), due: 1s * intervals)
  server.order("east", "coats", 30 * mb + rng.below(100 * mb), due: 1s * (12 + rng.below(3)))

  server.wait(until: 1ms * rng.below(200))
  server.get("west", "hats", speed: 5 * mb + rng.below(15 * mb))
  server.wait(until: 200ms + 1ms * rng.below(1000 * intervals - 200))
  server.close("east", "coats")
  expect (server.ceiling(), server.ceiling(later: 1)) == (2 * mb, 2 * mb)
}

// No interval is free, and January ends at 10 s.
fn at_end_of_january() -> Server { Server(free: 0, at: "2027-01-31T23:59:50Z") }

test "a mistyped order for next month leaves both bills as they were" {
  var server = at_end_of_january()
  server.order("east", "coats", 48 * mb, due: 12s)
  server.order("west", "hats", 150 * mb, due: 30s)
  server.close("west", "hats")
  expect server.why()
    == ["from=2000000 to=4400000 added_cents=96000 cause=order site=east bundle=coats"]
  expect server.why(later: 1) == [
    "from=2000000 to=7700000 added_cents=228000 cause=order site=west bundle=hats",
    "from=7700000 to=2000000 added_cents=-228000 cause=close site=west bundle=hats",
  ]
}

test "both ceilings fall to one level, if that's cheapest" {
  var server = at_end_of_january()
  server.order("east", "coats", 48 * mb, due: 12s)
  server.order("north", "socks", 72 * mb, due: 30s)
  expect server.ceiling(later: 1) == 3_800_000
  server.order("west", "hats", 150 * mb, due: 30s)
  server.close("west", "hats")
  expect server.why()[1..]
    == ["from=4400000 to=4000000 added_cents=-16000 cause=close site=west bundle=hats"]
  expect server.why(later: 1)[2..]
    == ["from=11300000 to=4000000 added_cents=-292000 cause=close site=west bundle=hats"]
}

test "after a change of price, a raise goes to the month where it adds fewer cents" {
  var server = at_end_of_january()
  server.order("east", "byte", 1, due: 1h)
  expect server.fetch("east", "byte", until: 1s)
  server.close("east", "byte")

  server.terms.price = 10_000
  server.wait(until: 1s)
  server.order("east", "coats", 48 * mb, due: 20s)
  expect server.why()
    == ["from=2000000 to=3111112 added_cents=44445 cause=order site=east bundle=coats"]
  expect server.ceiling(later: 1) == 2 * mb
}

// Whether the orders, each a size and a second, fit from January's last ten intervals on.
fn fit(orders: Map<Text, (Int, Int)>, ceilings: Pair) -> Bool {
  orders.all((_, (_, second)) => {
    due = orders.values().filter(order => order.1 <= second).sum(order => order.0)
    due <= min(second, 10) * ceilings.0 + max(second - 10, 0) * ceilings.1
  })
}

test "every ORDER and CLOSE leaves the cheapest of its three pairs of bills" (seed: u32) {
  var rng = random.new(seed), server = at_end_of_january()
  choices = [0, 1, 5_000, 5_000, 5_001, 10_000, rng.below(1_000_001)]
  prices: Pair = (choices[rng.below(choices.size)], choices[rng.below(choices.size)])
  server.terms.price = prices.0
  server.order("east", "nothing", 0, due: 1s)  // This saves January's price.
  server.terms.price = prices.1

  floors: Pair = (2 * mb, 2 * mb)
  var open = Map<Text, (Int, Int)>(), ceilings = floors
  for _ in 0..20 {
    site = "site-{rng.below(4)}"
    if open.swap_remove(site) is not none {
      server.close(site, "coats")
      ceilings = pairs.after_fall(ceilings, floors, prices, pair => fit(open, pair))
    } else {
      second = 1 + rng.below(30)
      size = 1 + rng.below(4 * mb * second)
      server.order(site, "coats", size, due: 1s * second)
      open[site] = (size, second)
      ceilings = pairs.after_raise(ceilings, 18 * mb, prices, pair => fit(open, pair))
        else panic("four such orders fit the link")
    }

    expect (server.ceiling(), server.ceiling(later: 1)) == ceilings
  }
}
