// Ordering beside a site that's behind, at full size.
import ./speeds
import ./stand_in { Server, mb }

// West needs all three free intervals, and takes its pieces more slowly than its plan.
fn beside_slow_west() -> Server {
  var server = Server(seconds: 10)
  server.order("west", "hats", 530 * mb, due: 30s)
  server.get("west", "hats", speed: 12 * mb)
  server
}

test "an order that fits beside a slow site is accepted, with a raise only if it needs one" {
  var server = beside_slow_west()
  server.wait(until: each(6s, 7s, 8s, 14s, 16s, 25s))
  (size, ceiling) = each((30 * mb, 20 * mb), (400 * mb, 133_333_334))
  server.order("east", "coats", size, due: 60s)
  expect server.ceiling() <= ceiling and server.why().size == Int(ceiling > 20 * mb)
  expect server.fetch("east", "coats", until: 60s)
}

test "an order that fits is accepted beside a tight one that isn't being fetched, which is kept" {
  var server = Server(seconds: 10)
  (size, due) = each((539 * mb, 30s), (559 * mb, 40s))
  server.order("west", "hats", size, due)
  server.wait(until: 600ms)
  server.order("east", "coats", 30 * mb, due: due + 30s)
  expect server.why().is_empty()
  expect server.fetch("west", "hats", until: due) and server.why().is_empty()
}

test "an order that fits is accepted again and again, beside a slow site that started late" {
  var server = Server(seconds: 10)
  speeds.change(edit server.state, server.terms, server.now, "west", 3 * mb)
  server.order("west", "hats", 80 * mb, due: 30s)
  server.wait(until: 2s)
  server.get("west", "hats", speed: 3 * mb)
  for at in [4600ms, 9s, 14600ms] {
    server.wait(until: at)
    server.order("east", "coats", 500 * mb, due: 60s)
    server.close("east", "coats")
  }
}

test "a site that has left an order unfetched isn't refused for the time that another has lost" {
  var server = beside_slow_west()
  server.terms.max_ceiling = 2 * mb
  server.wait(until: 6s)
  server.order("east", "coats", 30 * mb, due: 60s)
  server.wait(until: 7s)
  server.order("east", "socks", 30 * mb, due: 60s)
  server.get("east", "coats")
  expect server.fetch("east", "socks", until: 60s)
}

test "a first speed that a raise makes room for is accepted beside an order that's behind" {
  var server = Server(free: 4, seconds: 10)
  server.order("west", "hats", 540 * mb, due: 30s)
  server.order("east", "coats", 77 * mb, due: 60s)
  server.wait(until: 600ms)
  speeds.change(edit server.state, server.terms, server.now, "east", 3 * mb)
  expect server.fetch("east", "coats", until: 60s) and server.ceiling() == 25 * mb
}
