// A link that's faster than one download can go, at full size.
import ./stand_in { Server, mb }

fn ten_gigabits() -> Server {
  var server = Server(seconds: 10)
  server.terms = Terms { ..server.terms, link: 1_250 * mb, ceiling: 125 * mb, price: 50 }
  server
}

test "on a fast link, a deadline that one download can't meet is refused" {
  var server = ten_gigabits()
  change(edit server.state, server.terms, server.now, "east", each(none, 1_250 * mb))
  expect server.order("east", "coats", 40_000 * mb, due: 100s) fails :late
  expect server.why().is_empty()
}

test "on a fast link, a download keeps to a speed that the machine can send" {
  var server = ten_gigabits()
  server.order("east", "coats", 19_000 * mb, due: 100s)
  expect server.fetch("east", "coats", until: 100s)
  expect server.state.intervals.all().values().all(meter => meter.bytes <= 4_000 * mb)
  expect server.why().is_empty() and server.bill().contains(" projected_cents=50000 ")
}

test "on a link that's no faster than the most for one site, only a site's own speed limits it" {
  var server = ten_gigabits()
  server.terms.max_speed = each(1_250 * mb, 100_000 * mb)
  server.order("east", "coats", 40_000 * mb, due: 100s)
  expect server.why().is_empty() and not server.state.has_speeds(server.terms)
}
