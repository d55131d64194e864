// Which month's free intervals are spent, at the end of a month.
import random
import ./speeds
import ./stand_in { Server, mb }
import ./terms { Terms }

// With a speed as high as the link's, east is planned for as a site with a speed is.
fn before_february(left: Duration, has_speed: Bool) -> Server {
  var server = Server(at: "2027-02-01T00:00:00Z")
  server.start -= left
  server.now = server.start
  if has_speed {
    speeds.change(edit server.state, server.terms, server.now, "east", 20 * mb)
  }

  server
}

test "January's free intervals go first, and February's are left for a later order" {
  var server = before_february(8s, has_speed: each(false, true))
  server.order("east", "coats", 80 * mb, due: 16s)
  expect server.fetch("east", "coats", until: 16s)
  server.close("east", "coats")
  expect server.bill().contains(" cents=80000 ") and server.bill().ends_with(" spent=3")
  expect server.bill(later: 1).ends_with(" spent=0")

  server.wait(until: 17s)
  server.order("west", "hats", 60 * mb, due: 27s)
  expect server.fetch("west", "hats", until: 27s)
  expect server.why(later: 1).is_empty() and server.bill(later: 1).contains(" cents=80000 ")
}

test "January's free intervals are still put off, until half of what's left of it is needed" {
  var server = before_february(40s, has_speed: each(false, true))
  server.order("east", "coats", 144 * mb, due: 48s)
  expect not server.fetch("east", "coats", until: 34s)
  expect server.bill().ends_with(" spent=0")
  expect not server.fetch("east", "coats", until: 35s)
  expect server.bill().ends_with(" spent=1")
  expect server.fetch("east", "coats", until: 48s)
  expect server.bill().ends_with(" spent=3") and server.bill(later: 1).ends_with(" spent=0")
}

fn Server.spent(self, later: Int) -> Int {
  @bill(later).cut_last('=').1?.to_int() else panic("a bill ends with that number")
}

// Any ceiling here is under every site's speed, so each burst helps.
test "no free interval of next month's is spent if one of this month's could have been" (
  seed: u32,
) {
  var rng = random.new(seed)
  (left, free) = (1 + rng.below(12), rng.below(5))
  var server = before_february(1s * left, has_speed: false)
  server.terms = Terms { ..server.terms, free, max_ceiling: 2 * mb + rng.below(2 * mb) }

  // The first interval may be partly lost, and is still worth spending.
  server.wait(until: 1ms * (rng.below(400) >> rng.below(4)))
  has_speeds = rng.below(2) == 0
  for site in ["east", "west", "north"][..1 + rng.below(3)] {
    speed: Int? = if has_speeds { 10 * mb + rng.below(20 * mb) } else { none }
    speeds.change(edit server.state, server.terms, server.now, site, speed)
    server.order(
      site,
      "coats",
      1 + rng.below(100 * mb),
      1s * (left + 1 + rng.below(12)),
    ) catch :late {
      continue
    }

    server.get(site, "coats")
  }

  server.wait(until: 1s * (left + 12))
  expect server.downloads.is_empty()
  expect server.spent(1) == 0 or server.spent(0) == min(free, left)
}
