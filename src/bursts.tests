// The owner's cases of bursts at the end of a month.
import ./cases { Server, mb }
import ./speeds

// With a speed as high as the link's, east is planned for as a site with a speed is.
fn before_february(left: Duration, has_speed: Bool) -> Server {
  var server = Server(at: "2027-02-01T00:00:00Z")
  server.start -= left
  server.now = server.start
  if has_speed {
    speeds.change(edit server.state, server.terms, server.now, "east", 20 * mb)
  }

  server
}

test "January's free intervals go first, and February's are left for a later order" {
  var server = before_february(8s, has_speed: each(false, true))
  server.order("east", "coats", 80 * mb, due: 16s)
  expect server.fetch("east", "coats", until: 16s)
  server.close("east", "coats")
  expect server.bill().contains(" cents=80000 ") and server.bill().ends_with(" spent=3")
  expect server.bill(later: 1).ends_with(" spent=0")

  server.wait(until: 17s)
  server.order("west", "hats", 60 * mb, due: 27s)
  expect server.fetch("west", "hats", until: 27s)
  expect server.why(later: 1).is_empty() and server.bill(later: 1).contains(" cents=80000 ")
}

test "January's free intervals are still put off, until half of what's left of it is needed" {
  var server = before_february(40s, has_speed: each(false, true))
  server.order("east", "coats", 144 * mb, due: 48s)
  expect not server.fetch("east", "coats", until: 34s)
  expect server.bill().ends_with(" spent=0")
  expect not server.fetch("east", "coats", until: 35s)
  expect server.bill().ends_with(" spent=1")
  expect server.fetch("east", "coats", until: 48s)
  expect server.bill().ends_with(" spent=3") and server.bill(later: 1).ends_with(" spent=0")
}
