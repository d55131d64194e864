// A stand-in for the server, which has its rules and a clock but no network or disk. So a test can
// order hundreds of megabytes.
import time
import server/saved_state
import ./calendar { Calendar, Month }
import ./orders { Span }
import ./plays { version_of }
import ./reports
import ./state { OrderKey, State }
import ./terms { Terms }

pub const mb = 1_000_000

// A GET that's under way, and when it next asks. With no `speed`, it takes a piece in no time.
pub data Download { key: OrderKey, speed: Size?, next: Moment }

pub data Server {
  terms: Terms,
  state: State,
  start: Moment,
  now: Moment,
  downloads: List<Download> = [],
}

pub fn Server.new(free: Size = 3, at: Str = "2027-03-01T09:00:00Z", seconds: Size = 1) -> Server {
  terms = Terms {
    calendar: Calendar { seconds },
    free,
    price: 5_000,
    link: 20 * mb,
    ceiling: 2 * mb,
    max_ceiling: none,
  }

  start = time.parse(at) else panic("that's a time")
  Server { terms, state: State.new(), start, now: start }
}

pub fn Server.order(edit self, site: Str, bundle: Str, size: Size, due: Duration) {
  var draft = copy @state
  orders.place(edit draft, @terms, @now, (site, bundle), version_of(size), @start + due)
  @state = draft
}

pub fn Server.close(edit self, site: Str, bundle: Str) {
  before = copy @state
  orders.close(edit @state, @terms, @now, (site, bundle))
  var tx = saved_state.fake_tx("", @now)
  saved_state.run_rules(before, @state, edit tx)
  expect tx.broken_rule is none
}

// Starts a GET, which goes on whenever the clock runs.
pub fn Server.get(edit self, site: Str, bundle: Str, speed: Size? = none) {
  @downloads.push(Download { key: (site, bundle), speed, next: @now })
}

pub fn Server.wait(edit self, until: Duration) {
  while @serve_next(until) {}
}

// Takes pieces as they come, and returns whether the last one came before the time was up.
pub fn Server.fetch(edit self, site: Str, bundle: Str, until: Duration) -> Bool {
  key: OrderKey = (site, bundle)
  @get(site, bundle)
  while @downloads.find_where(download => download.key == key) is some(own) {
    if @serve_next(until) { continue }
    _ = @downloads.remove(own)
    return false
  }

  true
}

// Runs the clock to the next request for a piece, or returns false if the time is up first.
fn Server.serve_next(edit self, until: Duration) -> Bool {
  @now = @start + until
  first = @downloads.find_min_by(download => download.next) else return false
  if @downloads[first].next >= @now { return false }

  Download { key, speed, next } = @downloads.remove(first)
  @now = next
  order = @state.orders.get(key) else panic("it's open")
  span = Span { start: order.sent, end: order.version.size }
  release = plays.ask(edit @state, @terms, @now, key, span)
  if release == :send(span.size()) { return true }
  pause = match release {
    :wait(time, _) => time
    :send(size) => speed.map(rate => (1s * size / rate).round_up(1ms)) else 0s
  }

  @downloads.push(Download { key, speed, next: @now + pause })
  true
}

fn Server.month(self, later: Int) -> Month {
  calendar.month_of(@start).plus_months(later) else panic("it's 2027")
}

pub fn Server.ceiling(self, later: Int = 0) -> Size { @state.tariff(@terms, @month(later)).ceiling }

pub fn Server.bill(self, later: Int = 0) -> Text { reports.bill(@state, @terms, @month(later)) }

// The lines of WHY, without their times or a raise's reasons.
pub fn Server.why(self, later: Int = 0) -> List<Text> {
  lines = reports.explanations(@state, @terms, @month(later), 0).lines().map(line => copy line)
  lines[1..].map(line => line.words().list()[1..7].join(" "))
}
