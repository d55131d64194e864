// The steps of the scenes in main.tests, as the sites and the operator would take them. Sizes are
// in bytes, and times count from 09:00 on 2027-03-01, which is when a scene's clock starts.
import codec
import sha256
import time
import server/scenarios {
  checkpoint, close, kill, power_loss, send_sigterm, start, wait, write_bytes, write_bytes_until,
  write_file,
}

pub const tokens = "TOKENS=east:token-of-the-east-site,west:token-of-the-west-site"
  + ",north:token-of-the-north-site,south:token-of-the-south-site"

pub const flags = "--listen 127.0.0.1:8090 --bundles bundles --data data --link 1000 --ceiling 100"
  + " --price 1000000"

// A flag that's given again takes its later value.
pub fn arguments(more_flags: Str) -> List<Text> {
  "{flags} {more_flags}".words().map(word => copy word)
}

pub fn at(offset: Duration) -> Moment {
  (time.parse("2027-03-01T09:00:00Z") else panic("that's a time")) + offset
}

pub fn until(offset: Duration) -> Duration { at(offset) - Moment.from_ms(checkpoint().at) }

// Returns a bundle's contents, which don't repeat at any small distance.
pub fn pictures(size: Size) -> List<u8> { List.filled_by(size, i => u8((i * i + i / 251) % 251)) }

// Makes a bundle that's too large to fill with pictures quickly.
pub fn write_zeros(bundle: Str, size: Size) {
  write_file("bundles/{bundle}", List.filled(size, u8(0)))
}

// A connection is named for its site, with a number if the site has several, as in "east 2".
pub fn sign_in(connection: Str) {
  (site, _) = connection.cut(' ')
  expect send(connection, "HELLO token-of-the-{site}-site") == "OK site={site}"
}

// Sends a request on the named connection, which stays open. Returns the reply, which is empty if
// there wasn't one.
pub fn send(connection: Str, request: Str) -> Text {
  write_bytes(connection, "{request}\n", 10s).bytes().utf8_lossy().trim_end()
}

// What has arrived in answer to a GET. `last_line` is empty until the answer ends.
pub data Download { bytes: List<u8> = [], last_line: Text = "" }

// Reads whole frames as a site would, and checks each piece's place and hash.
fn read_frames(received: [u8], offset: Size) -> Download {
  var download = Download {}, at = 0
  while received[at..].find('\n') is some(line_size) {
    line = received[at..at + line_size].utf8_lossy()
    at += line_size + 1
    if line == "WAIT" { continue }
    if not line.starts_with("PIECE ") { return Download { ..download, last_line: line } }

    piece = received.slice(at, at + number(line, "size")) else break
    expect number(line, "offset") == offset + download.bytes.size
    expect line.ends_with(" sha256={codec.hex(sha256.sha256(piece))}")
    download.bytes.extend(piece)
    at += piece.size
  }

  download
}

// Returns the number that follows `name=` in a reply.
pub fn number(reply: Str, name: Str) -> Int {
  value = reply.words().filter_map(word => word.strip_prefix("{name}=")).first()
  value?.to_int() else panic("the reply has no such number")
}

// Sends a GET, and reads until it ends or the time is up.
pub fn get(
  site: Str,
  bundle: Str,
  offset: Size,
  end: Size? = none,
  patience: Duration = 1h,
) -> Download {
  request = if end is some(last) {
    "GET {bundle} {offset} {last}\n"
  } else {
    "GET {bundle} {offset}\n"
  }

  // Hashing every piece again as each one arrives would be slow, so it waits for a line's end.
  reply = write_bytes_until(site, request, patience, so_far => {
    so_far.bytes().ends_with("\n") and read_frames(so_far.bytes(), offset).last_line != ""
  })

  read_frames(reply.bytes(), offset)
}

// Makes a bundle, orders it and returns the reply.
pub fn send_order(site: Str, bundle: Str, size: Size, due: Duration) -> Text {
  write_file("bundles/{bundle}", pictures(size))
  send(site, "ORDER {bundle} {at(due)}")
}

// The same, for an order that has to be accepted.
pub fn order(site: Str, bundle: Str, size: Size, due: Duration) {
  expect send_order(site, bundle, size, due) == "OK size={size}"
}

// The bytes in each of this month's recorded intervals.
pub fn recorded(site: Str) -> List<Int> {
  send(site, "INTERVALS").lines()[1..].map(line => number(line, "bytes"))
}

// The lines of a WHY, without their times.
pub fn reasons(site: Str, request: Str = "WHY") -> List<Text> {
  send(site, request).lines()[1..].map(line => line.words().list()[1..].join(" "))
}

pub fn whole(size: Size) -> Download { Download { bytes: pictures(size), last_line: "OK" } }

pub fn set_speed(connection: Str, speed: Int) {
  expect send(connection, "SPEED {speed}") == "OK speed={speed}"
}

// It asks on a new connection, since the others may have been idle for too long.
pub fn check_nothing_was_raised(ceiling: Int, spent: Int) {
  sign_in("east 9")
  bill = send("east 9", "BILL")
  expect (number(bill, "ceiling"), number(bill, "spent")) == (ceiling, spent)
  expect reasons("east 9").is_empty()
}

// What the month's projected bill would be without the changes that WHY lists.
pub fn unexplained_cents(connection: Str) -> Int {
  number(send(connection, "BILL"), "projected_cents")
    - reasons(connection).sum(line => number(line, "added_cents"))
}

// Signs in again on a connection that was open, which the server may have closed since.
pub fn reconnect(connection: Str) {
  close(connection)
  sign_in(connection)
}

pub type Restart = kill | power_loss | deploy

// Stops the server, starts it after the `outage`, and reconnects those connections. Any
// `more_flags` replace the ones that it was started with.
pub fn restart(
  how: Restart,
  connections: [Str] = ["east"],
  outage: Duration = 0s,
  more_flags: Str? = none,
) {
  match how {
    :kill => kill()
    :power_loss => power_loss()
    :deploy => send_sigterm()
  }

  if outage > 0s { wait(outage) }
  start(if more_flags is some(more) { arguments(more) } else { [] })
  for connection in connections { reconnect(connection) }
}

pub fn sign_in_once_up(connection: Str) {
  (site, _) = connection.cut(' ')
  while send(connection, "HELLO token-of-the-{site}-site") != "OK site={site}" {
    close(connection)
    wait(100ms)
  }
}

// Fetches a bundle, and connects again whenever the server goes away.
pub fn fetch_through_restarts(connection: Str, bundle: Str) -> List<u8> {
  var held = List<u8>()
  loop {
    sign_in_once_up(connection)
    download = get(connection, bundle, held.size)
    held.extend(download.bytes)
    if download.last_line == "OK" { return held }
    expect download.last_line == ""

    close(connection)
    wait(100ms)
  }
}
