// These tests run the real main on a simulated network, disk and clock. The clock starts just
// after 09:00 on 2027-03-01.
import server/scenarios { write_bytes, write_file }

with scenarios

const tokens = "TOKENS=east:token-of-the-east-site,west:token-of-the-west-site"

const flags = "--listen 127.0.0.1:8090 --bundles bundles --data data"

// Returns a bundle's contents, which don't repeat at any small distance.
fn pictures(size: Size) -> List<u8> { List.filled_by(size, i => u8((i * i + i / 251) % 251)) }

// Starts the server, and signs in each site on a connection that has its name.
fn with_server(scenario: fn()) {
  settings = [tokens] + flags.words().list()
  scenarios.run(main, settings: settings, files: [("bundles/shoes", pictures(2_500))], () => {
    for site in ["east", "west"] { sign_in(site) }
    scenario()
  })
}

fn sign_in(site: Str) {
  expect send(site, "HELLO token-of-the-{site}-site") == "OK site={site}"
}

// Sends a request on the named connection, which stays open. Returns the reply, which is empty if
// there wasn't one.
fn send(connection: Str, request: Str) -> Text {
  write_bytes(connection, "{request}\n", 10s).bytes().utf8_lossy().trim_end()
}

test "a month with no traffic has a level of 0, and 5% of its intervals are free" {
  with_server(() => {
    expect send("east", "BILL") == "OK month=2027-03 level=0 free=446"
    expect send("east", "BILL 2027-04") == "OK month=2027-04 level=0 free=432"
    expect send("east", "BILL April") == "ERR bad"
  })
}

test "a line that isn't a command closes the connection, and the lines after it aren't run" {
  with_server(() => {
    reply = write_bytes("east", "HOWDY\nBILL\n", 1s)
    expect reply.bytes() == "ERR unknown\n"
    expect reply.is_closed()
  })
}

test "a caller without a site's token is told nothing" {
  with_server(() => {
    reply = write_bytes("stranger", "{each("HELLO guess", "HELLO ", "BILL")}\nBILL\n", 1s)
    expect reply.bytes() == "ERR denied\n"
    expect reply.is_closed()
  })
}

test "an order is its site's own, is safe to repeat, and lasts until it's closed" {
  with_server(() => {
    for _ in 0..2 {
      expect send("east", "ORDER shoes 2027-03-02T00:00:00Z") == "OK size=2500"
    }

    expect send("west", "ORDERS") == "OK lines=0"
    expect send("west", "CLOSE shoes") == "ERR unordered"

    expect send("east", "ORDER shoes 2027-03-03T08:00:00+08:00") == "OK size=2500"
    expect send("east", "ORDERS")
      == "OK lines=1\nbundle=shoes size=2500 deadline=2027-03-03T00:00:00.000Z"
    expect send("east", "CLOSE shoes") == "OK"
    expect send("east", "ORDERS") == "OK lines=0"
  })
}

test "an order needs a bundle, a deadline that's still to come, and room in the site's quota" {
  with_server(() => {
    expect send("east", "ORDER socks 2027-03-02T00:00:00Z") == "ERR missing"
    expect send("east", "ORDER shoes 2027-03-01T08:00:00Z") == "ERR late"

    for n in 0..100 {
      write_file("bundles/{n}", "x")
      expect send("east", "ORDER {n} 2027-03-02T00:00:00Z") == "OK size=1"
    }

    expect send("east", "ORDER shoes 2027-03-02T00:00:00Z") == "ERR many"
    expect send("west", "ORDER shoes 2027-03-02T00:00:00Z") == "OK size=2500"
  })
}
