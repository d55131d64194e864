// These tests run the real main on a simulated network, disk and clock. The clock starts just
// after 09:00 on 2027-03-01.
import server/scenarios { write_bytes }

with scenarios

const tokens = "TOKENS=east:token-of-the-east-site,west:token-of-the-west-site"

// Starts the server, and signs in each site on a connection that has its name.
fn with_server(scenario: fn()) {
  scenarios.run(main, settings: [tokens, "--listen", "127.0.0.1:8090", "--data", "data"], () => {
    for site in ["east", "west"] { sign_in(site) }
    scenario()
  })
}

fn sign_in(site: Str) {
  expect send(site, "HELLO token-of-the-{site}-site") == "OK site={site}"
}

// Sends a request on the named connection, which stays open. Returns the reply, which is empty if
// there wasn't one.
fn send(connection: Str, request: Str) -> Text {
  write_bytes(connection, "{request}\n", 10s).bytes().utf8_lossy().trim_end()
}

test "a month with no traffic has a level of 0, and 5% of its intervals are free" {
  with_server(() => {
    expect send("east", "BILL") == "OK month=2027-03 level=0 free=446"
    expect send("east", "BILL 2027-04") == "OK month=2027-04 level=0 free=432"
    expect send("east", "BILL April") == "ERR bad"
  })
}

test "a line that isn't a command closes the connection, and the lines after it aren't run" {
  with_server(() => {
    reply = write_bytes("east", "HOWDY\nBILL\n", 1s)
    expect reply.bytes() == "ERR unknown\n"
    expect reply.is_closed()
  })
}

test "a caller without a site's token is told nothing" {
  with_server(() => {
    reply = write_bytes("stranger", "{each("HELLO guess", "HELLO ", "BILL")}\nBILL\n", 1s)
    expect reply.bytes() == "ERR denied\n"
    expect reply.is_closed()
  })
}
