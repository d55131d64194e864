// Handles one connection: it reads each request, and sends the reply.
import net
import server/auth_throttle
import server/config
import server/listener
import ./calendar
import ./protocol
import ./reports
import ./state { database }
import ./terms { Terms }

const max_line_size = 1_024

pub const options: listener.Options = listener.Options {
  request_read_timeout: 30s,
  shutdown_timeout: 4s,
}

pub fn handle_connection(
  edit connection: listener.Connection,
  tokens: config.Tokens,
  terms: Terms,
) {
  site = sign_in(edit connection, tokens) else return connection.send("ERR denied\n")
  connection.send("OK site={site}\n")
  loop {
    connection.mark_idle()  // A shutdown doesn't wait for a connection that is between requests.
    line = connection.read_line(max_line_size)
    reply = respond(terms, protocol.parse(line)) catch reason {
      // The caller may be speaking another protocol, so its later lines mustn't run as commands.
      if reason is :unknown { return connection.send("ERR unknown\n") }
      "ERR {reason.name}"
    }

    connection.send("{reply}\n")
  }
}

// Reads the first line, and returns the name of the site whose token it has.
fn sign_in(edit connection: listener.Connection, tokens: config.Tokens) -> Text? {
  connection.mark_idle()
  line = connection.read_line(max_line_size)
  token = try (try line.utf8()).strip_prefix("HELLO ")
  match auth_throttle.verify_token_text(connection.socket, token, tokens) {
    :valid(site) => site
    :invalid | :try_later => none
  }
}

fn respond(terms: Terms, request: protocol.Request) -> Text {
  this_month = calendar.month_of(Clock.now())
  match request {
    :bill(month) => reports.bill(database.state(), terms, month else this_month)
  }
}

pub fn send_goodbye(socket: net.Conn, reason: listener.EndReason) {
  match reason {
    :full => _ = Net.write(socket, "ERR busy\n")
    :draining | :idle | :too_long | :stopped(_) | :closed | :aborted => {}
  }
}
