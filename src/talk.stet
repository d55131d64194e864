// Handles one connection: it reads each request, and sends the reply.
import error
import io
import net
import server/auth_throttle
import server/config
import server/listener
import server/rules
import ./bundles
import ./calendar
import ./delivery
import ./orders { Span }
import ./pace
import ./protocol
import ./refusal { Refusal }
import ./reports
import ./speeds
import ./state { database }
import ./terms { Terms }

const max_line_size = 1_024

pub const options: listener.Options = listener.Options {
  request_read_timeout: 30s,
  shutdown_timeout: 4s,
  memory_per_connection: 3 * pace.max_piece_size,
}

// What every connection needs.
pub data Origin { tokens: config.Tokens, folder: io.Folder, terms: Terms }

pub fn handle_connection(edit connection: listener.Connection, origin: Origin) {
  site = sign_in(edit connection, origin.tokens) else return connection.send("ERR denied\n")
  connection.send("OK site={site}\n")
  loop {
    connection.mark_idle()  // A shutdown doesn't wait for a connection that is between requests.
    line = connection.read_line(max_line_size)
    reply = respond(edit connection, origin, site, protocol.parse(line)) catch e {
      match e {
        listener.EndReason(reason) => fail reason
        // The caller may be speaking another protocol, so its later lines mustn't run as commands.
        Refusal(:unknown) => return connection.send("ERR unknown\n")
        Refusal(reason) => "ERR {reason.name}"
        io.Error(failure) => {
          Log.line("can't read a bundle: {failure}")
          "ERR down"
        }
        error.Error(failure) => {
          Log.line("can't save a change: {failure}")
          "ERR down"
        }
      }
    }

    connection.send("{reply}\n")
  }
}

// Reads the first line, and returns the name of the site whose token it has.
fn sign_in(edit connection: listener.Connection, tokens: config.Tokens) -> Text? {
  connection.mark_idle()
  line = connection.read_line(max_line_size)
  token = try (try line.utf8()).strip_prefix("HELLO ")
  match auth_throttle.verify_token_text(connection.socket, token, tokens) {
    :valid(site) => site
    :invalid | :try_later => none
  }
}

fn respond(
  edit connection: listener.Connection,
  origin: Origin,
  site: Str,
  request: protocol.Request,
) -> Text {
  terms = origin.terms
  this_month = calendar.month_of(Clock.now())
  match request {
    :order(bundle, deadline) => {
      version = bundles.open(origin.folder, bundle).version
      database.change(
        rules.no_caller(),
        (state, tx) => orders.place(edit state, terms, tx.now, (site, bundle), version, deadline),
      )
      "OK size={version.size}"
    }
    :get(name, offset, requested_end) => {
      bundle = bundles.open(origin.folder, name)
      end = requested_end else bundle.version.size
      _ = orders.to_fetch(database.state(), (site, name), bundle.version, offset, end)
      span = Span { start: offset, end }
      delivery.deliver(edit connection, terms, (site, name), bundle, span)
      "OK"
    }
    :close(bundle) => {
      database.change(
        rules.no_caller(),
        (state, tx) => orders.close(edit state, terms, tx.now, (site, bundle)),
      )
      "OK"
    }
    :orders => reports.orders(database.state(), site)
    :speed => reports.speed(database.state().speeds.get(site))
    :set_speed(speed) => {
      database.change(
        rules.no_caller(),
        (state, tx) => speeds.change(edit state, terms, tx.now, site, speed),
      )
      reports.speed(speed)
    }
    :bill(month) => reports.bill(database.state(), terms, month else this_month)
    :intervals(month, skip) => reports.intervals(database.state(), month else this_month, skip)
    :why(month, skip) => reports.explanations(database.state(), terms, month else this_month, skip)
  }
}

pub fn send_goodbye(socket: net.Conn, reason: listener.EndReason) {
  match reason {
    :full => _ = Net.write(socket, "ERR busy\n")
    :draining | :idle | :too_long | :stopped(_) | :closed | :aborted => {}
  }
}
