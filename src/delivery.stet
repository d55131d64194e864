// Sends part of a bundle to a site, a piece at a time.
import codec
import sha256
import server/listener
import server/rules
import server/saved_state
import ./bundles { Bundle }
import ./orders { Release, Span }
import ./state { database, OrderKey, State }
import ./terms { Terms }

const heartbeat = 15s         // A site that's kept waiting hears from the server this often.
const shutdown_check = 500ms  // SIGTERM doesn't end a wait, so a long one is made in parts.

pub fn deliver(
  edit connection: listener.Connection,
  terms: Terms,
  key: OrderKey,
  bundle: Bundle,
  wanted: Span,
) {
  // **Restarts.** A piece is only sent once the store has confirmed that it's recorded.
  claim before send_piece(_, _, piece) {
    last saved_state.Database<State>.change<Release>(_, _) returned :send(size)
      and piece.size == size
  }

  // Each piece has a change of its own.
  claim before send_piece(_, _, _) {
    send_piece never failed and after send_piece(_, _, _) returned _ {
      saved_state.Database<State>.change<Release>(_, _) returned :send(_)
    }
  }

  // **Pieces.** Each is what was just read from the bundle, at the offset that it names.
  claim before send_piece(_, offset, piece) {
    last Bundle.read(_, at, _) returned bytes and at == offset and bytes == piece
  }

  // They cover what was asked for, in order, with no gap or overlap.
  claim before send_piece(_, offset, _) { has_sent_up_to(wanted, offset) }
  claim if succeeds { has_sent_up_to(wanted, wanted.end) }

  version = bundle.version
  var rest = wanted, heartbeat_due = Clock.monotonic() + heartbeat
  while rest.size() > 0 {
    invariant rest.end == wanted.end and has_sent_up_to(wanted, rest.start)

    if listener.is_draining() { fail listener.EndReason.draining }

    release = database.change(rules.no_caller(), (state, tx) => {
      // The change that's confirmed is the one that records the piece.
      claim if succeeds and result is :send(size) {
        bytes_at(state, terms, old tx.now) == bytes_at(old state, terms, old tx.now) + size
      }

      orders.release_piece(edit state, terms, tx.now, key, version, rest)
    })

    match release {
      :send(size) => {
        send_piece(edit connection, rest.start, bundle.read(rest.start, size))
        rest = Span { start: rest.start + size, end: rest.end }
        heartbeat_due = Clock.monotonic() + heartbeat
      }
      :wait(time, ahead) => {
        if Clock.monotonic() >= heartbeat_due {
          send_frame(edit connection, "WAIT\n")
          heartbeat_due = Clock.monotonic() + heartbeat
        }

        pause(edit connection, min(time, heartbeat_due - Clock.monotonic()), ahead)
      }
    }
  }
}

spec fn bytes_at(state: State, terms: Terms, now: Moment) -> Int {
  state.intervals.row(terms.calendar.interval_at(now))?.bytes else 0
}

spec fn has_sent_up_to(wanted: Span, end: Int) -> Bool {
  (send_piece never called and end == wanted.start)
    or (last send_piece(_, offset, piece) returned _ and offset + piece.size == end)
}

// Waits until the time is up or the order `ahead` changes. It ends the connection if the site
// leaves, so that no piece is recorded for nobody.
fn pause(edit connection: listener.Connection, time: Duration, ahead: OrderKey?) {
  connection.flush()
  news = database.watch(state => ahead is some(key) and not state.is_in_line(key))
  end = Clock.monotonic() + time
  while Clock.monotonic() < end and not listener.is_draining() {
    part = min(end - Clock.monotonic(), shutdown_check)
    match connection.wait_for(news.key, part, () => news.is_due()) {
      :peer_closed => fail listener.EndReason.closed
      :condition_met => return
      :timed_out => {}
    }
  }
}

fn send_piece(edit connection: listener.Connection, offset: Size, piece: [u8]) {
  digest = codec.hex(sha256.sha256(piece))
  header = "PIECE offset={offset} size={piece.size} sha256={digest}\n"
  send_frame(edit connection, concat([header, piece]))
}

fn send_frame(edit connection: listener.Connection, frame: [u8]) {
  connection.send(frame)
  connection.flush()
  connection.mark_idle()  // A shutdown may come between two frames, since the site can resume.
}
