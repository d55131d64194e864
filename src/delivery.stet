// Sends part of a bundle to a site, a piece at a time.
import codec
import sha256
import server/listener
import server/rules
import ./bundles { Bundle }
import ./orders { Span }
import ./state { database, OrderKey }
import ./terms { Terms }

pub fn deliver(
  edit connection: listener.Connection,
  terms: Terms,
  key: OrderKey,
  bundle: Bundle,
  wanted: Span,
) {
  version = bundle.version
  var rest = wanted
  while rest.size() > 0 {
    // The piece is on disk before it's on the wire, so a crash can't leave it out of the bill.
    size = database.change(
      rules.no_caller(),
      (state, tx) => orders.release_piece(edit state, terms, tx.now, key, version, rest),
    )
    send_piece(edit connection, rest.start, bundle.read(rest.start, size))
    rest = Span { start: rest.start + size, end: rest.end }
    connection.mark_idle()  // A shutdown may come between two pieces, since the site can resume.
  }
}

fn send_piece(edit connection: listener.Connection, offset: Size, piece: [u8]) {
  digest = codec.hex(sha256.sha256(piece))
  connection.send(concat(["PIECE offset={offset} size={piece.size} sha256={digest}\n", piece]))
  connection.flush()
}
