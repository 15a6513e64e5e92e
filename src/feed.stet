// The feed's side of the protocol. Each datagram is a signed snapshot, and gets a receipt.
import codec
import json { Json }
import settings { Secret }
import sha256
import shared_state
import ./board { Outcome, SharedBoard }
import ./market { Name, Snapshot }

data Receipt is Json { status: Outcome, market: Name, symbol: Name, as_of: Moment }
data Rejection is Json { status: Text = "invalid", message: Text }

// A datagram is its body's HMAC-SHA-256 in hex, a space, and the body. A sender's address can be
// forged, so only the signature says that it came from the feed.
fn signed_body(datagram: [u8], key: Secret) -> [u8]? {
  (signature, rest) = datagram.cut(' ')
  body = try rest
  if sha256.hmac(key.expose(), body).matches(try codec.from_hex(signature)) { body } else { none }
}

// Returns none, for no reply, unless the datagram is the feed's.
pub fn answer(datagram: [u8], key: Secret) -> Text? {
  body = try signed_body(datagram, key)

  // Strict, since a misspelled "whole" would otherwise let an offer be split.
  snapshot = json.decode_strict<Snapshot>(body) catch e {
    return json.encode(Rejection { message: e.public_message() })
  }

  Snapshot { market, symbol, as_of, .. } = snapshot
  status = shared_state.change(SharedBoard, (board, _) => board.store(snapshot, Clock.now()))
  json.encode(Receipt { status, market, symbol, as_of })
}
