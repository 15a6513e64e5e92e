// The feed's side of the protocol. Each datagram is a signed snapshot, and gets a receipt.
import codec
import json { Json }
import settings { Secret }
import sha256
import shared_state
import time { Timestamp }
import ./board { Board, Outcome, SharedBoard }
import ./market { Name, Snapshot }

data Receipt is Json { status: Outcome, market: Name, symbol: Name, as_of: Timestamp }
data Rejection is Json { status: Text = "invalid", message: Text }

// A datagram is its body's HMAC-SHA-256 in hex, a space, and the body.
spec fn is_signed(datagram: [u8], key: Secret) -> Bool {
  datagram.get(64) == ' '
    and codec.from_hex(datagram[..64]) == sha256.hmac_of(key.expose(), datagram[65..])
}

// A sender's address can be forged, so only the signature says that a datagram came from the feed.
fn signed_body(datagram: [u8], key: Secret) -> [u8]? {
  claim result == if is_signed(datagram, key) { some(datagram[65..]) } else { none }

  (signature, rest) = datagram.cut(' ')
  body = try rest
  if sha256.hmac(key.expose(), body).matches(try codec.from_hex(signature)) { body } else { none }
}

// Returns none, for no reply, unless the datagram is the feed's.
pub fn answer(datagram: [u8], key: Secret) -> Text? {
  claim (result is not none) == is_signed(datagram, key)

  // The board is only given a snapshot that the feed signed, just as it was sent.
  claim before Board.store(_, snapshot, now) {
    is_signed(datagram, key)
      and Clock.now returned now
      and json.decode_strict<Snapshot>(datagram[65..]) returns sent
      and snapshot == sent
  }

  // Each valid one is given to it. The reply is made from the body and the outcome, and not the
  // key.
  claim if result is some(reply) {
    if json.decode_strict<Snapshot>(datagram[65..]) returns sent {
      any Board.store(_, _, _) returned status {
        reply == json.encode(Receipt {
          status,
          market: sent.market,
          symbol: sent.symbol,
          as_of: sent.as_of,
        })
      }
    } else {
      json.decode_strict<Snapshot>(datagram[65..]) fails e
        and reply == json.encode(Rejection { message: e.public_message() })
    }
  }

  body = try signed_body(datagram, key)

  // Strict, since a misspelled "whole" would otherwise let an offer be split.
  snapshot = json.decode_strict<Snapshot>(body) catch e {
    return json.encode(Rejection { message: e.public_message() })
  }

  Snapshot { market, symbol, as_of, .. } = snapshot
  status = shared_state.change(SharedBoard, (board, _) => board.store(snapshot, Clock.now()))
  json.encode(Receipt { status, market, symbol, as_of })
}
