// The feed's side of the protocol. Each datagram is a snapshot, and is answered with a receipt.
import json { Json }
import shared_state
import ./board { Outcome, SharedBoard }
import ./market { Name, Snapshot }

data Receipt is Json { status: Outcome, market: Name, symbol: Name, as_of: Moment }
data Rejection is Json { status: Text = "invalid", message: Text }

pub fn answer(datagram: [u8]) -> Text? {
  // Strict, since a misspelled "whole" would otherwise let an offer be split.
  snapshot = json.decode_strict<Snapshot>(datagram) catch e {
    return json.encode(Rejection { message: e.public_message() })
  }

  Snapshot { market, symbol, as_of, .. } = snapshot
  status = shared_state.change(SharedBoard, (board, _) => board.store(snapshot, Clock.now()))
  json.encode(Receipt { status, market, symbol, as_of })
}
