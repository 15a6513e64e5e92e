// A UDP server that previews a stock purchase or sale. README.md describes its protocol.
import cli
import io
import net
import semaphore
import serving
import settings
import shared_state
import tasks
import ./app
import ./board { Markets, MaxAge, SharedBoard }
import ./datagrams
import ./feed
import ./preview { Turns }

// Anyone who sees one signed snapshot can guess at the key for as long as they like.
const min_key_size = 16

// Previews what a stock order would cost or raise across several markets. FEED_KEY is the feed's
// key.
data Options is cli.Cli {
  listen: net.Address,   // where apps ask for previews
  feed: net.Address,     // where the feed sends snapshots
  market: Markets,       // a market to trade on; give it once for each
  max_age: MaxAge = 5s,  // the age after which a snapshot is stale
}

// Only the feed can change the board, and it's held to the key in FEED_KEY.
claim never uses shared_state.change except [feed.answer]

claim before feed.answer(_, key) {
  any settings.secret(name) returned some(secret) { name == "FEED_KEY" and identical(key, secret) }
}

// The board has the markets and the maximum age that the operator gave.
claim before board.new(markets, max_age) {
  any cli.read<Options>(_, _, _, _, _) returned options {
    markets == options.market and max_age == options.max_age
  }
}

// A large order reads the clock and the board once its wait is over.
claim before preview.large_preview(_, _) inside semaphore.with_permit { true }

// Nothing is sent but the answer to a datagram.
claim before Udp.reply(_, _, bytes) {
  (any app.answer(_) returned some(reply) { bytes == reply.bytes })
    or any feed.answer(_, _) returned some(receipt) { bytes == receipt.bytes }
}

// The exit code is 2 for a bad option, and 1 for any other failure.
fn main() -> u8 {
  options = cli.read<Options>("order-cost")
  feed_key = settings.secret("FEED_KEY") else return io.report(2, "order-cost: FEED_KEY isn't set")
  if feed_key.expose().size < min_key_size {
    return io.report(2, "order-cost: FEED_KEY must have at least {min_key_size} bytes")
  }

  _serving = serving.begin()
  preview_socket = net.listen_udp(options.listen.host, options.listen.port)
  feed_socket = net.listen_udp(options.feed.host, options.feed.port)
  Console.line("ready")
  with SharedBoard = board.new(options.market, options.max_age), Turns = preview.turns() {
    was_told_to_stop = tasks.cancel_when(
      () => {
        // If either socket fails, the other is given up too.
        tasks.cancel_when(
          () => datagrams.serve(preview_socket, app.answer),
          () => datagrams.serve(feed_socket, datagram => feed.answer(datagram, feed_key)),
        )
        tasks.is_canceled()
      },
      () => { _ = Signal.wait_for_term() },
    )
    if was_told_to_stop { 0 } else { io.report(1, "order-cost: a socket failed") }
  }
}
