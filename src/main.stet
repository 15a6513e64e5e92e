// A UDP server that previews what a stock order would cost. README.md describes its protocol.
import cli
import io
import net
import serving
import tasks
import ./board { Markets, SharedBoard }
import ./datagrams
import ./feed

// Previews what a stock order would cost across several markets.
data Options is cli.Cli {
  feed: net.Address,       // where the feed sends snapshots
  market: Markets,         // a market to buy on; give it once for each
  max_age: Duration = 5s,  // the age after which a snapshot is stale
}

// The exit code is 2 for a bad option, and 1 for any other failure.
fn main() -> u8 {
  options = cli.read<Options>("order-cost")
  _serving = serving.begin()
  feed_socket = net.listen_udp(options.feed.host, options.feed.port)
  Console.line("ready")
  with SharedBoard = board.new(options.market, options.max_age) {
    was_told_to_stop = tasks.cancel_when(
      () => {
        datagrams.serve(feed_socket, datagram => feed.answer(datagram))
        tasks.is_canceled()
      },
      () => { _ = Signal.wait_for_term() },
    )
    if was_told_to_stop { 0 } else { io.report(1, "order-cost: a socket failed") }
  }
}
