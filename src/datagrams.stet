// Serves a UDP socket on which each datagram gets at most one in reply.
import net
import tasks

// The most that UDP carries over IPv4.
pub const max_size = 65_507

data Datagram { sender: net.Peer, bytes: List<u8> }

fn next_datagram(socket: net.Socket) -> tasks.Next<Datagram> {
  var bytes = List<u8>()
  match Udp.receive(socket, edit bytes, max_size) {
    :ok(_, sender) => :ok(Datagram { sender, bytes })
    :refused | :timed_out => :not_yet
    :closed | :canceled | :malformed => :done
  }
}

// Returns when it's canceled or the socket fails. A panic in `answer` loses only that one reply.
pub fn serve(socket: net.Socket, answer: concurrent fn([u8]) -> Text?) {
  tasks.workers<Datagram>(
    limits: tasks.request_limits,
    () => next_datagram(socket),
    datagram => if answer(datagram.bytes) is some(reply) {
      // A reply can be lost on its way too, so the sender is ready to ask again.
      _ = Udp.reply(socket, datagram.sender, reply)
    },
  )
}
