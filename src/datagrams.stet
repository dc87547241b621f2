// The server's socket. Each datagram is one request, and gets at most one datagram in reply.
import net
import serving
import tasks
import ./handlers
import ./messages { Reply }
import ./wire

const max_datagram_size = 1_200  // This much crosses any usual network without being split.

// Requests that wait for the disk together are saved together. Any more wait in the socket's
// buffer, or are dropped there and sent again.
const max_requests_at_once = 256

data Datagram { sender: net.Peer, bytes: List<u8> }

// Serves until SIGTERM, and then returns true. Returns false if the socket fails.
pub fn serve(address: net.Address) -> Bool {
  _serving = serving.begin()
  socket = net.listen_udp(address.host, address.port)
  Console.line("listening on {address}")
  tasks.cancel_when(() => answer_all(socket), () => { _ = Signal.wait_for_term() })
}

fn answer_all(socket: net.Socket) -> Bool {
  tasks.workers<Datagram>(
    max_tasks: max_requests_at_once,
    limits: tasks.request_limits,
    () => next_datagram(socket),
    datagram => {
      // If this is lost, the caller asks again.
      _ = Udp.reply(socket, datagram.sender, answer(datagram.bytes))
    },
  )
  tasks.is_canceled()
}

fn next_datagram(socket: net.Socket) -> tasks.Next<Datagram> {
  var bytes = List<u8>()
  match Udp.receive(socket, edit bytes, max_datagram_size) {
    :ok(_, sender) => :ok(Datagram { sender, bytes })
    :refused | :timed_out => :not_yet
    :closed | :canceled | :malformed => :done
  }
}

fn answer(datagram: [u8]) -> List<u8> {
  reply: Reply = match wire.decode_request(datagram) {
    some(request) => handlers.respond(request)
    none => :refused(:malformed)
  }

  wire.encode_reply(reply)
}
