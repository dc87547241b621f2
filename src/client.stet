// Asks the server. Every request is safe to repeat, so one that gets no reply is sent again.
import net
import settings
import sha256
import tasks
import ./envelopes
import ./keys { Caller }
import ./messages { Refusal, Reply, Request }
import ./wire

// How long a command goes on asking a server that doesn't answer.
pub const patience = 20s

// These add up to about that long.
const reply_timeouts = [250ms, 500ms, 1s, 2s, 4s, 4s, 4s, 4s]

pub data Client { server: settings.Peer, caller: Caller }

pub type Failure = unreachable | no_reply | odd_reply | refused(Refusal)

pub Failure is Shown {
  fn text(self) -> LogLine {
    match self {
      :unreachable => "can't reach the server's address"
      :no_reply => "no reply: the server is down, or doesn't know this key"
      :odd_reply => "the server's reply makes no sense"
      :refused(refusal) => "{refusal.message}"
    }
  }
}

// The failure for a reply that isn't the kind that was asked for.
pub fn unexpected(reply: Reply) -> Failure {
  if reply is :refused(refusal) { :refused(refusal) } else { :odd_reply }
}

pub fn Client.connect(self) -> net.Socket {
  :ok(socket) = Udp.connect(@server.host, @server.port) else fail Failure.unreachable
  socket
}

// This is for one request at a time. Many at once go through a `Pipeline`.
pub fn Client.ask(self, request: Request) -> Reply {
  socket = @connect()
  datagram = @seal(request)
  var failure = Failure.no_reply
  for timeout in reply_timeouts {
    _ = Udp.write(socket, datagram)  // A failure here is the same as a loss on the way.
    reply = @wait_for_reply(socket, datagram, timeout) else continue
    if reply is not :refused(:try_later) { return reply }
    failure = :refused(:try_later)
    if tasks.sleep(timeout) is not :woke { break }
  }

  fail failure
}

// Ignores forgeries, and late replies to earlier requests.
fn Client.wait_for_reply(self, socket: net.Socket, request: [u8], timeout: Duration) -> Reply? {
  tasks.limit_waits(timeout, () => {
    loop {
      if @open_reply(sha256.sha256(request), try receive(socket)) is some(reply) { return reply }
    }
  })
}

pub fn Client.seal(self, request: Request) -> List<u8> {
  nonce = Random.bytes(8).be64(0) else panic("there are 8 bytes")
  envelopes.seal_request(@caller.name, @caller.key, nonce, wire.encode_request(request))
}

// Returns none unless the datagram is the server's reply to the request with this SHA-256.
pub fn Client.open_reply(self, digest: [u8; 32], datagram: [u8]) -> Reply? {
  body = try envelopes.open_reply(@caller.key, digest, datagram)
  reply = wire.decode_reply(body) else fail Failure.odd_reply
  reply
}

// Returns the next datagram, or none if the wait is cut short.
pub fn receive(socket: net.Socket) -> List<u8>? {
  loop {
    var bytes = List<u8>()
    match Udp.receive(socket, edit bytes, envelopes.max_datagram_size) {
      :ok(_, _) => return bytes
      :refused => {}  // Nothing is listening, but the server may be restarting.
      :timed_out | :closed | :canceled | :malformed => return none
    }
  }
}
