// The server's socket. Each datagram is one request, and gets at most one datagram in reply.
import net
import serving
import tasks
import ./envelopes
import ./handlers
import ./keys { Keys }
import ./messages { Request }
import ./state { State }
import ./wire

// Requests that wait for the disk together are saved together. Any more wait in the socket's
// buffer, or are dropped there and sent again.
const max_requests_at_once = 256

data Datagram { sender: net.Peer, bytes: List<u8> }

// Serves until SIGTERM, and then returns true. Returns false if the socket fails.
pub fn serve(address: net.Address, callers: Keys) -> Bool {
  _serving = serving.begin()
  socket = net.listen_udp(address.host, address.port)
  Console.line("listening on {address}")
  tasks.cancel_when(() => answer_all(socket, callers), () => { _ = Signal.wait_for_term() })
}

fn answer_all(socket: net.Socket, callers: Keys) -> Bool {
  tasks.workers<Datagram>(
    max_tasks: max_requests_at_once,
    limits: tasks.request_limits,
    () => next_datagram(socket),
    datagram => {
      reply = answer(callers, datagram.bytes) else return
      _ = Udp.reply(socket, datagram.sender, reply)  // If this is lost, the caller asks again.
    },
  )
  tasks.is_canceled()
}

fn next_datagram(socket: net.Socket) -> tasks.Next<Datagram> {
  var bytes = List<u8>()
  match Udp.receive(socket, edit bytes, envelopes.max_datagram_size) {
    :ok(_, sender) => :ok(Datagram { sender, bytes })
    :refused | :timed_out => :not_yet
    :closed | :canceled | :malformed => :done
  }
}

// A stranger gets no reply.
fn answer(callers: Keys, datagram: [u8]) -> List<u8>? {
  // Someone who replays a request from a forged address can't use the server to amplify a flood.
  claim if result is some(reply) { reply.size <= datagram.size }

  // Every request that's properly signed is carried out.
  claim if envelopes.open_request(callers, datagram) is not none { handlers.respond called }

  // A reply holds only what `respond` gave, which can't read a key, and the caller's own tag.
  claim if result is some(sealed) {
    envelopes.open_request(callers, datagram) is some(signed)
      and (sealed == signed.seal_reply(datagram, wire.encode_reply(:refused(:needs_padding)))
        or any handlers.respond(_, _) returned reply {
          sealed == signed.seal_reply(datagram, wire.encode_reply(reply))
        })
  }

  // A vote is cast only in the name of the station that signed it, and is just what that one sent.
  claim before State.receive(_, address, reception, _) {
    callers.by_name.get(reception.label.station) is some(caller)
      and caller.role is :station
      and envelopes.is_from(callers, datagram, caller)
      and wire.decode_request(envelopes.body_of(datagram)) is some(:forward(to, broadcast, signal))
      and (to, broadcast, signal) == (address, reception.label.broadcast, reception.signal)
  }

  // Every ballot in every vote is that of a station that has a key now, however old its copy is.
  claim before State.ballots_of(_, voters, _) {
    every voter in voters { callers.by_name.get(voter.label.station)?.role == :station }
  }

  // And no station that has a key is taken for one that hasn't.
  claim before State.receive(_, _, _, keyed) { identical(keyed, callers.stations) }
  claim before State.recount_batch(_, _, _, keyed) { identical(keyed, callers.stations) }

  // A bulletin is announced or removed only if a broadcaster asked for just that.
  claim before State.announce(_, id, announcement) {
    is_from_broadcaster(callers, datagram)
      and wire.decode_request(envelopes.body_of(datagram)) == Request.announce(id, announcement)
  }

  claim before State.remove_batch(_, id) {
    is_from_broadcaster(callers, datagram)
      and wire.decode_request(envelopes.body_of(datagram)) == Request.remove(id)
  }

  // So too for a recount, and for muting, unmuting or forgetting, which has to name a station in
  // the keys file.
  claim before State.recount_batch(_, id, first, _) {
    is_from_broadcaster(callers, datagram)
      and wire.decode_request(envelopes.body_of(datagram)) == Request.recount(id, first)
  }

  claim before State.order_muting(_, station, order) {
    is_from_broadcaster(callers, datagram)
      and wire.decode_request(envelopes.body_of(datagram)) == Request.order_muting(station, order)
      and callers.by_name.get(station)?.role == :station
  }

  claim before State.forget(_, station, serial) {
    is_from_broadcaster(callers, datagram)
      and wire.decode_request(envelopes.body_of(datagram)) == Request.forget(station, serial)
      and callers.by_name.get(station)?.role == :station
  }

  signed = try envelopes.open_request(callers, datagram)
  body = wire.encode_reply(handlers.respond(signed, callers.stations))
  reply = signed.seal_reply(datagram, body)
  if reply.size <= datagram.size { return reply }
  signed.seal_reply(datagram, wire.encode_reply(:refused(:needs_padding)))
}

spec fn is_from_broadcaster(callers: Keys, datagram: [u8]) -> Bool {
  any _, caller in callers.by_name {
    caller.role is :broadcaster and envelopes.is_from(callers, datagram, caller)
  }
}
