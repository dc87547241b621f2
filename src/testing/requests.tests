// Sends single requests to a scene's server, without going through a command.
import sha256
import server/scenarios { udp_connect_to, write_bytes }
import ../bulletins { BlockNumber }
import ../envelopes
import ../frames { Address }
import ../keys { Name }
import ../messages { Outcome, Reply, Request }
import ../wire
import ./callers { key_of, server_port }
import ./samples {
  announcement_of, good_stations, letters_copy, letters_copy_from, news, news_copy,
}

// ## Any request

// Sends a datagram from the named socket, and returns the reply, which is empty if none came.
pub fn send(socket: Str, datagram: [u8]) -> List<u8> {
  udp_connect_to(socket, server_port)
  write_bytes(socket, datagram, 5s).bytes()
}

// Like a real client, this uses a new nonce and passes over late replies to earlier requests.
pub fn ask_in_bytes(caller: Name, body: [u8]) -> List<u8>? {
  nonce = Random.bytes(8).be64(0) else panic("there are 8 bytes")
  datagram = envelopes.seal_request(caller, key_of(caller), nonce, body)
  var reply = send(caller, datagram)
  while not reply.is_empty() {
    if envelopes.open_reply(key_of(caller), sha256.sha256(datagram), reply) is some(answer) {
      return answer
    }

    reply = send(caller, [])
  }

  none
}

pub fn ask(caller: Name, request: Request) -> Reply? {
  wire.decode_reply(try ask_in_bytes(caller, wire.encode_request(request)))
}

// The nonce is fixed, so a request is the same datagram by whichever route it goes.
pub fn ask_by_route(route: Str, caller: Name, request: Request) -> Reply? {
  datagram = envelopes.seal_request(caller, key_of(caller), 0, wire.encode_request(request))
  reply = send(route, datagram)
  wire.decode_reply(try envelopes.open_reply(key_of(caller), sha256.sha256(datagram), reply))
}

// ## Bulletin 7, which is usually the news

pub fn announce(text: Str = news) -> Reply? { ask("studio", :announce(7, announcement_of(text))) }

pub fn repeats() -> Reply? { ask("studio", :repeats(7, 0)) }

pub fn forward(station: Name, number: BlockNumber, inverted_bytes: [Int] = []) -> Reply? {
  ask(station, :forward((7, number), 1, news_copy(number, inverted_bytes)))
}

// Each station's errors are in other places, and there are too many to mend in one copy.
pub fn forward_damaged(index: Size, number: BlockNumber) -> Reply? {
  forward(good_stations[index], number, List.filled_by(5, i => 5 + 5 * index + i))
}

pub fn count_of(replies: [Reply?], outcome: Outcome) -> Int {
  replies.count(reply => reply == Reply.received(outcome))
}

// ## The letters

// Each station sends its damaged copy, and has to get this outcome.
pub fn forward_letters(senders: [Name], address: Address, outcome: Outcome = :waiting) {
  for station in senders {
    request = Request.forward(address, 1, letters_copy_from(station, address))
    expect ask(station, request) == Reply.received(outcome)
  }
}

pub fn forward_perfect(station: Name, address: Address) {
  expect ask(station, :forward(address, 1, letters_copy(address))) == Reply.received(:resolved)
}
