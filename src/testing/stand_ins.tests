// Lets a scene play the server, or a relay on the way to it.
import tasks
import server/scenarios { CommandResult, udp_listen_at, write_bytes }
import ../bulletins { Phase }
import ../envelopes
import ../keys { Name }
import ../messages { Reply, Request, Status }
import ../wire
import ./callers { keys_file, relay_port, server_port }
import ./requests { send }
import ./samples { announcement_of }
import ./shell { run_as }

// ## The server

// Returns after so many replies, or when nobody is asking.
pub fn play_server(max_replies: Int = Int.max_value(), reply_to: fn(Request) -> Reply) {
  callers = keys.parse(keys_file()) catch _ { panic("the keys are valid") }
  udp_listen_at("server", server_port)
  var datagram = write_bytes("server", [], 2s).bytes()
  for _ in 0..max_replies {
    signed = envelopes.open_request(callers, datagram) else return
    request = wire.decode_request(signed.body) else panic("a command's request can be read")
    sealed = signed.seal_reply(datagram, wire.encode_reply(reply_to(request)))
    datagram = write_bytes("server", sealed, 2s).bytes()
  }
}

// Runs a command of the broadcaster's, which has to ask for each of these replies in turn.
pub fn run_against(arguments: Str, replies: [Reply]) -> CommandResult {
  var unsent = replies.reversed()
  (_, result) = tasks.all(
    () => play_server(replies.size, _ => unsent.pop() else panic("there's a reply for each")),
    () => run_as("studio", arguments),
  )
  expect unsent.is_empty()
  result
}

pub fn status_reply(phase: Phase, restarts: u32) -> Reply {
  :status(Status { announcement: announcement_of("Calm"), phase, restarts, accepted_blocks: 0 })
}

// ## A relay

// Runs a command through a relay, which calls `intercept` with each request before passing it on.
pub fn run_relayed(
  caller: Name,
  arguments: Str,
  input: Str = "",
  intercept: fn([u8]),
) -> CommandResult {
  udp_listen_at("relay", relay_port)
  (_, result) = tasks.all(
    () => {
      var datagram = write_bytes("relay", [], 1s).bytes()
      while not datagram.is_empty() {
        intercept(datagram)
        datagram = write_bytes("relay", send("onward", datagram), 1s).bytes()
      }
    },
    () => run_as(caller, arguments, input, to: relay_port),
  )
  result
}

// Also returns the datagrams that the command sent.
pub fn run_overheard(
  caller: Name,
  arguments: Str,
  input: Str = "",
) -> (CommandResult, List<List<u8>>) {
  var overheard = List<List<u8>>()
  result = run_relayed(caller, arguments, input, datagram => overheard.push(datagram))
  (result, overheard)
}

// The server carries out the request, and its reply goes astray.
pub fn lose_reply_to(datagram: [u8]) { _ = send("astray", datagram) }
