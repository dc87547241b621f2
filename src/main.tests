// These tests run the real main on a simulated network, disk and clock.
import sha256
import server/scenarios {
  checkpoint, power_loss, send_sigterm, set_disk_fault, start, udp_connect_to, write_bytes,
}
import ./bulletins { Announcement, BlockNumber }
import ./envelopes
import ./frames { Signal }
import ./keys { Key, Name }
import ./messages { Reply, Request }
import ./wire

with scenarios

const news = "Storm warning for all northern waters."

const serve_arguments = ["serve", "--listen", "127.0.0.1:8090", "--keys", "keys", "--data", "data"]
const stations: List<Name> = ["oslo", "lima", "perth"]

fn key_of(name: Name) -> Key { "the-secret-key-of-{name}" }

fn keys_file() -> Text {
  lines = stations.map(name => "station {name} {key_of(name)}\n")
  "broadcaster studio {key_of("studio")}\n{lines.join("")}"
}

fn with_server(scenario: fn()) {
  scenarios.run(main, settings: serve_arguments, files: [("keys", keys_file())], scenario)
}

// Sends a datagram from the named socket, and returns the reply, which is empty if none came.
fn send(socket: Str, datagram: [u8]) -> List<u8> {
  udp_connect_to(socket, 8090)
  write_bytes(socket, datagram, 5s).bytes()
}

fn ask_in_bytes(caller: Name, body: [u8]) -> List<u8>? {
  datagram = envelopes.seal_request(caller, key_of(caller), 0, body)
  envelopes.open_reply(key_of(caller), datagram, send(caller, datagram))
}

fn ask(caller: Name, request: Request) -> Reply? {
  wire.decode_reply(try ask_in_bytes(caller, wire.encode_request(request)))
}

fn announcement_of(text: Str) -> Announcement {
  Announcement { size: text.size, block_size: 16, digest: sha256.sha256(text) }
}

fn announce(text: Str = news) -> Reply? { ask("studio", :announce(7, announcement_of(text))) }

// A block of the news, with one bit wrong in each of these bytes, and no doubt about any.
fn heard(number: BlockNumber, wrong: [Int] = []) -> Signal {
  var frame = frames.encode((7, number), news.bytes.chunks(16).list()[number])
  for at in wrong { frame[at] ^= 1 }
  Signal { confidence: List.filled(frame.size, u8(255)), frame }
}

fn forward(station: Name, number: BlockNumber, wrong: [Int] = []) -> Reply? {
  ask(station, :forward((7, number), heard(number, wrong)))
}

fn repeats() -> Reply? { ask("studio", :repeats(7, 0)) }

test "only a station's good copy takes a block off the repeat list" {
  with_server(() => {
    expect repeats() == Reply.refused(:no_such_bulletin)
    expect announce() == Reply.done
    expect forward("studio", 0) == Reply.refused(:not_allowed)
    expect forward("oslo", 1) == Reply.received(:resolved)
    expect forward("oslo", 2, wrong: [9]) == Reply.received(:waiting)
    expect repeats() == Reply.repeats([0, 2])
  })
}

test "the bulletin can be read once its last block is in" {
  with_server(() => {
    expect announce() == Reply.done
    expect forward("oslo", 0) == Reply.received(:resolved)
    expect forward("lima", 2) == Reply.received(:resolved)
    expect ask("perth", :get_block((7, 2))) == Reply.refused(:incomplete)
    expect forward("lima", 1) == Reply.received(:completed)
    expect ask("perth", :get_block((7, 2))) is some(:payload(bytes)) and bytes == "aters."
    expect ask("perth", :status(7)) is some(:status(status)) and status.bulletin.phase is :complete
  })
}

test "an announcement can be repeated but not changed, even after a power failure" {
  with_server(() => {
    expect announce() == Reply.done
    power_loss()
    start([])
    expect announce("Other news") == Reply.refused(:id_in_use)
    expect announce() == Reply.done
  })
}

test "a request that can't be read is refused" {
  with_server(() => { expect ask_in_bytes("studio", "A1") is some(['x', 1]) })
}

test "a station can't announce, and a stranger gets no reply" {
  with_server(() => {
    request = Request.announce(7, announcement_of("False news"))
    expect ask("oslo", request) == Reply.refused(:not_allowed)

    body = wire.encode_request(request)
    expect send("oslo", envelopes.seal_request("studio", key_of("oslo"), 0, body)).is_empty()
    expect send("stranger", body).is_empty()
    expect announce() == Reply.done
  })
}

test "the server won't start with a bad keys file" {
  scenarios.run(main, autostart: false, files: [("keys", "station oslo short")], () => {
    result = scenarios.run_command(serve_arguments.join(" "))
    expect result.exit_code == 2
    expect result.stderr == "goodfile: line 1 of the keys file has a key of under 16 bytes\n"
  })
}

test "a change that can't be saved isn't confirmed" {
  with_server(() => {
    set_disk_fault(:full)
    expect announce("Other news") == Reply.refused(:try_later)
    set_disk_fault(:ok)
    expect announce() == Reply.done
  })
}

test "SIGTERM stops the server at once" {
  with_server(() => {
    since = checkpoint()
    send_sigterm()
    expect since.exit_codes() == [0] and checkpoint().at - since.at < 1000
  })
}
