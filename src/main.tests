// These tests run the real main on a simulated network, disk and clock.
import sha256
import server/scenarios {
  checkpoint, power_loss, send_sigterm, set_disk_fault, start, udp_connect_to, write_bytes,
}
import ./bulletins { Announcement }
import ./messages { Reply, Request }
import ./wire

with scenarios

const news = "Storm warning for all northern waters."

fn with_server(scenario: fn()) {
  scenarios.run(main, settings: ["serve", "--listen", "127.0.0.1:8090", "--data", "data"], scenario)
}

// Sends a datagram from the named socket, and returns the reply, which is empty if none came.
fn send(socket: Str, datagram: [u8]) -> List<u8> {
  udp_connect_to(socket, 8090)
  write_bytes(socket, datagram, 5s).bytes()
}

fn ask(caller: Str, request: Request) -> Reply? {
  wire.decode_reply(send(caller, wire.encode_request(request)))
}

fn announce(text: Str = news) -> Reply? {
  announcement = Announcement { size: text.size, block_size: 16, digest: sha256.sha256(text) }
  ask("studio", :announce(7, announcement))
}

test "an announcement can be repeated but not changed, even after a power failure" {
  with_server(() => {
    expect announce() == Reply.done
    power_loss()
    start([])
    expect announce("Other news") == Reply.refused(:id_in_use)
    expect announce() == Reply.done
  })
}

test "a request that can't be read is refused" {
  with_server(() => { expect send("studio", "A1") == ['x', 1] })
}

test "a change that can't be saved isn't confirmed" {
  with_server(() => {
    set_disk_fault(:full)
    expect announce("Other news") == Reply.refused(:try_later)
    set_disk_fault(:ok)
    expect announce() == Reply.done
  })
}

test "SIGTERM stops the server at once" {
  with_server(() => {
    since = checkpoint()
    send_sigterm()
    expect since.exit_codes() == [0] and checkpoint().at - since.at < 1000
  })
}
