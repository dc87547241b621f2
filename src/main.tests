// Runs the real main on a simulated network, disk and clock. A test that does so is a *scene*.
// Those about starting and stopping are here, the rest are in scenes/, and their helpers in
// testing/.
import server/scenarios { CommandResult, checkpoint, run_command, send_sigterm, write_file }
import ./keys { Caller }
import ./messages { Reply }
import ./testing/callers { key_files, keys_file, server_port, usual_callers }
import ./testing/links { Link }
import ./testing/requests { announce }
import ./testing/samples { letters }
import ./testing/shell { printed, run_as }

with scenarios

pub const serve_command = "serve --listen 127.0.0.1:{server_port} --keys keys --data data"

// Every scene begins with the key files on its disk, and can start a program named "link".
fn play(callers: [Caller], autostart: Bool, link: Link, scene: fn()) {
  contents = key_files(callers)
  var files = List<(Str, [u8])>()
  for (path, text) in contents { files.push((path, text)) }
  scenarios.run(
    main,
    autostart,
    settings: serve_command.words().list(),
    files: files,
    other_programs: _ => link.run(),
    scene,
  )
}

pub fn with_server(callers: [Caller] = usual_callers, scene: fn()) {
  play(callers, autostart: true, Link {}, scene)
}

pub fn without_server(scene: fn()) { play(usual_callers, autostart: false, Link {}, scene) }

// The link leads from `relay_port` to a server that the scene has to start, or play.
pub fn with_link(link: Link, scene: fn()) {
  play(usual_callers, autostart: false, link, () => {
    _ = scenarios.start_command("", program: "link")
    scene()
  })
}

// Starts the server as a command, so that it can be killed without the others.
pub fn start_server() -> scenarios.HostProcess {
  server = scenarios.start_command(serve_command)
  expect scenarios.becomes_true(5s, () => server.stdout().contains("listening"))
  server
}

test "the server won't start with a bad keys file" {
  without_server(() => {
    write_file("keys", "station oslo short")
    result = run_command(serve_command)
    expect result.exit_code == 2
    expect result.stderr == "goodfile: line 1 of the keys file has a key of under 16 bytes\n"
  })
}

test "a second server can't use the same data folder, and doesn't disturb the first" {
  with_server(() => {
    expect announce(letters) == Reply.done
    expect run_command("serve --listen 127.0.0.1:8091 --keys keys --data data").exit_code == 3
    expect run_as("studio", "status 7") == printed("collecting: 0 of 3 blocks\n")
  })
}

test "a command won't take the whole keys file as its key" {
  with_server(() => {
    expect announce(letters) == Reply.done
    write_file("studio.key", keys_file())
    expect run_as("studio", "status 7")
      == CommandResult { exit_code: 1, stderr: "error: the key file has to have exactly one key\n" }
  })
}

test "SIGTERM stops the server at once" {
  with_server(() => {
    since = checkpoint()
    send_sigterm()
    expect since.exit_codes() == [0] and checkpoint().at - since.at < 1000
  })
}
