// These tests run the real main on a simulated network, disk and clock.
import codec
import tasks
import server/scenarios { checkpoint, run_command, send_sigterm, set_disk_fault, start, write_file }
import ./bulletins { BlockNumber }
import ./keys { Caller }
import ./messages { Outcome, Reply, Request }
import ./testing/callers { key_files, server_port, usual_callers }
import ./testing/links { Link }
import ./testing/requests {
  announce, ask, ask_by_route, count_of, forward, forward_damaged, repeats,
}
import ./testing/samples {
  announcement_of, bad_stations, good_stations, letters, letters_copy, line_of, news, news_copy,
  numbers_to,
}
import ./testing/shell { failed_with, no_reply, printed, recount, run_as, start_as, station_lines }
import ./testing/stand_ins { run_against, status_reply }

with scenarios

pub const serve_command = "serve --listen 127.0.0.1:{server_port} --keys keys --data data"

// Every scene begins with the key files on its disk, and can start a program named "link".
fn play(callers: [Caller], autostart: Bool, link: Link, scene: fn()) {
  contents = key_files(callers)
  var files = List<(Str, [u8])>()
  for (path, text) in contents { files.push((path, text)) }
  scenarios.run(
    main,
    autostart,
    settings: serve_command.words().list(),
    files: files,
    other_programs: _ => link.run(),
    scene,
  )
}

pub fn with_server(callers: [Caller] = usual_callers, scene: fn()) {
  play(callers, autostart: true, Link {}, scene)
}

pub fn without_server(scene: fn()) { play(usual_callers, autostart: false, Link {}, scene) }

// The link leads from `relay_port` to a server that the scene has to start, or play.
pub fn with_link(link: Link, scene: fn()) {
  play(usual_callers, autostart: false, link, () => {
    _ = scenarios.start_command("", program: "link")
    scene()
  })
}

// Starts the server as a command, so that it can be killed without the others.
pub fn start_server() -> scenarios.HostProcess {
  server = scenarios.start_command(serve_command)
  expect scenarios.becomes_true(5s, () => server.stdout().contains("listening"))
  server
}

test "only a station's good copy takes a block off the repeat list" {
  with_server(() => {
    expect repeats() == Reply.refused(:no_such_bulletin)
    expect announce() == Reply.done
    expect forward("studio", 0) == Reply.refused(:not_allowed)
    expect forward("oslo", 1) == Reply.received(:resolved)
    expect forward("oslo", 2, inverted_bytes: [9]) == Reply.received(:waiting)
    expect repeats() == Reply.repeats([0, 2])
  })
}

test "the bulletin can be read once its last block is in" {
  with_server(() => {
    expect announce() == Reply.done
    expect forward("oslo", 0) == Reply.received(:resolved)
    expect forward("lima", 2) == Reply.received(:resolved)
    expect ask("perth", :get_block((7, 2))) == Reply.refused(:incomplete)
    expect forward("lima", 1) == Reply.received(:completed)
    expect ask("perth", :get_block((7, 2))) is some(:payload(bytes)) and bytes == "aters."
    expect ask("perth", :status(7)) is some(:status(status)) and status.phase is :complete
  })
}

test "stations that forward at the same time all get their vote" {
  with_server(() => {
    expect announce() == Reply.done
    replies = simulate(only: [], () => tasks.map_index(3, index => forward_damaged(index, 0)))
    expect count_of(replies, :waiting) == 2 and count_of(replies, :resolved) == 1
    expect repeats() == Reply.repeats([1, 2])
  })
}

test "a reception that arrives by three routes at once is counted once" {
  with_server(() => {
    expect announce() == Reply.done
    request = Request.forward((7, 0), 1, news_copy(0, inverted_bytes: [9]))
    replies = simulate(only: [], () => {
      tasks.map_index(3, route => ask_by_route("route-{route}", "oslo", request))
    })

    expect count_of(replies, :waiting) == 1 and count_of(replies, :duplicate) == 2
  })
}

test "stations that bring the last block at the same time end the round once" {
  with_server(() => {
    is_right = each(true, false)
    expect announce(if is_right { news } else { news.upper_ascii() }) == Reply.done
    for number in 0..u16(2) { expect forward("oslo", number) == Reply.received(:resolved) }
    replies = simulate(only: [], () => tasks.map(good_stations, station => forward(station, 2)))
    if is_right {
      expect count_of(replies, :completed) == 1 and count_of(replies, :late) == 2
      expect repeats() == Reply.repeats([])
    } else {
      expect [Outcome.restarted, :resolved, :late].all(outcome => count_of(replies, outcome) == 1)
      expect repeats() == Reply.repeats([0, 1])
    }
  })
}

test "the server won't start with a bad keys file" {
  without_server(() => {
    write_file("keys", "station oslo short")
    result = run_command(serve_command)
    expect result.exit_code == 2
    expect result.stderr == "goodfile: line 1 of the keys file has a key of under 16 bytes\n"
  })
}

test "SIGTERM stops the server at once" {
  with_server(() => {
    since = checkpoint()
    send_sigterm()
    expect since.exit_codes() == [0] and checkpoint().at - since.at < 1000
  })
}

// ## The commands that call the server

test "the broadcaster announces a file, follows it and removes it" {
  with_server(() => {
    write_file("news", news)
    expect run_as("studio", "announce 7 news --block-size 16") == printed("")
    expect forward_damaged(0, 0) == Reply.received(:waiting)
    expect forward("lima", 0) == Reply.received(:resolved)
    expect run_as("studio", "status 7") == printed("collecting: 1 of 3 blocks\n")
    expect station_lines()
      == ["lima: 1 graded, 0.00% of bits wrong", "oslo: 1 graded, 20.83% of bits wrong"]

    for _ in 0..2 { expect run_as("studio", "remove 7") == printed("") }
    expect failed_with(run_as("studio", "status 7"), "has been removed")
  })
}

test "a frame with a misread number doesn't shut out the real block" {
  with_server(() => {
    expect announce(letters) == Reply.done
    misread = line_of(2, letters_copy((7, 1)))
    real = line_of(2, letters_copy((7, 2)))
    expect run_as("oslo", "forward 7 1", misread) == printed("1 waiting\n")
    scenarios.kill()
    start([])
    expect run_as("oslo", "forward 7 1", real) == printed("1 resolved\n")
    expect run_as("studio", "repeats 7") == printed("0\n1\n")
    oslo = "oslo: 1 graded, 0.00% of bits wrong"
    expect station_lines() == [oslo]

    expect run_as("oslo", "forward 7 1", misread + real) == printed("2 duplicate\n")
    expect station_lines() == [oslo]

    // A later copy that fails its checksum is still a duplicate.
    expect ask("lima", :forward((7, 0), 1, letters_copy((7, 1)))) == Reply.received(:waiting)
    var bad = letters_copy((7, 0))
    for at in 16..24 { bad.frame[at] ^= 0xff }
    expect ask("lima", :forward((7, 0), 1, bad)) == Reply.received(:duplicate)

    // One that flips can mend is taken.
    var mendable = letters_copy((7, 0))
    mendable.frame[9] ^= 1
    mendable.confidence[9] = 1
    expect ask("lima", :forward((7, 0), 1, mendable)) == Reply.received(:resolved)
    expect run_as("studio", "repeats 7") == printed("1\n")
    expect ask("studio", :stations(none)) is some(:stations([lima, _]))
      and (lima.totals.copies, lima.totals.bits, lima.totals.wrong) == (1, 192, 1)
  })
}

test "a label whose copy was replaced stays used after the overall checksum fails" {
  with_server(() => {
    expect ask("studio", :announce(8, announcement_of("z".repeat(48)))) == Reply.done
    requests = [(0, 1), (0, 0), (1, 1), (2, 2)].map(((label, block)) => {
      Request.forward((8, u16(label)), 1, letters_copy((8, u16(block))))
    })

    for at, outcome in [Outcome.waiting, :resolved, :resolved, :restarted] {
      expect ask("oslo", requests[at]) == Reply.received(outcome)
    }

    for request in requests { expect ask("oslo", request) == Reply.received(:duplicate) }
    expect run_as("studio", "repeats 8") == printed("0\n1\n2\n")
  })
}

test "the repeat list shrinks until the bulletin can be fetched" {
  with_server(() => {
    expect announce() == Reply.done
    expect forward("oslo", 1) == Reply.received(:resolved)
    expect run_as("studio", "repeats 7") == printed("0\n2\n")
    expect failed_with(run_as("studio", "fetch 7 --out copy"), "isn't complete")
    expect scenarios.read_file("copy") is none

    expect forward("oslo", 0) == Reply.received(:resolved)
    expect forward("oslo", 2) == Reply.received(:completed)
    expect run_as("studio", "repeats 7") == printed("")
    expect run_as("studio", "fetch 7 --out copy") == printed("")
    expect scenarios.read_file("copy") == news
  })
}

test "a repeat list of several pages is printed whole and in order" {
  with_server(() => {
    expect announce("a".repeat(16 * 1025)) == Reply.done
    expect run_as("studio", "repeats 7") == printed(List.filled_by(1025, n => "{n}\n").join(""))
  })
}

test "a bulletin with the wrong overall checksum isn't fetched, and is repeated in full" {
  with_server(() => {
    expect announce(news.upper_ascii()) == Reply.done
    for number in 0..u16(2) { expect forward("oslo", number) == Reply.received(:resolved) }
    since = checkpoint()
    expect forward("oslo", 2) == Reply.received(:restarted)
    expect since.was_logged("bulletin 7 failed its overall checksum")
    expect failed_with(run_as("studio", "fetch 7 --out copy"), "isn't complete")
    expect run_as("studio", "repeats 7") == printed("0\n1\n2\n")
    expect run_as("studio", "status 7")
      == printed("collecting: 0 of 3 blocks\nthe overall checksum has failed 1 time\n")
  })
}

test "the repeat list is read again if the bulletin restarts meanwhile" {
  without_server(() => {
    before = status_reply(:collecting, 0)
    after = status_reply(:collecting, 1)
    replies = [before, :repeats([]), after, after, :repeats([0]), after]
    expect run_against("repeats 7", replies) == printed("0\n")
  })
}

test "fetch tests the overall checksum for itself" {
  without_server(() => {
    replies = [status_reply(:complete, 0), :payload(copy "Gale".bytes)]
    expect failed_with(run_against("fetch 7 --out copy", replies), "overall checksum")
    expect scenarios.read_file("copy") is none
  })
}

test "a file that's empty or has too many blocks can't be announced" {
  with_server(() => {
    write_file("news", "a".repeat(each(0, 65_537)))
    expect failed_with(run_as("studio", "announce 7 news --block-size 1"), "from 1 to 65536 blocks")
  })
}

test "a command waits for a server that's restarting, but not for ever" {
  with_server(() => {
    expect announce() == Reply.done
    scenarios.kill()
    expect failed_with(run_as("oslo", "status 7"), "no reply")

    (result, _) = tasks.all(
      () => run_as("oslo", "status 7"),
      () => {
        scenarios.wait(3s)
        _ = scenarios.start_command(serve_command)
      },
    )
    expect result == printed("collecting: 0 of 3 blocks\n")
  })
}

test "recount, mute, unmute and forget give up after about 20 seconds without a reply" {
  without_server(() => {
    command = each("recount 7", "mute oslo", "unmute oslo", "forget oslo")
    process = start_as("studio", command)
    expect process.wait_for_exit(19s) is none and process.wait_for_exit(3s) == 1
    expect process.stderr().contains(no_reply)
  })
}

test "a command says so if the server's disk stays full" {
  with_server(() => {
    write_file("news", news)
    set_disk_fault(:full)
    result = run_as("studio", "announce 7 news")
    expect failed_with(result, "can't save anything")
  })
}

// ## The commands that need no server

fn frame_line(number: BlockNumber) -> Text { "{number} {codec.hex(news_copy(number).frame)}\n" }

test "encode prints every frame, or just those in a repeat list" {
  without_server(() => {
    write_file("news", news)
    write_file("two", "0\n2\n")
    write_file("none", "")
    write_file("bad", "0\n3\n")
    encode = "encode 7 news --block-size 16"
    expect run_command(encode) == printed(frame_line(0) + frame_line(1) + frame_line(2))
    expect run_command("{encode} --only two") == printed(frame_line(0) + frame_line(2))
    expect run_command("{encode} --only none") == printed("")

    result = run_command("{encode} --only bad")
    expect failed_with(result, "isn't a block of this bulletin") and result.stdout == ""
  })
}

// ## A whole broadcast

// Sends the frames to every station, none of which hears a single one correctly.
fn broadcast(number: Int, on_air: Str) {
  for index, station in good_stations {
    receptions = run_command("fade --seed {3 * number + index} --snr 8", input: on_air).stdout
    expect on_air.lines().all(frame => not receptions.contains(frame))
    expect run_as(station, "forward 7 {number}", receptions).exit_code == 0
  }
}

// In this much noise, three copies are enough for about nine blocks in ten.
test "a broadcast and one repeat recover a bulletin of which no block was heard correctly" {
  with_server(() => {
    bulletin = news.repeat(200)  // 30 blocks
    write_file("news", bulletin)
    expect run_as("studio", "announce 7 news") == printed("")
    broadcast(1, run_command("encode 7 news").stdout)

    repeat_list = run_as("studio", "repeats 7").stdout
    expect 1 <= repeat_list.lines().size <= 6
    write_file("again", repeat_list)
    broadcast(2, run_command("encode 7 news --only again").stdout)

    expect run_as("studio", "fetch 7 --out copy") == printed("")
    expect scenarios.read_file("copy") == bulletin
  })
}

test "a recount recovers nearly all of a broadcast that two receivers of noise had spoiled" {
  set_time_limit(120s)
  with_server(() => {
    write_file("news", numbers_to(20_000))
    expect run_as("studio", "announce 7 news") == printed("")
    on_air = run_command("encode 7 news").stdout
    for index, station in bad_stations + good_stations {
      conditions = if bad_stations.has(station) { "--snr=-20 --boast" } else { "--snr=9" }
      receptions = run_command("fade --seed {index + 1} {conditions}", input: on_air).stdout
      expect run_as(station, "forward 7 1", receptions) == printed("426 waiting\n")
    }

    expect recount() == printed("420 resolved, 6 left\n")
    for station in bad_stations { expect run_as("studio", "mute {station}") == printed("") }
    expect recount() == printed("1 resolved, 5 left\n")
  })
}
