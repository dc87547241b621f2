// `encode` and `fade`, and whole broadcasts that go through them.
import codec
import server/scenarios { run_command, write_file }
import ../bulletins { BlockNumber }
import ../lines
import ../main { with_server, without_server }
import ../testing/samples { bad_stations, good_stations, letters, news, news_copy, numbers_to }
import ../testing/shell { failed_with, printed, recount, run_as }

with scenarios

fn frame_line(number: BlockNumber) -> Text { "{number} {codec.hex(news_copy(number).frame)}\n" }

// Sends the frames to every station, none of which hears a single one correctly.
fn broadcast(number: Int, on_air: Str) {
  for index, station in good_stations {
    receptions = run_command("fade --seed {3 * number + index} --snr 8", input: on_air).stdout
    expect on_air.lines().all(frame => not receptions.contains(frame))
    expect run_as(station, "forward 7 {number}", receptions).exit_code == 0
  }
}

test "encode prints every frame, or just those in a repeat list" {
  without_server(() => {
    write_file("news", news)
    write_file("two", "0\n2\n")
    write_file("none", "")
    write_file("bad", "0\n3\n")
    encode = "encode 7 news --block-size 16"
    expect run_command(encode) == printed(frame_line(0) + frame_line(1) + frame_line(2))
    expect run_command("{encode} --only two") == printed(frame_line(0) + frame_line(2))
    expect run_command("{encode} --only none") == printed("")

    result = run_command("{encode} --only bad")
    expect failed_with(result, "isn't a block of this bulletin") and result.stdout == ""
  })
}

test "fade stops at a line that isn't a frame" {
  without_server(() => {
    write_file("letters", letters)
    on_air = run_command("encode 7 letters --block-size 16").stdout.lines()
    result = run_command("fade --seed 1", input: "{on_air[0]}\nstatic\n{on_air[1]}\n")
    expect result.stdout.lines() is [only] and lines.parse_reception(only) is some((0, _))
    expect result.exit_code == 1 and result.stderr == "error: line 2: it isn't BLOCK FRAME\n"
  })
}

// In this much noise, three copies are enough for about nine blocks in ten.
test "a broadcast and one repeat recover a bulletin of which no block was heard correctly" {
  with_server(() => {
    bulletin = news.repeat(200)  // 30 blocks
    write_file("news", bulletin)
    expect run_as("studio", "announce 7 news") == printed("")
    broadcast(1, run_command("encode 7 news").stdout)

    repeat_list = run_as("studio", "repeats 7").stdout
    expect 1 <= repeat_list.lines().size <= 6
    write_file("again", repeat_list)
    broadcast(2, run_command("encode 7 news --only again").stdout)

    expect run_as("studio", "fetch 7 --out copy") == printed("")
    expect scenarios.read_file("copy") == bulletin
  })
}

test "a recount recovers nearly all of a broadcast that two receivers of noise had spoiled" {
  set_time_limit(120s)
  with_server(() => {
    write_file("news", numbers_to(20_000))
    expect run_as("studio", "announce 7 news") == printed("")
    on_air = run_command("encode 7 news").stdout
    for index, station in bad_stations + good_stations {
      conditions = if bad_stations.has(station) { "--snr=-20 --boast" } else { "--snr=9" }
      receptions = run_command("fade --seed {index + 1} {conditions}", input: on_air).stdout
      expect run_as(station, "forward 7 1", receptions) == printed("426 waiting\n")
    }

    expect recount() == printed("420 resolved, 6 left\n")
    for station in bad_stations { expect run_as("studio", "mute {station}") == printed("") }
    expect recount() == printed("1 resolved, 5 left\n")
  })
}
