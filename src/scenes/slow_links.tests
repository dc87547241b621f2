// `forward`, `fetch` and `repeats` over links that are slow, distant or lossy.
import tasks
import server/scenarios { HostProcess, write_file }
import ../bulletins { BlockSize }
import ../frames
import ../keys { Name }
import ../main { start_server, with_link }
import ../messages { Reply }
import ../testing/callers { relay_port }
import ../testing/links { Link, Milliseconds }
import ../testing/requests { announce }
import ../testing/samples { line_of, news, numbers_to, signal_of }
import ../testing/shell { no_reply, printed, run_as, start_as }

with scenarios

fn start_over_link(caller: Name, arguments: Str, input: [u8]? = none) -> HostProcess {
  start_as(caller, arguments, input, to: relay_port)
}

// Announces bulletin 7, and returns a line with a perfect copy of each block.
fn put_on_air(bulletin: Str, block_size: BlockSize = 256) -> List<Text> {
  write_file("news", bulletin)
  expect run_as("studio", "announce 7 news --block-size {block_size}") == printed("")
  payloads = bulletin.bytes.chunks(block_size).list()
  List.filled_by(payloads.size, number => {
    frame = frames.encode((7, u16(number)), payloads[number])
    line_of(u16(number), signal_of(frame))
  })
}

fn complete_bulletin(bulletin: Str) {
  expect run_as("oslo", "forward 7 1", put_on_air(bulletin).join("")).stdout.contains("completed")
}

fn expect_fetched(bulletin: Str, time: Duration) {
  expect start_over_link("studio", "fetch 7 --out copy").wait_for_exit(time) == 0
  expect scenarios.read_file("copy") == bulletin
}

// ## Particular links

test "forward gets a whole file over a link of 56 kbit/s" {
  with_link(Link { kbit: 56, queue: each(1_000, 10) }, () => {
    _ = start_server()
    process = start_over_link("oslo", "forward 7 1", put_on_air(numbers_to(20_000)).join(""))
    expect process.wait_for_exit(75s) == 0
    expect process.stdout() == "425 resolved, 1 completed\n"
  })
}

test "a live station on a slow link catches up after an outage" {
  with_link(Link { kbit: 56 }, () => {
    server = start_server()
    lines = put_on_air(numbers_to(20_000))
    process = start_over_link("oslo", "forward 7 1")
    for number, line in lines {
      if number == 50 { server.signal(:stop) }
      if number == 100 { server.signal(:cont) }
      process.type_text(line)
      scenarios.wait(100ms)
    }

    process.close_input()
    expect process.wait_for_exit(90s - 100ms * lines.size) == 0
    expect run_as("studio", "status 7") == printed("complete: 426 of 426 blocks\n")
  })
}

test "a long outage doesn't leave a slow link clogged with old tries" {
  with_link(Link { kbit: each(5, 10, 56) }, () => {
    server = start_server()
    lines = put_on_air(numbers_to(10_000), block_size: 512)
    process = start_over_link("oslo", "forward 7 1")
    process.type_text(lines[0])
    scenarios.wait(20s)
    server.signal(:kill)
    for line in lines[1..] { process.type_text(line) }
    scenarios.wait(5m)
    _ = start_server()
    process.close_input()
    expect process.wait_for_exit(6m) == 0
  })
}

test "fetch gets a bulletin over a slow link" {
  (kbit, queue, time) = each((128, 10, 60s), (128, 1_000, 60s), (56, 1_000, 135s))
  with_link(Link { kbit, queue }, () => {
    _ = start_server()
    complete_bulletin(numbers_to(20_000))
    expect_fetched(numbers_to(20_000), time)
  })
}

test "fetch gives up about 20 seconds after the last block came over the link" {
  with_link(Link { kbit: 56, queue: each(1_000, 10) }, () => {
    server = start_server()
    complete_bulletin(numbers_to(20_000))
    process = start_over_link("studio", "fetch 7 --out copy")
    expect process.wait_for_exit(30s) is none
    server.signal(each(:stop, :kill))
    expect process.wait_for_exit(19s) is none and process.wait_for_exit(2s) == 1
    expect process.stderr().contains(no_reply) and scenarios.read_file("copy") is none
  })
}

test "blocks that the link drops for 30 seconds don't stop the others" {
  unlucky = List.filled_by(each(1, 40), number => u16(number))
  with_link(Link { quota: each((10, 1s), (1, 100ms)), unlucky }, () => {
    _ = start_server()
    complete_bulletin(numbers_to(20_000))
    expect_fetched(numbers_to(20_000), 86s)
  })
}

test "the longest repeat list can be read over a slow link" {
  with_link(Link { kbit: 56, queue: each(1_000, 10) }, () => {
    _ = start_server()
    expect announce("a".repeat(16 * 65_536)) == Reply.done
    process = start_over_link("studio", "repeats 7")
    expect process.wait_for_exit(40s) == 0
    expect process.stdout() == "0\n" + numbers_to(65_535)
  })
}

// The first query takes one round trip, and 426 requests take 14 more.
test "a fast link carries 32 requests in each round trip, from the start" {
  delay = each(0s, 20ms, 600ms)
  with_link(Link { delay }, () => {
    _ = start_server()
    process = start_over_link("oslo", "forward 7 1", put_on_air(numbers_to(20_000)).join(""))
    expect process.wait_for_exit(delay * 15 + 100ms) == 0
    expect_fetched(numbers_to(20_000), delay * 15 + 100ms)
  })
}

test "two stations that share a slow link both finish" {
  with_link(Link { kbit: 56, queue: each(1_000, 32, 10) }, () => {
    _ = start_server()
    input = put_on_air(numbers_to(20_000)).join("")
    first = start_over_link("oslo", "forward 7 1", input)
    scenarios.wait(each(1ms, 3s))
    second = start_over_link("lima", "forward 7 1", input)
    expect tasks.map([first, second], process => process.wait_for_exit(144s) == 0) == [true, true]
  })
}

// ## Any link

type Kbit = Int where 5 <= it <= 1_000
type QueueSize = Int where 1 <= it <= 1_000
type LossPercent = Int where 0 <= it <= 10

// How long a link needs for so many requests of this size, if 32 can be under way and each that's
// lost has to be sent again.
fn time_needed(link: Link, requests: Int, size: Int) -> Duration {
  each_try = max(8ms * size / link.kbit, (link.delay + link.jitter) / 32)
  each_try * requests * 10_000 / (100 - link.loss_percent).pow(2)
}

// The extra time is for the first query, and for the last few requests, which go one by one.
fn expect_carried_in_time(link: Link) {
  with_link(link, () => {
    _ = start_server()
    bulletin = numbers_to(5_000)
    lines = put_on_air(bulletin)
    extra = 2s + (link.delay + link.jitter) * 8
    process = start_over_link("oslo", "forward 7 1", lines.join(""))
    expect process.wait_for_exit(time_needed(link, lines.size, 590) * 2 + extra) == 0
    expect_fetched(bulletin, time_needed(link, lines.size, 1_076) * 2 + extra)
  })
}

test "forward and fetch take at most about twice the time that any link needs" (
  kbit: Kbit,
  queue: QueueSize,
  delay: Milliseconds,
  jitter: Milliseconds,
  loss_percent: LossPercent,
) {
  set_time_limit(120s)
  expect_carried_in_time(Link {
    kbit,
    queue,
    delay: 1ms * delay,
    jitter: 1ms * jitter,
    loss_percent,
  })
}

test "a distant link whose queue drops any burst is still kept busy" {
  expect_carried_in_time(
    each(
      Link { kbit: 86, queue: 1, delay: 157ms, jitter: 301ms },
      Link { kbit: 342, queue: 2, delay: 539ms, jitter: 503ms, loss_percent: 7 },
      Link { kbit: 286, queue: 1, jitter: 974ms },
    )
  )
}
