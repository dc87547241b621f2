// `forward` against a server that says to try later for some blocks.
import tasks
import server/scenarios { HostProcess }
import ../bulletins { BlockNumber }
import ../main { with_link, without_server }
import ../testing/callers { relay_port }
import ../testing/links { Link, Milliseconds }
import ../testing/samples { line_of, news_copy }
import ../testing/shell { no_reply, run_as, start_as }
import ../testing/stand_ins { play_server, status_reply }

with scenarios

// Plays a server that says to try later for any block but these.
fn serve_only(has_room_for: fn(BlockNumber) -> Bool, max_replies: Int = Int.max_value()) {
  play_server(max_replies, request => match request {
    :forward((_, number), _, _) if not has_room_for(number) => :refused(:try_later)
    :forward(_, _, _) => :received(:resolved)
    else => status_reply(:collecting, 0)
  })
}

// Forwards a copy of each of the first blocks, to a server that the scene plays.
fn with_full_server(link: Link, blocks: Size, scene: fn(HostProcess)) {
  with_link(link, () => {
    input = List.filled_by(blocks, number => line_of(u16(number), news_copy(0))).join("")
    scene(start_as("oslo", "forward 7 1", input, to: relay_port))
  })
}

// A server whose memory is full still takes the copies that need no more of it.
test "copies that the server can't save don't hold up other blocks" {
  without_server(() => {
    input = List.filled_by(50, number => line_of(u16(number), news_copy(0))).join("")
    (result, _) = tasks.all(
      () => run_as("oslo", "forward 7 1", input),
      () => serve_only(number => number >= 40),
    )
    expect result.exit_code == 1 and result.stdout == "10 resolved\n"
    expect result.stderr.lines()
      == ["gave up: the server can't save anything just now", "40 receptions weren't confirmed"]
  })
}

test "forward reaches good copies that are behind thousands that the server can't save" {
  set_time_limit(120s)
  with_full_server(each(Link {}, Link { kbit: 56 }), 3_100, process => {
    serve_only(number => number >= 3_000)
    expect process.exit_code() == 1 and process.stdout() == "100 resolved\n"
    expect process.stderr().ends_with("3000 receptions weren't confirmed\n")
  })
}

test "forward gives up on a full server that goes silent before every block has been offered" {
  with_full_server(Link { kbit: 10 }, 1_000, process => {
    serve_only(_ => false, max_replies: 400)
    expect process.wait_for_exit(19s) is none and process.wait_for_exit(2s) == 1
    expect process.stderr().ends_with("gave up: {no_reply}\n1000 receptions weren't confirmed\n")
  })
}

type BlockCount = Int where 1 <= it <= 700
type Offer = Int where 0 <= it <= 1_500

// The server takes a copy only at these offers, counting from 0, whatever their blocks.
test "forward leaves a full server only after offering every block since the last got in" (
  blocks: BlockCount,
  delay: Milliseconds,
  lucky_offers: List<Offer>,
) {
  set_time_limit(120s)
  with_full_server(Link { delay: 1500us * delay }, blocks, process => {
    var offers = List<BlockNumber>(), taken_at = Map<BlockNumber, Int>()
    serve_only(number => {
      if lucky_offers.any(lucky => lucky == offers.size) and not taken_at.has(number) {
        taken_at[number] = offers.size
      }

      offers.push(number)
      taken_at.has(number)
    })

    // The server may have taken more, whose replies were still on their way at the end.
    count = process.stdout().cut(' ').0.to_int() else 0
    confirmed = taken_at.keys()[..count]
    last_got_in = taken_at.values()[..count].last() else 0
    expect Set.of(confirmed + offers[last_got_in..]).size == blocks
    expect process.exit_code() == if count == blocks { 0 } else { 1 }
  })
}
