// What the server makes of the copies that reach it.
import tasks
import server/scenarios { start }
import ../main { with_server }
import ../messages { Outcome, Reply, Request }
import ../testing/requests {
  announce, ask, ask_by_route, count_of, forward, forward_damaged, repeats,
}
import ../testing/samples {
  announcement_of, good_stations, inverted, letters, letters_copy, letters_frame, letters_line,
  line_of, news, news_copy, signal_of,
}
import ../testing/shell { printed, run_as, station_lines }

with scenarios

test "only a station's good copy takes a block off the repeat list" {
  with_server(() => {
    expect repeats() == Reply.refused(:no_such_bulletin)
    expect announce() == Reply.done
    expect forward("studio", 0) == Reply.refused(:not_allowed)
    expect forward("oslo", 1) == Reply.received(:resolved)
    expect forward("oslo", 2, inverted_bytes: [9]) == Reply.received(:waiting)
    expect repeats() == Reply.repeats([0, 2])
  })
}

test "the bulletin can be read once its last block is in" {
  with_server(() => {
    expect announce() == Reply.done
    expect forward("oslo", 0) == Reply.received(:resolved)
    expect forward("lima", 2) == Reply.received(:resolved)
    expect ask("perth", :get_block((7, 2))) == Reply.refused(:incomplete)
    expect forward("lima", 1) == Reply.received(:completed)
    expect ask("perth", :get_block((7, 2))) is some(:payload(bytes)) and bytes == "aters."
    expect ask("perth", :status(7)) is some(:status(status)) and status.phase is :complete
  })
}

test "a frame with a misread number doesn't shut out the real block" {
  with_server(() => {
    expect announce(letters) == Reply.done
    misread = line_of(2, letters_copy((7, 1)))
    real = line_of(2, letters_copy((7, 2)))
    expect run_as("oslo", "forward 7 1", misread) == printed("1 waiting\n")
    scenarios.kill()
    start([])
    expect run_as("oslo", "forward 7 1", real) == printed("1 resolved\n")
    expect run_as("studio", "repeats 7") == printed("0\n1\n")
    oslo = "oslo: 1 graded, 0.00% of bits wrong"
    expect station_lines() == [oslo]

    expect run_as("oslo", "forward 7 1", misread + real) == printed("2 duplicate\n")
    expect station_lines() == [oslo]

    // A later copy that fails its checksum is still a duplicate.
    expect ask("lima", :forward((7, 0), 1, letters_copy((7, 1)))) == Reply.received(:waiting)
    var bad = letters_copy((7, 0))
    for at in 16..24 { bad.frame[at] ^= 0xff }
    expect ask("lima", :forward((7, 0), 1, bad)) == Reply.received(:duplicate)

    // One that flips can mend is taken.
    var mendable = letters_copy((7, 0))
    mendable.frame[9] ^= 1
    mendable.confidence[9] = 1
    expect ask("lima", :forward((7, 0), 1, mendable)) == Reply.received(:resolved)
    expect run_as("studio", "repeats 7") == printed("1\n")
    expect ask("studio", :stations(none)) is some(:stations([lima, _]))
      and (lima.totals.copies, lima.totals.bits, lima.totals.wrong) == (1, 192, 1)
  })
}

test "a label whose copy was replaced stays used after the overall checksum fails" {
  with_server(() => {
    expect ask("studio", :announce(8, announcement_of("z".repeat(48)))) == Reply.done
    requests = [(0, 1), (0, 0), (1, 1), (2, 2)].map(((label, block)) => {
      Request.forward((8, u16(label)), 1, letters_copy((8, u16(block))))
    })

    for at, outcome in [Outcome.waiting, :resolved, :resolved, :restarted] {
      expect ask("oslo", requests[at]) == Reply.received(outcome)
    }

    for request in requests { expect ask("oslo", request) == Reply.received(:duplicate) }
    expect run_as("studio", "repeats 8") == printed("0\n1\n2\n")
  })
}

test "a perfect copy is stale after eight later broadcasts, but counts under a higher number" {
  with_server(() => {
    expect announce(letters) == Reply.done
    for broadcast in 2..=u8(9) {
      noise = line_of(0, signal_of(inverted(letters_frame((7, 0))), confidence: broadcast))
      expect run_as("oslo", "forward 7 {broadcast}", noise) == printed("1 waiting\n")
    }

    expect run_as("oslo", "forward 7 1", letters_line(0)) == printed("1 stale\n")
    expect run_as("studio", "repeats 7") == printed("0\n1\n2\n")
    expect run_as("oslo", "forward 7 10", letters_line(0)) == printed("1 resolved\n")
    expect station_lines() == ["oslo: 8 graded, 87.50% of bits wrong"]
  })
}

test "a perfect copy with no confidence resolves its block, and is graded as nothing heard" {
  with_server(() => {
    expect announce(letters) == Reply.done
    input = line_of(0, signal_of(letters_frame((7, 0)), confidence: 0))
    expect run_as("oslo", "forward 7 1", input) == printed("1 resolved\n")
    expect station_lines() == ["oslo: 1 graded, nothing heard"]
  })
}

// ## Copies that arrive together

test "stations that forward at the same time all get their vote" {
  with_server(() => {
    expect announce() == Reply.done
    replies = simulate(only: [], () => tasks.map_index(3, index => forward_damaged(index, 0)))
    expect count_of(replies, :waiting) == 2 and count_of(replies, :resolved) == 1
    expect repeats() == Reply.repeats([1, 2])
  })
}

test "a reception that arrives by three routes at once is counted once" {
  with_server(() => {
    expect announce() == Reply.done
    request = Request.forward((7, 0), 1, news_copy(0, inverted_bytes: [9]))
    replies = simulate(only: [], () => {
      tasks.map_index(3, route => ask_by_route("route-{route}", "oslo", request))
    })

    expect count_of(replies, :waiting) == 1 and count_of(replies, :duplicate) == 2
  })
}

test "stations that bring the last block at the same time end the round once" {
  with_server(() => {
    is_right = each(true, false)
    expect announce(if is_right { news } else { news.upper_ascii() }) == Reply.done
    for number in 0..u16(2) { expect forward("oslo", number) == Reply.received(:resolved) }
    replies = simulate(only: [], () => tasks.map(good_stations, station => forward(station, 2)))
    if is_right {
      expect count_of(replies, :completed) == 1 and count_of(replies, :late) == 2
      expect repeats() == Reply.repeats([])
    } else {
      expect [Outcome.restarted, :resolved, :late].all(outcome => count_of(replies, outcome) == 1)
      expect repeats() == Reply.repeats([0, 1])
    }
  })
}
