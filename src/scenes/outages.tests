// Commands that run while the server is down, paused, slow or out of disk.
import tasks
import server/scenarios { set_disk_fault, write_file }
import ../frames
import ../main { serve_command, start_server, with_server, without_server }
import ../messages { Reply }
import ../testing/requests { announce, ask, forward, repeats }
import ../testing/samples { NewsBlock, line_of, news, news_line, signal_of }
import ../testing/shell { failed_with, no_reply, printed, run_as, start_as }

with scenarios

// ## Commands that ask one thing at a time

test "a command waits for a server that's restarting, but not for ever" {
  with_server(() => {
    expect announce() == Reply.done
    scenarios.kill()
    expect failed_with(run_as("oslo", "status 7"), "no reply")

    (result, _) = tasks.all(
      () => run_as("oslo", "status 7"),
      () => {
        scenarios.wait(3s)
        _ = scenarios.start_command(serve_command)
      },
    )
    expect result == printed("collecting: 0 of 3 blocks\n")
  })
}

test "recount, mute, unmute and forget give up after about 20 seconds without a reply" {
  without_server(() => {
    command = each("recount 7", "mute oslo", "unmute oslo", "forget oslo")
    process = start_as("studio", command)
    expect process.wait_for_exit(19s) is none and process.wait_for_exit(3s) == 1
    expect process.stderr().contains(no_reply)
  })
}

test "a command says so if the server's disk stays full" {
  with_server(() => {
    write_file("news", news)
    set_disk_fault(:full)
    result = run_as("studio", "announce 7 news")
    expect failed_with(result, "can't save anything")
  })
}

// ## `forward`

test "a live broadcast outlasts an outage of 30 seconds" {
  without_server(() => {
    server = start_server()
    bulletin = "a".repeat(391 * 256)
    write_file("news", bulletin)
    expect run_as("studio", "announce 7 news") == printed("")
    process = start_as("oslo", "forward 7 1")
    for number in 0..u16(391) {
      if number == 50 { server.signal(:kill) }
      if number == 350 { _ = start_server() }
      frame = frames.encode((7, number), bulletin[..256])
      process.type_text(line_of(number, signal_of(frame)))
      scenarios.wait(100ms)
    }

    process.close_input()
    expect process.wait_for_exit(5s) == 0
    expect process.stdout() == "390 resolved, 1 completed\n"
    expect process.stderr() == "still trying: {no_reply}\n"
  })
}

test "a first line is held until the server starts, with no need for a second" {
  without_server(() => {
    server = start_server()
    expect announce() == Reply.done
    server.signal(:kill)
    process = start_as("oslo", "forward 7 1")
    process.type_text(news_line(1))
    scenarios.wait(60s)
    _ = start_server()
    scenarios.wait(5s)
    expect repeats() == Reply.repeats([0, 2]) and process.exit_code() is none
    expect process.stderr() == "still trying: {no_reply}\n"
  })
}

test "forward says what it couldn't send, if its input has ended and the server stays down" {
  without_server(() => {
    server = start_server()
    server.signal(:kill)
    process = start_as("oslo", "forward 7 1")
    for number in 0..u16(3) { process.type_text(news_line(number)) }
    process.close_input()
    expect process.wait_for_exit(19s) is none and process.wait_for_exit(3s) == 1
    expect process.stdout() == "nothing forwarded\n"
    expect process.stderr() == "gave up: {no_reply}\n3 receptions weren't confirmed\n"
  })
}

test "the time to give up counts from the end of the input" {
  without_server(() => {
    server = start_server()
    expect announce() == Reply.done
    process = start_as("oslo", "forward 7 1")
    process.type_text(news_line(0))
    scenarios.wait(1s)
    server.signal(:kill)
    process.type_text(news_line(1))
    scenarios.wait(50s)
    process.close_input()
    expect process.wait_for_exit(19s) is none and process.wait_for_exit(3s) == 1
    expect process.stdout() == "1 resolved\n"
    expect process.stderr().lines()
      == ["still trying: {no_reply}", "gave up: {no_reply}", "1 reception wasn't confirmed"]
  })
}

test "forward warns once of each outage, with its reason, and never of an idle spell" {
  without_server(() => {
    server = start_server()
    expect announce() == Reply.done
    process = start_as("oslo", "forward 7 1")
    scenarios.wait(30s)
    set_disk_fault(:full)
    process.type_text(news_line(0))
    scenarios.wait(19s)
    expect process.stderr() == ""
    scenarios.wait(30s)
    set_disk_fault(:ok)
    scenarios.wait(30s)

    server.signal(:stop)
    process.type_text(news_line(1))
    scenarios.wait(45s)
    server.signal(:cont)
    process.close_input()
    expect process.wait_for_exit(5s) == 0
    expect process.stderr().lines()
      == ["still trying: the server can't save anything just now", "still trying: {no_reply}"]
  })
}

test "a slow server isn't given up on while it's still confirming" {
  with_server(() => {
    expect announce() == Reply.done
    set_disk_fault(:slow(8s))
    input = [0, 1, 2].map(n => news_line(u16(n), inverted_bytes: [9])).join("")
    result = run_as("oslo", "forward 7 1", input + news_line(0) + news_line(1))
    expect result.exit_code == 0 and result.stderr == ""
    expect repeats() == Reply.repeats([2])
  })
}

test "whatever fails, forward exits with 0 only if every reception was counted" {
  with_server(() => {
    expect announce() == Reply.done
    input = news_line(0, inverted_bytes: [9]) + news_line(1) + news_line(0)
    result = simulate(() => run_as("oslo", "forward 7 1", input))
    expect result.exit_code != 0 or repeats() == Reply.repeats([2])
  })
}

type Trouble = killed | paused | full_disk | no_trouble
type Damage = Int where 0 <= it <= 3
type Seconds = Int where 0 <= it <= 50

// Lines arrive, each with some wrong bytes, and then time passes, all while the trouble lasts.
data Spell { trouble: Trouble, lines: List<(NewsBlock, Damage)>, seconds: Seconds }

test "every line arrives, in its block's order, through any outages" (spells: List<Spell>) {
  without_server(() => {
    var server = start_server()
    expect announce() == Reply.done
    process = start_as("oslo", "forward 7 1")
    for spell in spells {
      match spell.trouble {
        :killed => server.signal(:kill)
        :paused => server.signal(:stop)
        :full_disk => set_disk_fault(:full, optional: true)
        :no_trouble => {}
      }

      for (number, damage) in spell.lines {
        process.type_text(news_line(number, inverted_bytes: List.filled_by(damage, i => 9 + i)))
      }

      scenarios.wait(Duration.from_seconds(spell.seconds))
      match spell.trouble {
        :killed => server = start_server()
        :paused => server.signal(:cont)
        :full_disk => set_disk_fault(:ok)
        :no_trouble => {}
      }
    }

    process.close_input()
    expect process.wait_for_exit(60s) == 0
    lines = spells.flat_map(spell => spell.lines)
    expect process.stdout().words().filter_map(word => word.to_int()).sum() == lines.size

    // A block with no good line is left with its first, whose errors show once it's graded.
    unresolved =
      List.filled_by(3, number => u16(number)).filter(number => not lines.has((number, 0)))
    expect repeats() == Reply.repeats(unresolved)
    for number in unresolved { expect forward("lima", number) is some(:received(_)) }
    firsts = unresolved.filter_map(number => lines.first_where(line => line.0 == number)?.1)
    expect ask("studio", :stations(none)) is some(:stations(standings))
      and standings.sum(standing => standing.totals.wrong) == 8 * firsts.sum()
  })
}
