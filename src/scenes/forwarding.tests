// How `forward` reads its lines, and what it makes of each.
import server/scenarios { CommandResult }
import ../keys { Name }
import ../main { with_server }
import ../messages { Reply }
import ../testing/requests { announce, ask, repeats }
import ../testing/samples {
  NewsBlock, announcement_of, letters, letters_line, line_of, news, news_copy, news_line, signal_of,
}
import ../testing/shell { failed_with, printed, run_as, start_as }

with scenarios

test "a station forwards its lines, and can safely forward them again" {
  with_server(() => {
    input = news_line(0)
      + "\n"
      + news_line(1, inverted_bytes: [9])
      + line_of(2, news_copy(2, inverted_bytes: [1]))
    expect failed_with(run_as("oslo", "forward 7 1", input), "hasn't been announced")
    expect announce() == Reply.done
    expect run_as("oslo", "forward 7 1", input) == printed("2 resolved, 1 waiting\n")
    expect run_as("oslo", "forward 7 1", input) == printed("3 duplicate\n")
    expect run_as("oslo", "forward 7 1", "") == printed("nothing forwarded\n")
  })
}

test "a reception is forwarded without waiting for the next" {
  with_server(() => {
    expect announce() == Reply.done
    process = start_as("oslo", "forward 7 1")
    process.type_text(news_line(1))
    scenarios.wait(1s)
    expect repeats() == Reply.repeats([0, 2]) and process.exit_code() is none
  })
}

test "a station can start listening before the bulletin is announced" {
  with_server(() => {
    process = start_as("oslo", "forward 7 1")
    process.type_text("\n")
    scenarios.wait(1s)
    expect announce() == Reply.done
    process.type_text(news_line(1))
    scenarios.wait(1s)
    expect repeats() == Reply.repeats([0, 2]) and process.exit_code() is none
  })
}

test "a bulletin that's unannounced or removed, or the wrong role, ends forward at once" {
  with_server(() => {
    (caller, id, message) = each(
      (Name("oslo"), 9, "hasn't been announced"),
      (Name("oslo"), 8, "has been removed"),
      (Name("studio"), 7, "role doesn't allow"),
    )
    expect announce() == Reply.done
    expect ask("studio", :announce(8, announcement_of(news))) == Reply.done
    expect run_as("studio", "remove 8") == printed("")
    process = start_as(caller, "forward {id} 1")
    process.type_text(news_line(0))
    expect process.wait_for_exit(1s) == 1 and process.stderr().contains(message)
  })
}

test "a bad line is reported, and the lines after it are still forwarded" {
  with_server(() => {
    expect announce() == Reply.done
    input = "static\n" + line_of(3, news_copy(0)) + line_of(2, news_copy(0)) + news_line(0)
    result = run_as("oslo", "forward 7 1", input)
    expect result.exit_code == 1 and result.stdout == "1 resolved\n"
    expect result.stderr.lines() == [
      "line 1: it isn't BLOCK FRAME CONFIDENCE",
      "line 2: the bulletin has no block with that number",
      "line 3: the frame isn't the size that was announced",
    ]
  })
}

test "a well-formed line that the server refuses is enough to make forward exit with 1" {
  with_server(() => {
    (number, reason) = each(
      (u16(3), "the bulletin has no block with that number"),
      (u16(1), "the frame isn't the size that was announced"),
    )
    expect announce(letters) == Reply.done
    input = letters_line(0) + line_of(number, signal_of(List.filled(23, u8(0))))
    expect run_as("oslo", "forward 7 1", input)
      == CommandResult { exit_code: 1, stdout: "1 resolved\n", stderr: "line 2: {reason}\n" }
  })
}

test "a refusal is reported under its own line when a block has several" {
  with_server(() => {
    expect announce() == Reply.done
    input = news_line(0) + line_of(3, news_copy(0)) + news_line(0)
    expect run_as("oslo", "forward 7 1", input).stderr
      == "line 2: the bulletin has no block with that number\n"
  })
}

test "a good copy isn't overtaken by a bad one from later in the input" {
  with_server(() => {
    expect announce() == Reply.done
    input = news_line(0) + news_line(1) + news_line(1, inverted_bytes: [9]).repeat(40)
    expect run_as("oslo", "forward 7 1", input) == printed("2 resolved, 40 duplicate\n")
  })
}

data Line { number: NewsBlock, is_good: Bool }

test "each block's lines count in the order in which they were read, in any input" (
  drawn: List<Line>,
) {
  with_server(() => {
    expect announce() == Reply.done

    // These make the input too long to be sent all at once, and disagree with the drawn lines.
    opposites = drawn.map(line => Line { ..line, is_good: not line.is_good })
    lines = drawn + List.filled(64.ceil_div(max(drawn.size, 1)), opposites).join([])
    input = lines.map(line => {
      if line.is_good {
        news_line(line.number)
      } else {
        news_line(line.number, inverted_bytes: [9])
      }
    })

    result = run_as("oslo", "forward 7 1", input.join(""))
    expect result.exit_code == 0

    // A bad copy waits only if it's the block's first line. Any good one then resolves the block.
    numbers = List.filled_by(3, number => u16(number))
    waited =
      numbers.count(number => lines.first_where(line => line.number == number)?.is_good == false)
    expect if waited == 0 {
      not result.stdout.contains("waiting")
    } else {
      result.stdout.contains("{waited} waiting")
    }

    unresolved = numbers.filter(number => not lines.has(Line { number, is_good: true }))
    expect repeats() == Reply.repeats(unresolved)
  })
}
