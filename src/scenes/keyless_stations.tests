// Stations whose lines have been taken out of the keys file.
import server/scenarios { start, write_file }
import ../keys { Name }
import ../main { with_server }
import ../messages { Reply }
import ../testing/callers { keys_file, usual_callers }
import ../testing/requests { announce, forward_letters, forward_perfect }
import ../testing/samples { bad_stations, letters, letters_line }
import ../testing/shell { failed_with, no_reply, printed, recount, run_as, station_lines }

with scenarios

fn restart_without(names: [Name]) {
  write_file("keys", keys_file(usual_callers.filter(caller => not names.has(caller.name))))
  start([])
}

test "a station without a key has no say, but is graded, and isn't muted" {
  with_server(() => {
    expect announce(letters) == Reply.done
    forward_letters(bad_stations, (7, 0))
    restart_without(bad_stations)
    forward_letters(["oslo"], (7, 0))
    forward_letters(["lima"], (7, 0), :resolved)
    expect run_as("studio", "repeats 7") == printed("1\n2\n")
    expect station_lines() == [
      "lima: 1 graded, 4.17% of bits wrong",
      "oslo: 1 graded, 4.17% of bits wrong",
      "quito: 1 graded, 100.00% of bits wrong",
      "rome: 1 graded, 100.00% of bits wrong",
    ]

    for command in ["mute", "unmute", "forget"] {
      expect failed_with(run_as("studio", "{command} quito"), "no such station")
    }
  })
}

test "a station without a key keeps its record and its muting, and can't forward" {
  with_server(() => {
    expect announce(letters) == Reply.done
    forward_perfect("quito", (7, 0))
    forward_perfect("rome", (7, 1))
    expect run_as("studio", "mute quito") == printed("")
    restart_without(bad_stations)
    expect station_lines()
      == ["quito: 1 graded, 0.00% of bits wrong, muted", "rome: 1 graded, 0.00% of bits wrong"]

    result = run_as("rome", "forward 7 1", letters_line(2))
    expect failed_with(result, "gave up: {no_reply}") and result.stdout == "nothing forwarded\n"
    expect run_as("studio", "repeats 7") == printed("2\n")
  })
}

test "a station has its say again with its key back, and none in a recount without it" {
  with_server(() => {
    expect announce(letters) == Reply.done
    forward_letters(bad_stations, (7, 0))
    restart_without(bad_stations)
    restart_without([])
    forward_letters(["oslo", "lima"], (7, 0))
    expect recount() == printed("0 resolved, 3 left\n")
    restart_without(bad_stations)
    expect run_as("studio", "repeats 7") == printed("0\n1\n2\n")
    expect recount() == printed("1 resolved, 2 left\n")
  })
}

test "a broadcaster's key under a station's old name gives its copies no say" {
  with_server(() => {
    expect announce(letters) == Reply.done
    forward_letters(["quito", "oslo"], (7, 0))
    write_file("keys", keys_file().replace("station quito", "broadcaster quito"))
    start([])
    forward_letters(["lima"], (7, 0), :resolved)
  })
}

test "a muted station is still muted when its key comes back" {
  with_server(() => {
    expect announce(letters) == Reply.done
    forward_letters(["quito", "oslo"], (7, 0))
    expect run_as("studio", "mute quito") == printed("")
    restart_without(["quito"])
    restart_without([])
    forward_letters(["lima"], (7, 0), :resolved)
  })
}
