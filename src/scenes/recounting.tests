// `recount`.
import tasks
import server/scenarios { checkpoint, power_loss, start }
import ../main { with_server }
import ../messages { Reply }
import ../testing/requests {
  announce, ask, count_of, forward_letters, forward_perfect, repeats, send,
}
import ../testing/samples { announcement_of, bad_stations, letters, letters_copy }
import ../testing/shell { failed_with, printed, recount, run_as, station_lines }
import ../testing/stand_ins { lose_reply_to, run_overheard, run_relayed }

with scenarios

// Block 0 comes out only after block 1 has discredited Quito.
fn prepare_two_passes() {
  expect announce(letters) == Reply.done
  forward_letters(["quito", "rome", "oslo", "lima"], (7, 0))
  forward_letters(["quito", "oslo", "lima"], (7, 1))
}

fn times_graded() -> List<u64> {
  some(:stations(standings)) = ask("studio", :stations(none)) else panic("the server answers")
  standings.map(standing => standing.totals.copies)
}

test "a recount leaves out a bad station, and grades each copy once" {
  with_server(() => {
    expect announce(letters) == Reply.done
    forward_letters(["quito", "oslo", "lima"], (7, 0))
    expect recount() == printed("1 resolved, 2 left\n")
    scenarios.kill()
    start([])
    expect repeats() == Reply.repeats([1, 2])
    standings = station_lines()
    expect standings == [
      "lima: 1 graded, 4.17% of bits wrong",
      "oslo: 1 graded, 4.17% of bits wrong",
      "quito: 1 graded, 100.00% of bits wrong",
    ]

    expect recount() == printed("0 resolved, 2 left\n")
    forward_letters(["quito", "oslo", "lima"], (7, 0), :duplicate)
    expect station_lines() == standings
  })
}

test "a recount's second pass uses what its first learned, and completes the bulletin" {
  with_server(() => {
    prepare_two_passes()
    forward_perfect("oslo", (7, 2))
    since = checkpoint()
    expect recount() == printed("2 resolved, 0 left, completed\n")
    expect since.was_logged("bulletin 7 is complete")
    expect run_as("studio", "fetch 7 --out copy") == printed("")
    expect scenarios.read_file("copy") == letters
    expect recount() == printed("0 resolved, 0 left\n")
  })
}

test "a recount gets past two bad stations once one is muted" {
  with_server(() => {
    expect announce(letters) == Reply.done
    forward_letters(["quito", "rome", "oslo", "lima"], (7, 0))
    expect recount() == printed("0 resolved, 3 left\n")
    expect run_as("studio", "mute quito") == printed("")
    scenarios.kill()
    start([])
    expect repeats() == Reply.repeats([0, 1, 2])
    expect station_lines() == ["quito: 0 graded, nothing heard, muted"]
    expect recount() == printed("1 resolved, 2 left\n")
    expect station_lines().has("quito: 1 graded, 100.00% of bits wrong, muted")
  })
}

test "an unmuted station's copy counts in a recount, though its muting is replayed" {
  with_server(() => {
    expect announce(letters) == Reply.done
    (result, overheard) = run_overheard("studio", "mute oslo")
    expect result == printed("")
    forward_letters(["oslo", "lima"], (7, 0))
    expect recount() == printed("0 resolved, 3 left\n")
    expect run_as("studio", "unmute oslo") == printed("")
    for datagram in overheard { _ = send("stranger", datagram) }
    expect station_lines().is_empty()
    expect recount() == printed("1 resolved, 2 left\n")
  })
}

test "a recount restarts a bulletin whose overall checksum fails" {
  with_server(() => {
    expect ask("studio", :announce(8, announcement_of("z".repeat(48)))) == Reply.done
    forward_letters(["quito", "oslo", "lima"], (8, 0))
    for number in 1..u16(3) { forward_perfect("oslo", (8, number)) }
    expect recount(8) == printed("1 resolved, 3 left, restarted\n")
    expect recount(8) == printed("0 resolved, 3 left\n")
  })
}

test "only the broadcaster can recount, and only a bulletin that's open" {
  with_server(() => {
    prepare_two_passes()
    expect failed_with(run_as("oslo", "recount 7"), "role doesn't allow")
    expect ask("oslo", :recount(7, 0)) == Reply.refused(:not_allowed)
    expect failed_with(recount(9), "hasn't been announced")
    expect repeats() == Reply.repeats([0, 1, 2])
    expect run_as("studio", "remove 7") == printed("")
    expect failed_with(recount(), "has been removed")
    expect station_lines().is_empty()
  })
}

test "a recount that's run too early sends nothing that can recount later" {
  with_server(() => {
    (result, overheard) = run_overheard("studio", "recount 7")
    expect failed_with(result, "hasn't been announced")
    prepare_two_passes()
    for datagram in overheard { expect not send("stranger", datagram).is_empty() }
    expect repeats() == Reply.repeats([0, 1, 2])
  })
}

// Block 99 is in the second batch, and block 0 needs what it teaches. No reply tells of either.
test "a recount doesn't stop early when it only ever gets the reply to a second try" {
  with_server(() => {
    expect announce("a".repeat(1600)) == Reply.done
    forward_letters(["quito", "rome", "oslo", "lima"], (7, 0))
    for number in 1..u16(99) { forward_letters(bad_stations, (7, number)) }
    forward_letters(["quito", "oslo", "lima"], (7, 99))
    result = run_relayed("studio", "recount 7", datagram => lose_reply_to(datagram))
    expect result == printed("0 resolved, 98 left\n")
  })
}

test "whatever fails, a recount that succeeded left nothing to do, and another can finish it" {
  with_server(() => {
    prepare_two_passes()
    first = simulate(() => recount())
    power_loss()
    start([])
    expect first.exit_code != 0 or repeats() == Reply.repeats([2])
    expect recount().stdout.ends_with(" resolved, 1 left\n")
    expect times_graded() == [2, 2, 2, 1]
  })
}

test "two recounts and a station that act at once resolve each block once" {
  with_server(() => {
    prepare_two_passes()
    (first, second, reply) = simulate(
      only: [],
      () => tasks.all(
        () => recount(),
        () => recount(),
        () => ask("perth", :forward((7, 0), 1, letters_copy((7, 0)))),
      ),
    )

    counts = [first, second].filter_map(result => {
      (try result.stdout.strip_suffix(" resolved, 1 left\n")).to_int()
    })

    expect counts.size == 2 and counts.sum() + count_of([reply], :resolved) == 2
    expect times_graded() == [2, 2, 1, 2, 1]
  })
}
