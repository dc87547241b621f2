// `mute` and `unmute`.
import tasks
import server/scenarios { power_loss, start }
import ../keys { Name }
import ../main { with_server, without_server }
import ../messages { Reply }
import ../mutings { Muting, Order }
import ../testing/callers { studio_and }
import ../testing/requests { announce, ask, ask_by_route, forward_letters, forward_perfect, send }
import ../testing/samples { letters, letters_line }
import ../testing/shell { failed_with, printed, run_as, station_lines }
import ../testing/stand_ins { run_against, run_overheard }

with scenarios

fn is_muted(station: Name) -> Bool {
  some(:muting(muting)) = ask("studio", :get_muting(station)) else panic("it's a station")
  muting.is_muted
}

fn muting_reply(is_muted: Bool, serial: u64) -> Reply { :muting(Muting { is_muted, serial }) }

test "a muted station has no say, but is graded, and can resolve a block by itself" {
  with_server(() => {
    expect announce(letters) == Reply.done
    for _ in 0..2 { expect run_as("studio", "mute quito") == printed("") }
    forward_letters(["quito", "oslo"], (7, 0))
    forward_letters(["lima"], (7, 0), :resolved)
    forward_perfect("quito", (7, 1))
    expect station_lines().has("quito: 2 graded, 50.00% of bits wrong, muted")
  })
}

test "any caller sees who is muted, in order among the graded" {
  with_server(() => {
    expect station_lines("rome").is_empty()
    expect announce(letters) == Reply.done
    forward_perfect("oslo", (7, 0))
    for command in ["mute rome", "mute lima", "mute perth", "unmute perth"] {
      expect run_as("studio", command) == printed("")
    }

    expect station_lines("rome") == [
      "lima: 0 graded, nothing heard, muted",
      "oslo: 1 graded, 0.00% of bits wrong",
      "rome: 0 graded, nothing heard, muted",
    ]

    // A client that knows nothing of muting gets the list that it always did.
    expect ask("rome", :stations(none)) is some(:stations([only])) and only.name == "oslo"
  })
}

test "stations joins several pages of the graded with several of the muted" {
  names = List.filled_by(40, index => Name("s{10 + index}"))
  with_server(studio_and(names), () => {
    expect announce(letters) == Reply.done
    for name in names[..20] {
      expect run_as(name, "forward 7 1", letters_line(0)).exit_code == 0
    }

    for name in names[19..39] { expect run_as("studio", "mute {name}") == printed("") }
    expect station_lines()
      == names[..19].map(name => "{name}: 1 graded, 0.00% of bits wrong")
        + ["s29: 1 graded, 0.00% of bits wrong, muted"]
        + names[20..39].map(name => "{name}: 0 graded, nothing heard, muted")
  })
}

test "only the broadcaster can mute or unmute, and only a station" {
  with_server(() => {
    expect run_as("studio", "mute oslo") == printed("")
    expect failed_with(run_as("oslo", "mute lima"), "role doesn't allow")
    expect failed_with(run_as("oslo", "unmute oslo"), "role doesn't allow")
    for name in ["nobody", "studio", "Oslo", "n".repeat(33)] {
      expect failed_with(run_as("studio", "mute {name}"), "no such station")
      expect failed_with(run_as("studio", "unmute {name}"), "no such station")
    }

    // The commands stop at their query, so these orders are sent directly.
    order = Order { mutes: true, serial: 0 }
    expect ask("oslo", :order_muting("lima", order)) == Reply.refused(:not_allowed)
    for name in [Name("nobody"), "studio"] {
      expect ask("studio", :order_muting(name, order)) == Reply.refused(:no_such_station)
    }

    expect is_muted("oslo") and not is_muted("lima")
  })
}

test "no replay undoes a later mute or unmute, even after a power failure" {
  with_server(() => {
    var overheard = List<List<u8>>()
    for command in [each("mute", "unmute"), each("mute", "unmute"), each("mute", "unmute")] {
      (result, datagrams_sent) = run_overheard("studio", "{command} oslo")
      expect result == printed("")
      overheard.append(datagrams_sent)
      power_loss()
      start([])
      for datagram in overheard {
        expect not send("stranger", datagram).is_empty()
        expect is_muted("oslo") == (command == "mute")
      }
    }
  })
}

test "of two orders that arrive at once with one serial number, one is carried out" {
  with_server(() => {
    replies = simulate(only: [], () => tasks.map([true, false], mutes => {
      ask_by_route("route-{mutes}", "studio", :order_muting("oslo", Order { mutes, serial: 0 }))
    }))

    muting = Muting { is_muted: is_muted("oslo"), serial: 1 }
    expect replies.all(reply => reply == Reply.muting(muting))
  })
}

test "mute orders again if an unmute took its number, but not if a later one overruled it" {
  without_server(() => {
    beaten = [muting_reply(false, 4), muting_reply(false, 5), muting_reply(true, 6)]
    expect run_against("mute oslo", beaten) == printed("")
    overruled = [muting_reply(false, 4), muting_reply(false, 6)]
    expect run_against("mute oslo", overruled) == printed("")
  })
}

test "whatever fails, a mute that succeeded is kept" {
  with_server(() => {
    result = simulate(() => run_as("studio", "mute oslo"))
    power_loss()
    start([])
    expect result.exit_code != 0 or is_muted("oslo")
  })
}
