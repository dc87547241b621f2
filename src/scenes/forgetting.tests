// `forget`.
import tasks
import server/scenarios { power_loss, start }
import ../keys { Name }
import ../main { with_server }
import ../messages { Reply }
import ../testing/requests { announce, ask, forward_letters, forward_perfect, repeats, send }
import ../testing/samples { bad_stations, letters }
import ../testing/shell { failed_with, printed, recount, run_as, station_lines }
import ../testing/stand_ins { lose_reply_to, run_overheard, run_relayed }

with scenarios

const perfect_oslo = "oslo: 1 graded, 0.00% of bits wrong"

fn forget(station: Name) { expect run_as("studio", "forget {station}") == printed("") }

// Runs `forget quito`, and does something else before its first order is answered. Either that
// order is held up meanwhile, or it's carried out and its reply is lost.
fn forget_around(is_held_up: Bool, meanwhile: fn()) {
  var request_count = 0
  result = run_relayed("studio", "forget quito", datagram => {
    request_count += 1
    if request_count != 2 { return }  // The first order follows one query.
    if not is_held_up { lose_reply_to(datagram) }
    meanwhile()
  })

  expect result == printed("") and request_count >= 2
}

fn discredit_quito() {
  expect announce(letters) == Reply.done
  forward_perfect("oslo", (7, 0))
  forward_letters(["quito"], (7, 0), :late)
}

test "a forgotten station isn't listed, even after a crash, and its totals begin from nothing" {
  with_server(() => {
    discredit_quito()
    expect station_lines() == [perfect_oslo, "quito: 1 graded, 100.00% of bits wrong"]
    forget("quito")
    scenarios.kill()
    start([])
    expect station_lines() == [perfect_oslo]
    expect repeats() == Reply.repeats([1, 2])
    forward_perfect("quito", (7, 1))
    expect station_lines() == [perfect_oslo, "quito: 1 graded, 0.00% of bits wrong"]
  })
}

test "a forgotten station is believed again" {
  with_server(() => {
    discredit_quito()
    forward_letters(["quito", "oslo"], (7, 1))
    forward_letters(["lima"], (7, 1), :resolved)
    is_forgotten = each(true, false)
    if is_forgotten { forget("quito") }
    forward_letters(["quito", "oslo"], (7, 2))
    forward_letters(["lima"], (7, 2), if is_forgotten { :waiting } else { :completed })
  })
}

test "forgetting a station unmutes it, and no other" {
  with_server(() => {
    expect announce(letters) == Reply.done
    for station in bad_stations { expect run_as("studio", "mute {station}") == printed("") }
    forget("quito")
    expect station_lines() == ["rome: 0 graded, nothing heard, muted"]
    forward_letters(["quito", "oslo", "lima"], (7, 0))
  })
}

test "forgetting takes no vote, and leaves the waiting copies to have their say and be graded" {
  with_server(() => {
    expect announce(letters) == Reply.done
    expect run_as("studio", "mute oslo") == printed("")
    forward_letters(["oslo", "lima"], (7, 0))
    forget("oslo")
    expect station_lines().is_empty()
    expect repeats() == Reply.repeats([0, 1, 2])
    expect recount() == printed("1 resolved, 2 left\n")
    expect station_lines()
      == ["lima: 1 graded, 4.17% of bits wrong", "oslo: 1 graded, 4.17% of bits wrong"]
  })
}

test "a station that has sent nothing can be forgotten twice, and then muted" {
  with_server(() => {
    expect announce(letters) == Reply.done
    for _ in 0..2 { forget("rome") }
    expect station_lines().is_empty()
    expect run_as("studio", "mute rome") == printed("")
    expect station_lines() == ["rome: 0 graded, nothing heard, muted"]
  })
}

test "only the broadcaster can forget, and only a station" {
  with_server(() => {
    expect announce(letters) == Reply.done
    forward_perfect("oslo", (7, 0))
    expect failed_with(run_as("oslo", "forget oslo"), "role doesn't allow")
    for name in ["nobody", "studio", "Oslo", "n".repeat(33)] {
      expect failed_with(run_as("studio", "forget {name}"), "no such station")
    }

    // The command stops at its query, so these orders are sent directly.
    expect ask("oslo", :forget("oslo", 0)) == Reply.refused(:not_allowed)
    for name in [Name("nobody"), "studio"] {
      expect ask("studio", :forget(name, 0)) == Reply.refused(:no_such_station)
    }

    expect station_lines() == [perfect_oslo]
  })
}

test "no replay wipes a new record, or undoes a later mute or forget, even after a power failure" {
  with_server(() => {
    discredit_quito()
    (first, muting) = run_overheard("studio", "mute quito")
    (second, forgetting) = run_overheard("studio", "forget quito")
    expect first == printed("") and second == printed("")
    forward_perfect("quito", (7, 1))
    is_muted_again = each(true, false)
    if is_muted_again { expect run_as("studio", "mute quito") == printed("") }
    power_loss()
    start([])

    line = "quito: 1 graded, 0.00% of bits wrong{if is_muted_again { ", muted" } else { "" }}"
    for datagram in muting + forgetting {
      expect not send("stranger", datagram).is_empty()
      expect station_lines() == [perfect_oslo, line]
    }
  })
}

test "forget orders again if a mute or an unmute took its number" {
  with_server(() => {
    discredit_quito()
    command = each("mute quito", "unmute quito")
    forget_around(is_held_up: true, () => { expect run_as("studio", command) == printed("") })
    expect station_lines() == [perfect_oslo]
  })
}

test "forget doesn't order again once it or another has wiped the record" {
  with_server(() => {
    discredit_quito()
    is_held_up = each(true, false)
    forget_around(is_held_up, () => {
      if is_held_up { forget("quito") }
      forward_perfect("quito", (7, 1))
      expect run_as("studio", "mute quito") == printed("")
    })

    expect station_lines() == [perfect_oslo, "quito: 1 graded, 0.00% of bits wrong, muted"]
  })
}

test "a forget, a mute and a station that act at once all succeed, and the old record is gone" {
  with_server(() => {
    discredit_quito()
    (forgetting, muting, _) = simulate(
      only: [],
      () => tasks.all(
        () => run_as("studio", "forget quito"),
        () => run_as("studio", "mute quito"),
        () => forward_perfect("quito", (7, 1)),
      ),
    )

    expect forgetting == printed("") and muting == printed("")
    expect ask("studio", :get_muting("quito")) is some(:muting(after)) and after.serial == 2
    expect ask("studio", :stations(none)) is some(:stations(standings))
      and standings.all(row => row.totals.copies == 1 and row.totals.wrong == 0)
  })
}

test "whatever fails, a forget is whole or not at all, and is kept if it succeeded" {
  with_server(() => {
    discredit_quito()
    expect run_as("studio", "mute quito") == printed("")
    before = station_lines()
    result = simulate(() => run_as("studio", "forget quito"))
    power_loss()
    start([])
    after = station_lines()
    expect after == [perfect_oslo] or (result.exit_code != 0 and after == before)
  })
}
