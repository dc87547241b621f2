// The commands that announce a bulletin, follow it, fetch it and remove it.
import server/scenarios { checkpoint, write_file }
import ../main { with_server, without_server }
import ../messages { Reply }
import ../testing/requests { announce, forward, forward_damaged }
import ../testing/samples { news }
import ../testing/shell { failed_with, printed, run_as, station_lines }
import ../testing/stand_ins { run_against, status_reply }

with scenarios

test "the broadcaster announces a file, follows it and removes it" {
  with_server(() => {
    write_file("news", news)
    expect run_as("studio", "announce 7 news --block-size 16") == printed("")
    expect forward_damaged(0, 0) == Reply.received(:waiting)
    expect forward("lima", 0) == Reply.received(:resolved)
    expect run_as("studio", "status 7") == printed("collecting: 1 of 3 blocks\n")
    expect station_lines()
      == ["lima: 1 graded, 0.00% of bits wrong", "oslo: 1 graded, 20.83% of bits wrong"]

    for _ in 0..2 { expect run_as("studio", "remove 7") == printed("") }
    expect failed_with(run_as("studio", "status 7"), "has been removed")
  })
}

test "a file that's empty or has too many blocks can't be announced" {
  with_server(() => {
    write_file("news", "a".repeat(each(0, 65_537)))
    expect failed_with(run_as("studio", "announce 7 news --block-size 1"), "from 1 to 65536 blocks")
  })
}

test "the repeat list shrinks until the bulletin can be fetched" {
  with_server(() => {
    expect announce() == Reply.done
    expect forward("oslo", 1) == Reply.received(:resolved)
    expect run_as("studio", "repeats 7") == printed("0\n2\n")
    expect failed_with(run_as("studio", "fetch 7 --out copy"), "isn't complete")
    expect scenarios.read_file("copy") is none

    expect forward("oslo", 0) == Reply.received(:resolved)
    expect forward("oslo", 2) == Reply.received(:completed)
    expect run_as("studio", "repeats 7") == printed("")
    expect run_as("studio", "fetch 7 --out copy") == printed("")
    expect scenarios.read_file("copy") == news
  })
}

test "a repeat list of several pages is printed whole and in order" {
  with_server(() => {
    expect announce("a".repeat(16 * 1025)) == Reply.done
    expect run_as("studio", "repeats 7") == printed(List.filled_by(1025, n => "{n}\n").join(""))
  })
}

test "the repeat list is read again if the bulletin restarts meanwhile" {
  without_server(() => {
    before = status_reply(:collecting, 0)
    after = status_reply(:collecting, 1)
    replies = [before, :repeats([]), after, after, :repeats([0]), after]
    expect run_against("repeats 7", replies) == printed("0\n")
  })
}

test "a bulletin with the wrong overall checksum isn't fetched, and is repeated in full" {
  with_server(() => {
    expect announce(news.upper_ascii()) == Reply.done
    for number in 0..u16(2) { expect forward("oslo", number) == Reply.received(:resolved) }
    since = checkpoint()
    expect forward("oslo", 2) == Reply.received(:restarted)
    expect since.was_logged("bulletin 7 failed its overall checksum")
    expect failed_with(run_as("studio", "fetch 7 --out copy"), "isn't complete")
    expect run_as("studio", "repeats 7") == printed("0\n1\n2\n")
    expect run_as("studio", "status 7")
      == printed("collecting: 0 of 3 blocks\nthe overall checksum has failed 1 time\n")
  })
}

test "fetch tests the overall checksum for itself" {
  without_server(() => {
    replies = [status_reply(:complete, 0), :payload(copy "Gale".bytes)]
    expect failed_with(run_against("fetch 7 --out copy", replies), "overall checksum")
    expect scenarios.read_file("copy") is none
  })
}
