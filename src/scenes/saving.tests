// What the server keeps through crashes, power failures and faults of the disk.
import server/scenarios { power_loss, set_disk_fault, start, udp_connect_to, write_bytes }
import ../envelopes
import ../main { with_server }
import ../messages { Reply }
import ../testing/callers { key_of, server_port }
import ../testing/requests { announce, ask, forward, forward_damaged, repeats }
import ../testing/samples { announcement_of, news, news_copy }
import ../wire

with scenarios

test "a change that can't be saved isn't confirmed" {
  with_server(() => {
    set_disk_fault(:full)
    expect announce("Other news") == Reply.refused(:try_later)
    set_disk_fault(:ok)
    expect announce() == Reply.done
  })
}

test "an announcement can be repeated but not changed, even after a power failure" {
  with_server(() => {
    expect announce() == Reply.done
    power_loss()
    start([])
    expect announce("Other news") == Reply.refused(:id_in_use)
    expect announce() == Reply.done
  })
}

test "whatever fails, a confirmed announcement or removal is kept" {
  with_server(() => {
    expect announce() == Reply.done
    (announced, removed) = simulate(() => {
      (ask("studio", :announce(8, announcement_of("Calm"))), ask("studio", :remove(7)))
    })

    power_loss()
    start([])
    expect announced != Reply.done or ask("studio", :repeats(8, 0)) == Reply.repeats([0])
    expect repeats() == Reply.refused(:removed)
      or (removed != Reply.done and repeats() == Reply.repeats([0, 1, 2]))
  })
}

test "whatever fails, a confirmed vote is kept, and a retry doesn't count it again" {
  with_server(() => {
    expect announce() == Reply.done
    expect forward_damaged(0, 0) == Reply.received(:waiting)
    first = simulate(() => forward_damaged(1, 0))

    retry = forward_damaged(1, 0)
    was_confirmed = first == Reply.received(:waiting)
    expect retry == Reply.received(:duplicate)
      or (not was_confirmed and retry == Reply.received(:waiting))

    power_loss()
    start([])
    expect forward_damaged(2, 0) == Reply.received(:resolved)
  })
}

test "a refusal that the network delivers twice isn't taken for the retry's reply" {
  with_server(() => {
    expect announce() == Reply.done
    expect forward_damaged(0, 0) == Reply.received(:waiting)
    faults = "error(Disk.write_at, 1, failed(other)), repeated(datagram, 2)"
    expect simulate(replay: faults, () => forward_damaged(1, 0)) == Reply.refused(:try_later)
    expect forward_damaged(1, 0) == Reply.received(:waiting)
  })
}

test "a retry isn't called a duplicate until the first copy is on disk" {
  with_server(() => {
    expect announce() == Reply.done
    body = wire.encode_request(:forward((7, 0), 1, news_copy(0)))
    datagram = envelopes.seal_request("oslo", key_of("oslo"), 0, body)
    udp_connect_to("oslo", server_port)
    set_disk_fault(:slow(2s))
    for _ in 0..3 {
      expect write_bytes("oslo", datagram, 250ms).bytes().is_empty()
    }

    expect not write_bytes("oslo", [], 10s).bytes().is_empty()
  })
}

test "whatever fails, the last block and the bulletin are accepted together" {
  with_server(() => {
    expect announce() == Reply.done
    for number in 0..u16(2) { expect forward("oslo", number) == Reply.received(:resolved) }
    reply = simulate(() => forward("oslo", 2))

    read = ask("studio", :get_block((7, 2)))
    if repeats() == Reply.repeats([]) {
      expect read is some(:payload(bytes)) and bytes == "aters."
    } else {
      expect reply != Reply.received(:completed) and read == Reply.refused(:incomplete)
    }
  })
}

test "whatever fails, a restart takes back every block or none" {
  with_server(() => {
    expect announce(news.upper_ascii()) == Reply.done
    for number in 0..u16(2) { expect forward("oslo", number) == Reply.received(:resolved) }
    reply = simulate(() => forward("oslo", 2))

    power_loss()
    start([])
    has_restarted = repeats() == Reply.repeats([0, 1, 2])
    expect has_restarted
      or (reply != Reply.received(:restarted) and repeats() == Reply.repeats([2]))
    expect forward("oslo", 2) == Reply.received(if has_restarted { :duplicate } else { :restarted })

    // The first round's rows are still on disk, and mustn't count in the second.
    expect forward("lima", 1) == Reply.received(:resolved)
    power_loss()
    start([])
    expect repeats() == Reply.repeats([0, 2])
    expect ask("studio", :status(7)) is some(:status(status))
      and (status.restarts, status.accepted_blocks) == (1, 1)
  })
}

test "what's been learned about the stations survives a power failure" {
  with_server(() => {
    expect announce() == Reply.done
    expect forward_damaged(0, 0) == Reply.received(:waiting)
    expect forward("lima", 0) == Reply.received(:resolved)
    power_loss()
    start([])
    expect ask("studio", :stations(none)) is some(:stations([lima, oslo]))
      and (lima.name, lima.totals.bits, lima.totals.wrong) == ("lima", 192, 0)
      and (oslo.name, oslo.totals.bits, oslo.totals.wrong) == ("oslo", 192, 40)
  })
}
