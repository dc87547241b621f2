// What each caller, and a stranger, can make the server do or say.
import server/scenarios { checkpoint, start, write_file }
import ../envelopes
import ../frames
import ../keys { Key, Name }
import ../main { with_server }
import ../messages { Reply, Request }
import ../mutings { Order }
import ../testing/callers { broadcaster, key_of, keys_file, studio_and }
import ../testing/requests { announce, ask, ask_in_bytes, forward, repeats, send }
import ../testing/samples { announcement_of, news, news_copy, news_line, signal_of }
import ../testing/shell { failed_with, run_as }
import ../testing/stand_ins { run_overheard }
import ../wire

with scenarios

// ## Roles and signatures

test "a station can't announce, and a stranger gets no reply" {
  with_server(() => {
    request = Request.announce(7, announcement_of("False news"))
    expect ask("oslo", request) == Reply.refused(:not_allowed)

    body = wire.encode_request(request)
    expect send("oslo", envelopes.seal_request("studio", key_of("oslo"), 0, body)).is_empty()
    expect send("stranger", body).is_empty()
    expect announce() == Reply.done
  })
}

test "only the broadcaster can remove a bulletin" {
  with_server(() => {
    expect announce("One block") == Reply.done
    signal = signal_of(frames.encode((7, 0), "One block"), confidence: 9)
    expect ask("oslo", :forward((7, 0), 1, signal)) == Reply.received(:completed)
    expect ask("oslo", :remove(7)) == Reply.refused(:not_allowed)
    expect ask("studio", :remove(7)) == Reply.done
    expect ask("studio", :get_block((7, 0))) == Reply.refused(:removed)
  })
}

test "a station that signs in another's name neither casts nor uses up that one's vote" {
  with_server(() => {
    expect announce() == Reply.done
    body = wire.encode_request(:forward((7, 0), 1, news_copy(0)))
    expect send("oslo", envelopes.seal_request("lima", key_of("oslo"), 0, body)).is_empty()
    expect repeats() == Reply.repeats([0, 1, 2])
    expect forward("lima", 0) == Reply.received(:resolved)
    expect ask("studio", :stations(none)) is some(:stations([only])) and only.name == "lima"
  })
}

// ## Replays

test "a stranger can't remove a bulletin by replaying a removal from before it was announced" {
  with_server(() => {
    (result, overheard) = run_overheard("studio", "remove 7")
    expect failed_with(result, "hasn't been announced")
    expect announce() == Reply.done
    for datagram in overheard { _ = send("stranger", datagram) }
    expect repeats() == Reply.repeats([0, 1, 2])
  })
}

test "a command that's run too early sends nothing that can change the bulletin later" {
  with_server(() => {
    caller = each(Name("studio"), "oslo")
    arguments = each("remove 7", "forward 7 1", "status 7", "repeats 7", "fetch 7 --out copy")
    (result, overheard) = run_overheard(caller, arguments, news_line(0, inverted_bytes: [9]))
    expect result.exit_code == 1 and not overheard.is_empty()
    expect announce() == Reply.done
    for datagram in overheard { _ = send("stranger", datagram) }

    expect repeats() == Reply.repeats([0, 1, 2])
    expect forward("oslo", 0) == Reply.received(:resolved)
  })
}

// ## Replies

test "a request that can't be read is refused" {
  with_server(() => { expect ask_in_bytes("studio", "A1") is some(['x', 1]) })
}

test "a short query can't draw a long reply" {
  with_server(() => {
    expect announce("a".repeat(8192)) == Reply.done
    expect ask_in_bytes("oslo", ['R', 0, 0, 0, 7, 0, 0]) is some(['x', 10])
    expect repeats() is some(:repeats(numbers)) and numbers.size == 512
  })
}

test "a broadcaster with the shortest name leaves room for each reply" {
  with_server(studio_and(["s"]) + [broadcaster("b")], () => {
    expect announce() == Reply.done
    for command in ["recount 7", "mute s", "unmute s", "forget s"] {
      expect run_as("b", command).stderr == ""
    }
  })
}

// All that Oslo is sent for a request of each kind, and for forgeries, while Lima has this key.
fn sent_to_oslo(limas_key: Key) -> List<List<u8>> {
  scenarios.kill()
  write_file("keys", keys_file().replace(key_of("lima"), limas_key))
  start([])
  requests = [
    Request.announce(7, announcement_of(news)),
    :remove(7),
    :forward((7, 0), 1, news_copy(0)),
    :forward((8, 0), 1, news_copy(0)),
    :repeats(7, 0),
    :status(7),
    :get_block((7, 0)),
    :stations(none),
    :stations("lima"),
    :muted(none),
    :recount(7, 0),
    :get_muting("lima"),
    :order_muting("lima", Order { mutes: true, serial: 0 }),
    :forget("lima", 0),
  ]
  var replies = List<List<u8>>()
  for body in requests.map(request => wire.encode_request(request))
      + [['?'], ['R', 0, 0, 0, 7, 0, 0]] {
    for name in ["oslo", "lima", "nobody"] {
      replies.push(send("oslo", envelopes.seal_request(Name(name), key_of("oslo"), 0, body)))
    }
  }

  replies
}

test "nothing that a station is sent depends on another's key, or holds its own" {
  with_server(() => {
    since = checkpoint()
    expect announce() == Reply.done
    expect forward("oslo", 0) == Reply.received(:resolved)
    expect forward("lima", 0) == Reply.received(:late)
    replies = sent_to_oslo(key_of("lima"))
    expect replies.count(reply => not reply.is_empty()) == 16
    expect replies == sent_to_oslo("quite-another-secret-of-another-length")
    expect not replies.any(reply => reply.contains("secret")) and not since.was_logged("secret")
  })
}
