fn reception(station: Name, broadcast: BroadcastNumber, byte: u8) -> Reception {
  signal = Signal { frame: List.filled(9, byte), confidence: List.filled(9, u8(200)) }
  Reception { source: Source { station, broadcast }, signal }
}

test "a station has one vote for each broadcast, and its first copy stands" {
  var box = BallotBox()
  expect box.admit(reception("oslo", 2, 'a')) == :counted
  expect box.admit(reception("oslo", 2, each('a', 'b'))) == :duplicate
  expect box.admit(reception("oslo", 1, 'c')) == :counted
  expect box.admit(reception("lima", 2, 'd')) == :counted
  expect box.voters.map(voter => voter.signal.frame[0]) == ['a', 'c', 'd']
}

test "the same signal under another label gets no second vote" {
  var box = BallotBox()
  expect box.admit(reception("oslo", 1, 'a')) == :counted
  expect box.admit(reception(each("oslo", "lima"), 2, 'a')) == :duplicate
}

test "a station's ninth broadcast replaces its oldest, which can't come back" {
  var box = BallotBox()
  expect box.admit(reception("lima", 1, 'z')) == :counted
  for broadcast in [3, 1, 2, 4, 5, 6, 7, 8, 9] {
    expect box.admit(reception("oslo", u32(broadcast), u8(broadcast))) == :counted
  }

  expect box.admit(reception("oslo", 1, 1)) == :stale
  expect box.voters.map(voter => voter.signal.frame[0]) == ['z', 3, 2, 4, 5, 6, 7, 8, 9]
}

type Broadcast = u32 where it < 12
type Step = oslo(Broadcast, u8) | lima(Broadcast, u8) | empty

test "no reception is counted twice, in any order of events" (steps: List<Step>) {
  var box = BallotBox(), counted = Set<Source>()

  // This run of broadcasts fills one station's share, which the drawn steps seldom do.
  filling = List.filled_by(9, i => Step.oslo(u32(i + 1), u8(100 + i)))
  for step in steps + filling + steps + filling {
    next = match step {
      :oslo(broadcast, byte) => reception("oslo", broadcast, byte)
      :lima(broadcast, byte) => reception("lima", broadcast, byte)
      :empty => {
        _ = box.empty()
        continue
      }
    }

    if box.admit(next) is :counted { expect counted.add(next.source) }
    expect box.sources.count(source => source.station == "oslo") <= 8
  }
}
