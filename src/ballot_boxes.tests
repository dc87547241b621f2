import ./frames

const address: Address = (7, 0)

// This is noise, which no flips can mend.
fn reception(station: Name, broadcast: BroadcastNumber, byte: u8) -> Reception {
  signal = Signal { frame: List.filled(9, byte), confidence: List.filled(9, u8(200)) }
  Reception { label: Label { station, broadcast }, signal }
}

test "a station has one vote for each broadcast, and a later bad copy doesn't get it" {
  var box = BallotBox()
  expect box.admit(address, reception("oslo", 2, 'a')) == :counted
  expect box.admit(address, reception("oslo", 2, each('a', 'b'))) == :duplicate
  expect box.admit(address, reception("oslo", 1, 'c')) == :counted
  expect box.admit(address, reception("lima", 2, 'd')) == :counted
  expect box.voters.map(voter => voter.signal.frame[0]) == ['a', 'c', 'd']
}

test "a good copy takes the place of the one that's waiting under its label" {
  var box = BallotBox()
  for next in [reception("oslo", 1, 'a'), reception("oslo", 2, 'b'), reception("lima", 1, 'c')] {
    expect box.admit(address, next) == :counted
  }

  var good = reception("oslo", 2, 'd')
  good.signal.frame = frames.encode(address, "d")
  expect box.admit(address, good) == :counted
  expect box.empty() == [reception("oslo", 1, 'a'), good, reception("lima", 1, 'c')]
  expect box.admit(address, good) == :duplicate
}

test "the same signal under another label gets no second vote" {
  var box = BallotBox()
  expect box.admit(address, reception("oslo", 1, 'a')) == :counted
  expect box.admit(address, reception(each("oslo", "lima"), 2, 'a')) == :duplicate
}

test "a station's ninth broadcast replaces its oldest, which can't come back" {
  var box = BallotBox()
  expect box.admit(address, reception("lima", 1, 'z')) == :counted
  for broadcast in [3, 1, 2, 4, 5, 6, 7, 8, 9] {
    expect box.admit(address, reception("oslo", u32(broadcast), u8(broadcast))) == :counted
  }

  expect box.admit(address, reception("oslo", 1, 1)) == :stale
  expect box.voters.map(voter => voter.signal.frame[0]) == ['z', 3, 2, 4, 5, 6, 7, 8, 9]
}

type Broadcast = u32 where it < 12
type Step = oslo(Broadcast, u8) | lima(Broadcast, u8) | empty

test "no reception is counted twice, in any order of events" (steps: List<Step>) {
  var box = BallotBox(), counted = Set<Label>()

  // This run of broadcasts fills one station's share, which the drawn steps seldom do.
  filling = List.filled_by(9, i => Step.oslo(u32(i + 1), u8(100 + i)))
  for step in steps + filling + steps + filling {
    next = match step {
      :oslo(broadcast, byte) => reception("oslo", broadcast, byte)
      :lima(broadcast, byte) => reception("lima", broadcast, byte)
      :empty => {
        _ = box.empty()
        continue
      }
    }

    if box.admit(address, next) is :counted { expect counted.add(next.label) }
    expect box.labels.count(label => label.station == "oslo") <= 8
  }
}
