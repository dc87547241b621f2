fn ballot(byte: u8, weight: Weight) -> Ballot {
  Ballot { frame: List.filled(9, byte), weights: List.filled(9, weight) }
}

test "the vote is by bit, so it can give a byte that nobody heard" {
  guess = count([ballot(0b110, 1), ballot(0b101, 1), ballot(0b011, 1)], 9)
  expect guess.frame[8] == 0b111
  expect guess.certainty[64..] == [3, 3, 3, 3, 3, 1, 1, 1]
}

test "one sure copy outweighs two doubtful ones" {
  expect count([ballot('a', 4), ballot('z', 9), ballot('a', 4)], 9).frame[0] == 'z'
}

test "each byte has a weight of its own" {
  var faded = ballot('a', 9)
  faded.weights[2] = 1
  expect count([faded, ballot('z', 5)], 9).frame == "aazaaaaaa"
}

test "a tie has no certainty" {
  guess = count([ballot(0x80, 5), ballot(0x00, 5)], 9)
  expect guess.frame[0] == 0 and guess.certainty[..2] == [0, 10]
}

test "the order of the ballots doesn't matter" (votes: List<(u8, Weight)>) {
  ballots = votes.map(((byte, weight)) => ballot(byte, weight))
  expect count(ballots, 9) == count(ballots.reversed(), 9)
}

test "taking ballots out is the same as never counting them" (votes: List<(u8, Weight)>) {
  ballots = (votes + votes.map(((byte, weight)) => (~byte, weight))).map(
    ((byte, weight)) => ballot(byte, weight)
  )
  for kept in 0..=ballots.size {
    expect count(ballots, 9).without(ballots[kept..]) == count(ballots[..kept], 9)
  }
}
