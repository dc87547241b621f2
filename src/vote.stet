// The weighted vote on each bit of a frame.
import ./frames { Frame }

pub type Weight = u16

// One copy of a frame, and how much say it has in each byte.
pub data Ballot { frame: Frame, weights: List<Weight> } where weights.size == frame.size

// A best guess at a frame. `certainty` has a number for each bit, which is lower for more doubt.
pub data Guess { frame: Frame, certainty: List<Int> } where certainty.size == 8 * frame.size

// A tie gives a 0, with no certainty at all.
pub fn count(ballots: [Ballot], size: frames.FrameSize) -> Guess {
  require ballots.all(ballot => ballot.frame.size == size)
  claim result.frame.size == size
  claim every bit in 0..8 * size {
    frames.has_bit(result.frame, bit) == (margin(ballots, bit) > 0)
      and result.certainty[bit] == margin(ballots, bit).abs()
  }

  var frame = List.filled(size, u8(0)), certainty = List<Int>()
  for bit in 0..8 * size {
    invariant every other in 0..8 * size {
      frames.has_bit(frame, other) == (other < bit and margin(ballots, other) > 0)
    }

    lead = ballots.sum(ballot => ballot.support(bit))
    prove lead == margin(ballots, bit)
    if lead > 0 { frames.flip(edit frame, bit) }
    certainty.push(lead.abs())
  }

  Guess { frame, certainty }
}

// Takes some ballots back out of a count. Counting the rest afresh for each station that's left out
// would take time in proportion to the square of their number.
pub fn Guess.without(self, ballots: [Ballot]) -> Guess {
  require ballots.all(ballot => ballot.frame.size == @frame.size)
  claim result.frame.size == @frame.size
  claim every bit in 0..8 * @frame.size {
    rest = @margin(bit) - margin(ballots, bit)
    frames.has_bit(result.frame, bit) == (rest > 0) and result.certainty[bit] == rest.abs()
  }

  var frame = List.filled(@frame.size, u8(0)), certainty = List<Int>()
  for bit, amount in @certainty {
    invariant every other in 0..8 * @frame.size {
      frames.has_bit(frame, other) == (other < bit and @margin(other) > margin(ballots, other))
    }

    whole = if frames.is_set(@frame, bit) { amount } else { -amount }
    lead = whole - ballots.sum(ballot => ballot.support(bit))
    prove lead == @margin(bit) - margin(ballots, bit)
    if lead > 0 { frames.flip(edit frame, bit) }
    certainty.push(lead.abs())
  }

  Guess { frame, certainty }
}

// The weight of the ballots that say 1, less the weight of those that say 0. Each counts once.
spec fn margin(ballots: [Ballot], bit: Int) -> Int {
  ballots.sum(ballot => {
    weight = Int(ballot.weights.get(bit / 8) else 0)
    if frames.has_bit(ballot.frame, bit) { weight } else { -weight }
  })
}

// The margin that a guess was made from.
spec fn Guess.margin(self, bit: Int) -> Int {
  amount = @certainty.get(bit) else 0
  if frames.has_bit(@frame, bit) { amount } else { -amount }
}

// This is positive if the ballot says that the bit is a 1, and negative if it says 0.
fn Ballot.support(self, bit: Size) -> Int {
  weight = Int(@weights[bit / 8])
  if frames.is_set(@frame, bit) { weight } else { -weight }
}
