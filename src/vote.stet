// The weighted vote on each bit of a frame.
import ./frames { Frame }

pub type Weight = u16

// One copy of a frame, and how much say it has in each byte.
pub data Ballot { frame: Frame, weights: List<Weight> } where weights.size == frame.size

// A best guess at a frame. `certainty` has a number for each bit, which is lower for more doubt.
pub data Guess { frame: Frame, certainty: List<Int> } where certainty.size == 8 * frame.size

// A tie gives a 0, with no certainty at all.
pub fn count(ballots: [Ballot], size: frames.FrameSize) -> Guess {
  require ballots.all(ballot => ballot.frame.size == size)

  var frame = List.filled(size, u8(0)), certainty = List<Int>()
  for bit in 0..8 * size {
    lead = ballots.sum(ballot => ballot.support(bit))
    if lead > 0 { frames.flip(edit frame, bit) }
    certainty.push(lead.abs())
  }

  Guess { frame, certainty }
}

// This is positive if the ballot says that the bit is a 1, and negative if it says 0.
fn Ballot.support(self, bit: Size) -> Int {
  weight = Int(@weights[bit / 8])
  if frames.is_set(@frame, bit) { weight } else { -weight }
}
