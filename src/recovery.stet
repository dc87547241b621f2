// Recovers a block from its damaged copies.
import ./flips
import ./frames { Address, Frame, Signal }
import ./vote { Ballot, Guess }

// `ballots` includes the newest copy. That's tried alone first, so that bad copies can't outvote a
// good one.
pub fn recover(address: Address, newest: Signal, ballots: [Ballot]) -> Frame? {
  claim if result is some(frame) { frames.passes(address, frame) }
  claim if frames.passes(address, newest.frame) { result is some(frame) and frame == newest.frame }

  // Unless the newest copy can be mended alone, the vote of just these ballots decides.
  claim if flips.mend(address, taken_alone(newest)) is none {
    result == flips.mend(address, vote.count(ballots, newest.frame.size))
  }

  if flips.mend(address, taken_alone(newest)) is some(frame) { return frame }
  flips.mend(address, vote.count(ballots, newest.frame.size))
}

// Whether a copy passes its checksum by itself, as heard or with flips.
pub fn passes_alone(address: Address, signal: Signal) -> Bool {
  claim if frames.passes(address, signal.frame) { result }

  flips.mend(address, taken_alone(signal)) is not none
}

fn taken_alone(signal: Signal) -> Guess {
  certainty = List.filled_by(8 * signal.frame.size, bit => Int(signal.confidence[bit / 8]))
  Guess { frame: signal.frame, certainty }
}
