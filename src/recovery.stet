// Recovers a block from its damaged copies.
import ./ballot_boxes { Reception }
import ./flips
import ./frames { Address, Frame, Signal }
import ./vote { Ballot, Guess, Weight }

// `voters` includes the newest copy. That's tried alone first, so that bad copies can't outvote a
// good one.
pub fn recover(address: Address, newest: Signal, voters: [Reception]) -> Frame? {
  if flips.mend(address, taken_alone(newest)) is some(frame) { return frame }
  ballots = voters.map(voter => ballot_of(voter.signal))
  flips.mend(address, vote.count(ballots, newest.frame.size))
}

fn taken_alone(signal: Signal) -> Guess {
  certainty = List.filled_by(8 * signal.frame.size, bit => Int(signal.confidence[bit / 8]))
  Guess { frame: signal.frame, certainty }
}

fn ballot_of(signal: Signal) -> Ballot {
  Ballot { frame: signal.frame, weights: signal.confidence.map(confidence => Weight(confidence)) }
}
