// Recovers a block from its damaged copies.
import ./ballot_boxes { Reception }
import ./frames { Address, Frame, Signal }
import ./vote { Ballot, Weight }

// `voters` includes the newest copy. That's tried alone first, so that bad copies can't outvote a
// good one.
pub fn recover(address: Address, newest: Signal, voters: [Reception]) -> Frame? {
  if frames.passes(address, newest.frame) { return newest.frame }
  guess = vote.count(voters.map(voter => ballot_of(voter.signal)), newest.frame.size)
  if frames.passes(address, guess.frame) { guess.frame } else { none }
}

fn ballot_of(signal: Signal) -> Ballot {
  Ballot { frame: signal.frame, weights: signal.confidence.map(confidence => Weight(confidence)) }
}
