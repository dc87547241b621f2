// The receptions of one block, and the rule that each gets one vote.
import server/store
import ./frames { Signal }
import ./keys { Name }

// Only a station's latest broadcasts of a block are kept. So a box can't grow without end, and no
// station can fill it and shut the others out.
const broadcasts_kept = 8

// The broadcaster numbers its broadcasts in rising order. A station hears a block once in each.
pub type BroadcastNumber = u32

pub data Source { station: Name, broadcast: BroadcastNumber }
pub data Reception { source: Source, signal: Signal }

pub type Admission = counted | duplicate | stale

pub type BallotBox {
  // This outlasts the vote, so that a reception isn't counted again afterwards.
  pub readonly sources: List<Source> = [],
  pub readonly voters: List<Reception> = [],
}

pub BallotBox is store.Row

pub fn BallotBox.new() -> BallotBox { BallotBox {} }

pub fn BallotBox.admit(edit self, reception: Reception) -> Admission {
  source = reception.source
  if @sources.has(source) { return :duplicate }

  // The same errors with the same confidences are the same reception, under whatever name.
  if @voters.any(voter => voter.signal == reception.signal) { return :duplicate }

  own = @sources.filter(other => other.station == source.station)
  if own.size >= broadcasts_kept and own.min_by(other => other.broadcast) is some(oldest) {
    // One that's older than all of these may have been counted and then dropped.
    if source.broadcast < oldest.broadcast { return :stale }
    @sources.retain(other => other != oldest)
    @voters.retain(voter => voter.source != oldest)
  }

  @sources.push(source)
  @voters.push(reception)
  :counted
}

// Takes the voters out to be graded, once the block is accepted.
pub fn BallotBox.empty(edit self) -> List<Reception> { replace(edit @voters, []) }
