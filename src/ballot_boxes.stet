// The receptions of one block, and the rule that each gets one vote.
import server/store
import ./frames { Address, Signal }
import ./keys { Name }
import ./recovery

// Only a station's latest broadcasts of a block are kept. So a box can't grow without end, and no
// station can fill it and shut the others out.
const broadcasts_kept = 8

// The broadcaster numbers its broadcasts in rising order. A station hears a block once in each.
pub type BroadcastNumber = u32

pub data Source { station: Name, broadcast: BroadcastNumber }
pub data Reception { source: Source, signal: Signal }

pub type Admission = counted | duplicate | stale

pub type BallotBox {
  // This outlasts the vote, so that a reception isn't counted again afterwards.
  pub readonly sources: List<Source> = [],
  pub readonly voters: List<Reception> = [],
}
  // No reception is in the vote twice, whether under one name or two.
  // allow(slow-guard): a box has at most eight receptions for each station in the keys file
  claim every i in 0..@voters.size {
    every j in 0..i {
      @voters[i].source != @voters[j].source and @voters[i].signal != @voters[j].signal
    }
  }
  // allow(slow-guard): as above
  claim every voter in @voters { @sources.has(voter.source) }

pub BallotBox is store.Row

// A source is spent if it's on the list, or the list has eight later ones from the same station.
pub spec fn BallotBox.is_spent(self, source: Source) -> Bool { is_spent_in(source, @sources) }

spec fn is_spent_in(source: Source, sources: [Source]) -> Bool {
  sources.has(source) or later_count(source, sources) >= 8
}

spec fn later_count(source: Source, sources: [Source]) -> Int {
  sources.count(other => other.station == source.station and other.broadcast > source.broadcast)
}

// Whether a copy under this label is in the vote.
pub spec fn BallotBox.is_waiting(self, source: Source) -> Bool {
  any voter in @voters { voter.source == source }
}

pub fn BallotBox.new() -> BallotBox { BallotBox {} }

pub fn BallotBox.admit(edit self, address: Address, reception: Reception) -> Admission {
  spec replaces =
    old @is_waiting(reception.source) and recovery.passes_alone(address, reception.signal)

  // Counting a reception spends its source for good. A spent source is counted again only for a
  // good copy that replaces the one that's waiting.
  claim if result is :counted { @is_spent(reception.source) and @voters.has(reception) }
  claim every other: Source {
    if old @is_spent(other) { @is_spent(other) }
  }

  claim if old @is_spent(reception.source) and not replaces { result is not :counted }
  claim if result is not :counted { identical(self, old self) }

  // Anything else is counted, unless the same copy is in the vote.
  claim if result is not :counted {
    (old @is_spent(reception.source) and not replaces)
      or any voter in old @voters { voter.signal == reception.signal }
  }

  // Nothing else joins the vote, and a voter leaves only for a good copy under its own label, or
  // for its own station's later broadcasts.
  claim every voter in @voters { voter == reception or (old @voters).has(voter) }
  claim every voter in old @voters {
    @voters.has(voter)
      or (voter.source == reception.source and replaces)
      or (voter.source.station == reception.source.station
        and later_count(voter.source, old @sources + [reception.source]) >= 8)
  }

  // No station can use up another's vote.
  claim every other: Source {
    other.station == reception.source.station or @is_spent(other) == old @is_spent(other)
  }

  // The same errors with the same confidences are the same reception, under whatever name.
  if @voters.any(voter => voter.signal == reception.signal) { return :duplicate }

  // The copy that's waiting under this label may be another block's, whose number was misread.
  source = reception.source
  if @sources.has(source) {
    at = @voters.find_where(voter => voter.source == source) else return :duplicate
    if not recovery.passes_alone(address, reception.signal) { return :duplicate }
    @voters[at] = reception
    return :counted
  }

  // It may have been counted and then dropped.
  if is_outdated(source, @sources) { return :stale }

  @sources.push(source)
  @voters.push(reception)
  outdated =
    @sources.find_where(other => other.station == source.station and is_outdated(other, @sources))
  if outdated is some(index) {
    spec before = @sources
    dropped = @sources.remove(index)
    @voters.retain(voter => voter.source != dropped)
    prove every other: Source {
      if is_spent_in(other, before) { is_spent_in(other, @sources) }
    } by {
      stays_spent(other, before, index)
    }
  }

  :counted
}

// The box as `admit` leaves it. This is for claims, which can't make a call that edits.
pub fn BallotBox.after_admitting(self, address: Address, reception: Reception) -> BallotBox {
  var box = copy self
  _ = box.admit(address, reception)
  box
}

fn is_outdated(source: Source, sources: [Source]) -> Bool {
  later =
    sources.count(other => other.station == source.station and other.broadcast > source.broadcast)
  later >= broadcasts_kept
}

// Dropping an outdated source leaves every spent source spent.
proof fn stays_spent(source: Source, sources: [Source], index: Int) {
  require 0 <= index < sources.size, later_count(sources[index], sources) >= 8
  claim if is_spent_in(source, sources) {
    is_spent_in(source, sources[..index] + sources[index + 1..])
  }

  later_than_earlier(source, sources[index], sources[..index] + sources[index + 1..])
}

proof fn later_than_earlier(earlier: Source, later: Source, sources: [Source]) {
  claim if earlier.station == later.station and earlier.broadcast <= later.broadcast {
    later_count(earlier, sources) >= later_count(later, sources)
  }
}

// Takes the voters out to be graded, once the block is accepted.
pub fn BallotBox.empty(edit self) -> List<Reception> { replace(edit @voters, []) }
