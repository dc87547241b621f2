// The receptions of one block, and the rule that each gets one vote.
import server/store
import ./frames { Address, Signal }
import ./keys { Name }
import ./recovery

// Only a station's latest broadcasts of a block are kept. So a box can't grow without end, and no
// station can fill it and shut the others out.
const broadcasts_kept = 8

// The broadcaster numbers its broadcasts in rising order. A station hears a block once in each.
pub type BroadcastNumber = u32

// Which of a block's copies this is. The pages count the block as part of its label too.
pub data Label { station: Name, broadcast: BroadcastNumber }

pub data Reception { label: Label, signal: Signal }

pub Reception is store.Row { label as "source" }

pub type Admission = counted | duplicate | stale

pub type BallotBox {
  // This outlasts the vote, so that a reception isn't counted again afterwards.
  pub readonly labels: List<Label> = [],
  pub readonly voters: List<Reception> = [],
}
  // No reception is in the vote twice, whether under one name or two.
  // allow(slow-guard): a box has at most eight receptions for each station in the keys file
  claim every i in 0..@voters.size {
    every j in 0..i {
      @voters[i].label != @voters[j].label and @voters[i].signal != @voters[j].signal
    }
  }
  // allow(slow-guard): as above
  claim every voter in @voters { @labels.has(voter.label) }

pub BallotBox is store.Row { labels as "sources" }

// A label is spent if it's on the list, or the list has eight later ones from the same station.
pub spec fn BallotBox.is_spent(self, label: Label) -> Bool { is_spent_in(label, @labels) }

spec fn is_spent_in(label: Label, labels: [Label]) -> Bool {
  labels.has(label) or later_count(label, labels) >= 8
}

spec fn later_count(label: Label, labels: [Label]) -> Int {
  labels.count(other => other.station == label.station and other.broadcast > label.broadcast)
}

// Whether a copy under this label is in the vote.
pub spec fn BallotBox.is_waiting(self, label: Label) -> Bool {
  any voter in @voters { voter.label == label }
}

pub fn BallotBox.new() -> BallotBox { BallotBox {} }

pub fn BallotBox.admit(edit self, address: Address, reception: Reception) -> Admission {
  spec replaces =
    old @is_waiting(reception.label) and recovery.passes_alone(address, reception.signal)

  // Counting a reception spends its label for good. A spent label is counted again only for a
  // good copy that replaces the one that's waiting.
  claim if result is :counted { @is_spent(reception.label) and @voters.has(reception) }
  claim every other: Label {
    if old @is_spent(other) { @is_spent(other) }
  }

  claim if old @is_spent(reception.label) and not replaces { result is not :counted }
  claim if result is not :counted { identical(self, old self) }

  // Anything else is counted, unless the same copy is in the vote.
  claim if result is not :counted {
    (old @is_spent(reception.label) and not replaces)
      or any voter in old @voters { voter.signal == reception.signal }
  }

  // Nothing else joins the vote, and a voter leaves only for a good copy under its own label, or
  // for its own station's later broadcasts.
  claim every voter in @voters { voter == reception or (old @voters).has(voter) }
  claim every voter in old @voters {
    @voters.has(voter)
      or (voter.label == reception.label and replaces)
      or (voter.label.station == reception.label.station
        and later_count(voter.label, old @labels + [reception.label]) >= 8)
  }

  // No station can use up another's vote.
  claim every other: Label {
    other.station == reception.label.station or @is_spent(other) == old @is_spent(other)
  }

  // The same errors with the same confidences are the same reception, under whatever name.
  if @voters.any(voter => voter.signal == reception.signal) { return :duplicate }

  // The copy that's waiting under this label may be another block's, whose number was misread.
  label = reception.label
  if @labels.has(label) {
    at = @voters.find_where(voter => voter.label == label) else return :duplicate
    if not recovery.passes_alone(address, reception.signal) { return :duplicate }
    @voters[at] = reception
    return :counted
  }

  // It may have been counted and then dropped.
  if is_stale(label, @labels) { return :stale }

  @labels.push(label)
  @voters.push(reception)
  stale = @labels.find_where(other => other.station == label.station and is_stale(other, @labels))
  if stale is some(index) {
    spec before = @labels
    dropped = @labels.remove(index)
    @voters.retain(voter => voter.label != dropped)
    prove every other: Label {
      if is_spent_in(other, before) { is_spent_in(other, @labels) }
    } by {
      stays_spent(other, before, index)
    }
  }

  :counted
}

// The box as `admit` leaves it. This is for claims, which can't make a call that edits.
pub fn BallotBox.after_admitting(self, address: Address, reception: Reception) -> BallotBox {
  var box = copy self
  _ = box.admit(address, reception)
  box
}

fn is_stale(label: Label, labels: [Label]) -> Bool {
  later =
    labels.count(other => other.station == label.station and other.broadcast > label.broadcast)
  later >= broadcasts_kept
}

// Dropping a stale label leaves every spent label spent.
proof fn stays_spent(label: Label, labels: [Label], index: Int) {
  require 0 <= index < labels.size, later_count(labels[index], labels) >= 8
  claim if is_spent_in(label, labels) { is_spent_in(label, labels[..index] + labels[index + 1..]) }

  later_than_earlier(label, labels[index], labels[..index] + labels[index + 1..])
}

proof fn later_than_earlier(earlier: Label, later: Label, labels: [Label]) {
  claim if earlier.station == later.station and earlier.broadcast <= later.broadcast {
    later_count(earlier, labels) >= later_count(later, labels)
  }
}

// Takes the voters out to be graded, once the block is accepted.
pub fn BallotBox.empty(edit self) -> List<Reception> { replace(edit @voters, []) }
