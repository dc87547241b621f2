// Takes the votes on unresolved blocks again, from the copies that are waiting.
part of state

// Other requests wait while a batch runs, and only a small change fits when memory is nearly full.
const copies_per_batch = 128

// Tries the blocks from `first` on, until it has been through a batch's worth of copies.
pub fn State.recount_batch(edit self, id: BulletinId, first: Position, keyed: Set<Name>) -> Batch {
  claim if old @is_valid() { @is_valid() }
  claim before State.ballots_of(_, voters, _) { all_keyed(voters, keyed) }
  claim succeeds == old @has_bulletin(id)
  claim if succeeds { is_recount_of(old self, self, id) } else { identical(self, old self) }

  // The total shows whether anything was changed, even to a caller who missed this reply.
  claim if succeeds {
    result.recounted == @recounted(id) and @recounted(id) == old @recounted(id) + result.resolved
  }

  claim if succeeds and result.resolved == 0 { identical(self, old self) }
  claim if succeeds and old @is_complete(id) { result.resolved == 0 }

  // A batch moves the pass on, and resolves nothing just when none of its blocks can be recovered.
  claim if succeeds { result.next > first or result.next == end_of_pass }
  claim if succeeds and not old @is_complete(id) {
    (result.resolved == 0) == (old self).is_exhausted(id, first, result.next, keyed)
  }

  Bulletin { announcement, phase, .. } = @bulletin(id)
  end = if phase is :complete { 0 } else { announcement.block_count() }
  var next: Int = first, copies = 0, resolved = u32(0), outcome = Outcome.waiting
  while next < end and copies < copies_per_batch and outcome is :waiting | :resolved {
    invariant if old @is_valid() { @is_valid() }
    invariant is_recount_of(old self, self, id) and @recounted(id) == old @recounted(id)
    invariant next > first or (next == first and copies == 0 and outcome is :waiting)
    invariant if resolved == 0 { identical(self, old self) } else { end > 0 }
    invariant if @is_complete(id) { end == 0 or outcome is :completed }
    invariant (resolved == 0) == (old self).is_exhausted(id, first, next, keyed)

    address = (id, u16(next))
    copies += @box(address).voters.size
    if @recount_block(address, keyed) is some(latest) {
      resolved += 1
      outcome = latest
    }

    next += 1
  }

  var bulletin = @bulletin(id)
  bulletin.recounted += resolved
  if resolved > 0 { @bulletins.put(id, bulletin) }
  Batch {
    resolved,
    outcome,
    next: if next < end { next } else { end_of_pass },
    left: u32(announcement.block_count() - @accepted_count(id, bulletin.round)),
    recounted: bulletin.recounted,
  }
}

// Returns none unless it resolves the block.
fn State.recount_block(edit self, address: Address, keyed: Set<Name>) -> Outcome? {
  spec verdict = (old self).recoverable_frame(address, keyed)

  proved require @bulletins.row(address.0)?.phase == :collecting and @has_block(address)
  claim if old @is_valid() { @is_valid() }
  claim succeeds and (result is none) == (verdict is none)
  claim is_recount_of(old self, self, address.0)
  claim @recounted(address.0) == old @recounted(address.0)
  claim if succeeds { @is_complete(address.0) == (result == :completed) }
  claim if verdict is none { identical(self, old self) }

  // Each waiting copy is graded once, even if it had no say, and then leaves the vote.
  claim if verdict is not none {
    @blocks.row(address)?.frame == verdict
      and ends_vote(old self, self, address, (old @box(address)).voters)
  }

  claim every other: Address {
    other == address
      or (@blocks.row(other) == old @blocks.row(other)
        and @boxes.row(other) == old @boxes.row(other))
  }

  // The last block completes or restarts its bulletin, and only a restart takes a block back.
  claim if old @is_valid() and succeeds {
    ends_round_rightly(old self, self, address, verdict is not none, result)
  }

  claim if succeeds and result != :restarted {
    @bulletins.row(address.0)?.round == (old @bulletins.row(address.0))?.round
  }

  frame = try @recoverable_frame(address, keyed)
  @accept(address, @bulletin(address.0), @box(address), frame)
}

// What a recount would make of an unresolved block. Copies with no say don't get past here.
fn State.recoverable_frame(self, address: Address, keyed: Set<Name>) -> Frame? {
  claim if result is some(frame) { frames.passes(address, frame) }
  claim before State.ballots_of(_, voters, _) { all_keyed(voters, keyed) }
  claim if @bulletins.row(address.0) is not none and @accepted(address) is none {
    result == @second_verdict(address, @with_a_say(@box(address).voters, keyed))
  } else {
    result is none
  }

  bulletin = try @bulletins.get(address.0)
  if @block_in(bulletin.round, address) is not none { return none }
  @second_verdict(address, @with_a_say(@box(address).voters, keyed))
}

// Tries all the voters, and then leaves out each station in turn. As in `verdict`, each try uses
// the learned weights, and then takes the stations at their word.
fn State.second_verdict(self, address: Address, voters: [Reception]) -> Frame? {
  claim if result is some(frame) { frames.passes(address, frame) and not voters.is_empty() }

  size = (try voters.first()).signal.frame.size
  learned = vote.count(@ballots_of(voters, :learned), size)
  at_their_word = vote.count(@ballots_of(voters, :at_their_word), size)
  with_all = flips.mend(address, learned) else flips.mend(address, at_their_word)
  if with_all is not none { return with_all }

  for station in Set.of(voters.map(voter => voter.label.station)).keys().sorted() {
    left_out = voters.filter(voter => voter.label.station == station)
    with_rest = flips.mend(address, learned.without(@ballots_of(left_out, :learned)))
      else flips.mend(address, at_their_word.without(@ballots_of(left_out, :at_their_word)))
    if with_rest is not none { return with_rest }
  }

  none
}
