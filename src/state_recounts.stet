// Takes the votes on unresolved blocks again, from the copies that are waiting.
part of state

// Other requests wait while a batch runs, and only a small change fits when memory is nearly full.
const copies_per_batch = 128

// Tries the blocks from `first` on, until it has been through a batch's worth of copies.
pub fn State.recount_batch(edit self, id: BulletinId, first: Position) -> Batch {
  block_count = @bulletin(id).announcement.block_count()
  var next: Int = first, copies = 0, resolved = u32(0), outcome = Outcome.waiting
  while next < block_count and copies < copies_per_batch and outcome is :waiting | :resolved {
    address = (id, u16(next))
    copies += @box(address).voters.size
    latest = @recount_block(address)
    if latest is :resolved | :completed | :restarted {
      resolved += 1
      outcome = latest
    }

    next += 1
  }

  var bulletin = @bulletin(id)
  bulletin.recounted += resolved
  if resolved > 0 { @bulletins.put(id, bulletin) }
  Batch {
    resolved,
    outcome,
    next: if next < block_count { next } else { end_of_pass },
    left: u32(block_count - @accepted_count(id, bulletin.round)),
    recounted: bulletin.recounted,
  }
}

// Returns `:late` for a block that had been accepted, and `:waiting` for one that isn't recovered.
fn State.recount_block(edit self, address: Address) -> Outcome {
  id = address.0
  bulletin = @bulletin(id)
  Bulletin { announcement, round, .. } = bulletin
  if @block_in(round, address) is not none { return :late }

  var box = @box(address)
  frame = @second_verdict(address, @unmuted(box.voters)) else return :waiting
  @blocks.put(address, Block { frame, round })
  @grade_all(box.empty(), frame)
  @boxes.put(address, box)
  if @accepted_count(id, round) == announcement.block_count() {
    @finish(id, bulletin)
  } else {
    :resolved
  }
}

// Tries all the voters, and then leaves out each station in turn.
fn State.second_verdict(self, address: Address, voters: [Reception]) -> Frame? {
  size = (try voters.first()).signal.frame.size
  learned = vote.count(@ballots_of(voters), size)
  stated = vote.count(State {}.ballots_of(voters), size)
  with_all = flips.mend(address, learned) else flips.mend(address, stated)
  if with_all is not none { return with_all }

  for station in Set.of(voters.map(voter => voter.source.station)).keys().sorted() {
    left_out = voters.filter(voter => voter.source.station == station)
    with_rest = flips.mend(address, learned.without(@ballots_of(left_out)))
      else flips.mend(address, stated.without(State {}.ballots_of(left_out)))
    if with_rest is not none { return with_rest }
  }

  none
}
