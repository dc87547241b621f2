// The terms that the claims about the state use, and their lemmas. None of this runs.
part of state

// ## Terms

// Whether an open bulletin has such a block, and the frame is the size that the block was sent at.
spec fn State.expects(self, address: Address, frame: Frame) -> Bool {
  bulletin = @bulletins.row(address.0) else return false
  bytes_left = bulletin.announcement.size - address.1 * bulletin.announcement.block_size
  bulletin.phase is not :removed
    and bytes_left > 0
    and frame.size == min(bytes_left, bulletin.announcement.block_size) + 8
}

spec fn State.has_block(self, address: Address) -> Bool {
  @bulletins.row(address.0) is some(bulletin) and address.1 < bulletin.announcement.block_count()
}

// Whether this is the block's bulletin as it's stored, and it hasn't been removed.
spec fn State.is_block_of(self, address: Address, bulletin: Bulletin) -> Bool {
  @bulletins.row(address.0) == bulletin and bulletin.phase is not :removed and @has_block(address)
}

spec fn State.is_spent(self, address: Address, label: Label) -> Bool {
  @boxes.row(address) is some(box) and box.is_spent(label)
}

// Whether a copy under this label is in the block's vote.
spec fn State.is_waiting(self, address: Address, label: Label) -> Bool {
  @boxes.row(address) is some(box) and box.is_waiting(label)
}

// A spent label can be used only by a good copy, and only while a bad one is waiting under it.
spec fn State.can_use_label(self, address: Address, label: Label, is_good: Bool) -> Bool {
  not @is_spent(address, label) or (is_good and @is_waiting(address, label))
}

spec fn State.is_muted(self, station: Name) -> Bool { @mutings.row(station)?.is_muted == true }

spec fn State.has_say(self, station: Name, keyed: Set<Name>) -> Bool {
  keyed.has(station) and not @is_muted(station)
}

spec fn all_keyed(voters: [Reception], keyed: Set<Name>) -> Bool {
  every voter in voters { keyed.has(voter.label.station) }
}

spec fn State.serial(self, station: Name) -> Int { @mutings.row(station)?.serial else 0 }

spec fn State.times_graded(self, station: Name) -> Int {
  @stations.row(station)?.totals.copies else 0
}

spec fn sent_by(station: Name, voters: [Reception]) -> Int {
  voters.count(voter => voter.label.station == station)
}

// The frame of a block that's been accepted, or none if the block is unresolved.
spec fn State.accepted(self, address: Address) -> Frame? {
  block = try @blocks.row(address)
  if @bulletins.row(address.0)?.round == block.round { block.frame } else { none }
}

spec fn State.all_in(self, id: BulletinId, announcement: Announcement) -> Bool {
  every number: BlockNumber {
    if number < announcement.block_count() { @accepted((id, number)) is not none }
  }
}

// Whether this is the bulletin's one unresolved block.
spec fn State.lacks_only(self, address: Address, bulletin: Bulletin) -> Bool {
  every number: BlockNumber {
    if number < bulletin.announcement.block_count() {
      (@accepted((address.0, number)) is none) == (number == address.1)
    }
  }
}

// Whether a bulletin's blocks, joined in order, have the SHA-256 that was announced.
spec fn is_right(blocks: Blocks, id: BulletinId, announcement: Announcement) -> Bool {
  sha256.sha256_of(contents(blocks, id, announcement.block_count())) == announcement.digest
}

spec fn contents(blocks: Blocks, id: BulletinId, count: Int) -> [u8] {
  claim result.size <= 512 * max(count, 0)

  if count <= 0 {
    []
  } else {
    contents(blocks, id, count - 1) + piece(blocks, id, count - 1)
  }
}

// A block without its checksum.
spec fn piece(blocks: Blocks, id: BulletinId, number: Int) -> [u8] {
  if not (0 <= number < 65_536) { return [] }
  block = blocks.row((id, u16(number))) else return []
  block.frame[..block.frame.size - 8]
}

// ## What a vote on one block does

// Every spent label stays spent. One whose copy has left this block's vote never returns to it, so
// it can't be graded again.
spec fn keeps_labels_spent(was: State, now: State, address: Address) -> Bool {
  (every other: Address {
    every label: Label {
      if was.is_spent(other, label) { now.is_spent(other, label) }
    }
  })
    and every label: Label {
      if was.is_spent(address, label) and now.is_waiting(address, label) {
        was.is_waiting(address, label)
      }
    }
}

// The block's box is left with no voters. Each of these copies is graded once, and no other is.
spec fn ends_vote(was: State, now: State, address: Address, voters: [Reception]) -> Bool {
  now.boxes.row(address) is some(box) and box.voters.is_empty() and every station: Name {
    now.times_graded(station) == was.times_graded(station) + sent_by(station, voters)
  }
}

// Every accepted block stays as it was, except for this bulletin's if it restarts.
spec fn keeps_blocks(was: State, now: State, id: BulletinId, restarts: Bool) -> Bool {
  every address: Address {
    if was.accepted(address) is some(frame) and not (restarts and address.0 == id) {
      now.accepted(address) == frame
    }
  }
}

// The last block completes a bulletin whose blocks are right, and restarts any other, which leaves
// none of its blocks accepted. Nothing else does either.
spec fn ends_round_rightly(
  was: State,
  now: State,
  address: Address,
  is_decided: Bool,
  outcome: Outcome?,
) -> Bool {
  bulletin = was.bulletins.row(address.0) else return false
  was_last = is_decided and was.lacks_only(address, bulletin)
  is_whole = is_right(now.blocks, address.0, bulletin.announcement)
  (outcome == :completed) == (was_last and is_whole)
    and (outcome == :restarted) == (was_last and not is_whole)
    and if outcome == :restarted {
      every number: BlockNumber { now.accepted((address.0, number)) is none }
    }
}

// ## Recounts

// Whether it's been announced, and hasn't been removed.
spec fn State.has_bulletin(self, id: BulletinId) -> Bool {
  @bulletins.row(id) is some(bulletin) and bulletin.phase is not :removed
}

spec fn State.recounted(self, id: BulletinId) -> Int { @bulletins.row(id)?.recounted else 0 }

// Whether a recount can recover none of the blocks in this range.
spec fn State.is_exhausted(self, id: BulletinId, first: Int, end: Int, keyed: Set<Name>) -> Bool {
  every number: BlockNumber {
    if first <= number < end and @has_block((id, number)) {
      @recoverable_frame((id, number), keyed) is none
    }
  }
}

// The limits on what recounting any number of a bulletin's blocks can change.
spec fn is_recount_of(was: State, now: State, id: BulletinId) -> Bool {
  bulletin = now.bulletins.row(id) else return false
  was.bulletins.row(id)?.announcement == bulletin.announcement
    and bulletin.phase is not :removed
    and (bulletin.phase is not :complete
      or was.bulletins.row(id)?.phase == :complete
      or is_all_right(now.blocks, id, bulletin.announcement))
    and identical(now.mutings, was.mutings)
    and (every other: BulletinId {
      other == id or now.bulletins.row(other) == was.bulletins.row(other)
    })
    and (every address: Address {
      now.blocks.row(address) == was.blocks.row(address)
        or (address.0 == id
          and now.blocks.row(address) is some(block)
          and frames.passes(address, block.frame))
    })
    and every address: Address {
      now.boxes.row(address) == was.boxes.row(address)
        or (address.0 == id and is_emptied(was, now, address))
    }
}

// Whether a box has lost its voters and kept their labels, so that none can be counted again.
spec fn is_emptied(was: State, now: State, address: Address) -> Bool {
  box = now.boxes.row(address) else return false
  box.voters.is_empty() and was.boxes.row(address)?.labels == box.labels
}

spec fn is_all_right(blocks: Blocks, id: BulletinId, announcement: Announcement) -> Bool {
  is_right(blocks, id, announcement)
    and every number in 0..announcement.block_count() { blocks.row((id, u16(number))) is not none }
}

// ## Valid states

// What's true of every state that the server can reach. `State.rules` proves that each change keeps
// it true.
spec fn State.is_valid(self) -> Bool {
  @no_good_copy_waits()
    and @blocks_belong()
    and @complete_means_right()
    and every id: BulletinId { @is_complete_when_all_in(id) }
}

pub proof fn new_state_is_valid() { claim State {}.is_valid() }

// So a good copy is never taken for a duplicate of one that's in the vote.
spec fn State.no_good_copy_waits(self) -> Bool {
  every address: Address {
    if @boxes.row(address) is some(box) {
      every voter in box.voters { not frames.passes(address, voter.signal.frame) }
    }
  }
}

spec fn State.blocks_belong(self) -> Bool {
  every address: Address {
    if @blocks.row(address) is some(block) {
      @bulletins.row(address.0) is some(bulletin)
        and address.1 < bulletin.announcement.block_count()
        and block.round <= bulletin.round
    }
  }
}

spec fn State.complete_means_right(self) -> Bool {
  every id: BulletinId {
    if @bulletins.row(id) is some(bulletin) and bulletin.phase is :complete {
      is_right(@blocks, id, bulletin.announcement)
    }
  }
}

// So a bulletin is never stuck with nothing left to repeat.
spec fn State.is_complete_when_all_in(self, id: BulletinId) -> Bool {
  if @bulletins.row(id) is some(bulletin) and bulletin.phase is not :removed {
    (bulletin.phase is :complete) == @all_in(id, bulletin.announcement)
  }
}

// Valid, except that this bulletin's last block has just come in.
spec fn State.is_ready_to_finish(self, id: BulletinId, bulletin: Bulletin) -> Bool {
  @bulletins.row(id) == bulletin
    and bulletin.phase is :collecting
    and @all_in(id, bulletin.announcement)
    and @no_good_copy_waits()
    and @blocks_belong()
    and @complete_means_right()
    and every other: BulletinId { other == id or @is_complete_when_all_in(other) }
}

// ## Lemmas

// Both kinds of vote are given only what `with_a_say` returns. That's the same whatever the copies
// of muted or keyless stations contain.
pub proof fn silenced_copies_make_no_difference(
  state: State,
  voters: [Reception],
  altered: [Reception],
  keyed: Set<Name>,
) {
  require voters.size == altered.size
  require every at, voter in voters {
    altered[at] == voter
      or (altered[at].label == voter.label and not state.has_say(voter.label.station, keyed))
  }

  claim state.with_a_say(voters, keyed) == state.with_a_say(altered, keyed)
}

// A vote leaves a valid state valid, unless it has accepted the last block.
proof fn after_a_vote(was: State, now: State, address: Address, bulletin: Bulletin) {
  spec id = address.0
  spec count = bulletin.announcement.block_count()
  spec accepted_count = now.blocks.rows_with(it => it.round, (id, bulletin.round)).size()
  spec is_new = was.accepted(address) is none and now.accepted(address) is not none

  require was.is_valid(), now.no_good_copy_waits(), identical(now.bulletins, was.bulletins)
  require was.bulletins.row(id) == bulletin, bulletin.phase is not :removed, address.1 < count
  require every other: Address {
    now.blocks.row(other) == was.blocks.row(other) or (other == address and is_new)
  }

  claim accepted_count <= count
  claim if is_new {
    (accepted_count == count) == was.lacks_only(address, bulletin)
  }

  claim if is_new and accepted_count == count {
    now.is_ready_to_finish(id, bulletin)
  } else {
    now.is_valid()
  }

  counts_all_in(now, id, bulletin)
  prove every other: BulletinId { other == id or now.is_complete_when_all_in(other) }
  prove every other: BulletinId {
    every size: Int {
      if other != id or not is_new {
        contents(now.blocks, other, size) == contents(was.blocks, other, size)
      }
    }
  }

  prove now.complete_means_right()
}

proof fn after_a_removal(was: State, now: State, id: BulletinId) {
  require was.is_valid(), now.no_good_copy_waits(), now.blocks_belong()
  require now.bulletins.row(id)?.phase == :removed
  require every other: BulletinId {
    other == id or now.bulletins.row(other) == was.bulletins.row(other)
  }

  require every other: Address {
    other.0 == id or now.blocks.row(other) == was.blocks.row(other)
  }

  claim now.is_valid()

  prove every other: BulletinId {
    every size: Int {
      other == id or contents(now.blocks, other, size) == contents(was.blocks, other, size)
    }
  }
}

// The index counts as many blocks as the bulletin has just when they're all in.
proof fn counts_all_in(state: State, id: BulletinId, bulletin: Bulletin) {
  spec rows = state.blocks.rows_with(it => it.round, (id, bulletin.round))
  spec count = bulletin.announcement.block_count()

  require state.blocks_belong(), state.bulletins.row(id) == bulletin

  claim rows.size() <= count
  claim (rows.size() == count) == state.all_in(id, bulletin.announcement)

  keys = rows.keys()
  prove every key: Address {
    keys.has(key) == (key.0 == id and state.accepted(key) is not none)
  }

  pigeonhole_in_range(keys, key => Int(key.1), 0, count)
  if state.all_in(id, bulletin.announcement) {
    pigeonhole(range_list(0, count), n => (id, u16.wrap(n)), keys)
  }
}
