// The stored data, and the rules that every change to it has to follow.
part state_recounts, state_specs

import sha256
import server/saved_state
import server/store
import ./ballot_boxes { BallotBox, Reception, Label }
import ./bulletins { Announcement, BlockNumber, Bulletin, BulletinId, Round }
import ./flips
import ./frames { Address, Frame, Signal }
import ./keys { Name }
import ./messages {
  Batch, Outcome, Position, Refusal, Standing, Status, end_of_pass, repeats_per_page,
  stations_per_page,
}
import ./mutings { Forgetting, Muting, Order }
import ./recovery
import ./trust { TrackRecord }
import ./vote { Ballot }

// Removing a bulletin is the way out when memory is full, and then only a small change fits.
const removal_batch_size = 250

// A block stays accepted only for its round. So a restart needn't remove any rows, which would be
// too large a change when memory is nearly full. The next round overwrites them.
data Block { frame: Frame, round: Round = 0 }

data BlockIndexes { round: store.Index<(BulletinId, Round)> }

BlockIndexes is store.Indexes<Address, Block> {
  fn add_keys(edit self, address: Address, block: Block) { @round.add((address.0, block.round)) }
}

type Blocks = store.Table<Address, Block, store.InMemory, BlockIndexes>

pub type State {
  bulletins: store.Table<BulletinId, Bulletin> = store.Table(),
  blocks: Blocks = store.Table(),
  boxes: store.Table<Address, BallotBox> = store.Table(),
  stations: store.Table<Name, TrackRecord> = store.Table(),
  mutings: store.Table<Name, Muting> = store.Table(),
  forgotten: store.Table<Name, u64> = store.Table(),  // the serial of each one's latest forgetting
}

pub State is store.Tables

pub const database = saved_state.Database<State>.new()

pub State is saved_state.Stored {
  fn rules(before: State, after: State, edit tx: saved_state.Tx) {
    announcements_are_fixed = after.bulletins.all_changes(
      before.bulletins,
      (_, was, now) => was is none or was?.announcement == now?.announcement,
    )
    kept_announcements = tx.keeps_rule("an announcement never changes", announcements_are_fixed)
    proved require kept_announcements

    blocks_pass = after.blocks.all_changes(before.blocks, (address, _, now) => {
      if now is some(block) { frames.passes(address, block.frame) } else { true }
    })

    kept_blocks_pass =
      tx.keeps_rule("a block is accepted only when its checksum passes", blocks_pass)
    proved require kept_blocks_pass

    bulletins_pass = after.bulletins.all_changes(before.bulletins, (id, _, now) => {
      if now is some(bulletin) and bulletin.phase is :complete {
        has_digest(after.blocks, id, bulletin.announcement)
      } else {
        true
      }
    })

    kept_bulletins_pass =
      tx.keeps_rule("a bulletin is complete only when its overall checksum passes", bulletins_pass)
    proved require kept_bulletins_pass

    complete_is_fixed = after.blocks.all_changes(before.blocks, (address, _, _) => {
      not (before.is_complete(address.0) and after.is_complete(address.0))
    })

    tx.guard_rule("a complete bulletin's blocks never change", complete_is_fixed)

    if not tx.skips_proof {
      proved require if before.is_valid() { after.is_valid() }
      proved require if before.is_valid() { complete_is_fixed }
    }
  }
}

// ## Announcing and removing

// Making the same announcement again is fine, since the first reply may have been lost.
pub fn State.announce(edit self, id: BulletinId, announcement: Announcement) {
  claim if old @is_valid() { @is_valid() }

  // Announcing a number again doesn't reset its bulletin.
  claim if old @bulletins.row(id) is not none { identical(self, old self) }
  claim identical(self, State { ..old self, bulletins: @bulletins })
  claim every other: BulletinId {
    other == id or @bulletins.row(other) == old @bulletins.row(other)
  }

  // A new number is always taken, and success means that this very bulletin is open.
  claim if old @bulletins.row(id) is none { succeeds }
  claim if succeeds {
    @bulletins.row(id) is some(bulletin)
      and bulletin.announcement == announcement
      and bulletin.phase is not :removed
  }

  if not @bulletins.has(id) { return @bulletins.insert(id, Bulletin { announcement }) }
  if @bulletin(id).announcement != announcement { fail Refusal.id_in_use }
}

// Closes a bulletin, removes one batch of its rows, and returns whether more are left. The number
// is never used again, so an old datagram can't be taken for part of a new bulletin.
pub fn State.remove_batch(edit self, id: BulletinId) -> Bool {
  claim if old @is_valid() { @is_valid() }
  claim succeeds == (old @bulletins.row(id) is not none)
  claim if succeeds { @bulletins.row(id)?.phase == :removed }
  claim identical(@mutings, old @mutings)

  // No other bulletin is closed, loses a block, or forgets which receptions it has counted.
  claim every other: BulletinId {
    other == id or @bulletins.row(other) == old @bulletins.row(other)
  }

  claim every other: Address {
    other.0 == id
      or (@accepted(other) == old @accepted(other) and @boxes.row(other) == old @boxes.row(other))
  }

  bulletin = @bulletins.get(id) else fail Refusal.no_such_bulletin
  @bulletins.put(id, Bulletin { ..bulletin, phase: :removed })
  _ = @blocks.remove_range(:under(id), limit: removal_batch_size)
  _ = @boxes.remove_range(:under(id), limit: removal_batch_size)
  proof if old @is_valid() { after_a_removal(old self, self, id) }
  @blocks.count_under(id) > 0 or @boxes.count_under(id) > 0
}

// ## Muting and forgetting

// Returns how the station stands afterwards, whether or not the order was still good.
pub fn State.order_muting(edit self, station: Name, order: Order) -> Muting {
  claim if old @is_valid() { @is_valid() }

  // It takes no vote, and changes no block, nothing that's been learned, and no other station.
  claim identical(self, State { ..old self, mutings: @mutings })
  claim every other: Name {
    other == station or @mutings.row(other) == old @mutings.row(other)
  }

  claim result.is_muted == @is_muted(station) and result.serial == @serial(station)

  // An order that's carried out has used up its number, and a number never comes back.
  claim if order.serial == old @serial(station) {
    @is_muted(station) == order.mutes and @serial(station) == order.serial + 1
  } else {
    identical(self, old self)
  }

  muting = @muting(station).after(order)
  if muting != @muting(station) { @mutings.put(station, muting) }
  muting
}

// Wipes a station's record and unmutes it, if this is its serial number. A used number doesn't show
// what kind of order used it, so `forgotten` is what tells a caller who missed the first reply.
pub fn State.forget(edit self, station: Name, serial: u64) -> Forgetting {
  claim if old @is_valid() { @is_valid() }

  // It takes no vote, and changes no block, no repeat list, no waiting copy and no other station.
  claim identical(self, State {
    ..old self,
    stations: @stations,
    mutings: @mutings,
    forgotten: @forgotten,
  })

  claim every other: Name {
    other == station
      or (@stations.row(other) == old @stations.row(other)
        and @mutings.row(other) == old @mutings.row(other)
        and @forgotten.row(other) == old @forgotten.row(other))
  }

  // The station is left as a new one is, except that the order has used up its number.
  claim if serial == old @serial(station) {
    @stations.row(station) is none
      and not @is_muted(station)
      and @serial(station) == serial + 1
      and @forgotten.row(station) == serial
  } else {
    identical(self, old self)
  }

  claim result.serial == @serial(station)
  claim result.is_done == (@forgotten.row(station) is some(latest) and latest >= serial)

  muting = @muting(station)
  if serial == muting.serial {
    @mutings.put(station, muting.after(Order { mutes: false, serial }))
    @stations.remove(station)
    @forgotten.put(station, serial)
  }

  is_done = @forgotten.get(station) is some(latest) and latest >= serial
  Forgetting { is_done, serial: @muting(station).serial }
}

// ## Voting

// Here and in a recount, `keyed` has the stations that have a key.
pub fn State.receive(
  edit self,
  address: Address,
  reception: Reception,
  keyed: Set<Name>,
) -> Outcome {
  spec label = reception.label
  spec signal = reception.signal
  spec is_counted = succeeds and result is not :duplicate | :stale
  spec is_good = recovery.passes_alone(address, signal)
  spec admitted = (old @box(address)).after_admitting(address, reception)
  spec voters = (old self).with_a_say(admitted.voters, keyed)
  spec by_learning = recovery.recover(address, signal, (old self).ballots_of(voters, :learned))
  spec by_word = recovery.recover(address, signal, (old self).ballots_of(voters, :at_their_word))

  claim if old @is_valid() { @is_valid() }
  claim identical(@mutings, old @mutings)
  claim before State.ballots_of(_, counted, _) { all_keyed(counted, keyed) }

  // Every reception that fits its bulletin is taken, and counted unless it's been counted before.
  claim succeeds == old @expects(address, signal.frame)
  claim if succeeds and old @can_use_label(address, label, is_good) {
    is_counted or any voter in (old @box(address)).voters { voter.signal == signal }
  }

  // A reception is counted once. After that, it changes nothing, whatever has come in between.
  claim if is_counted {
    old @can_use_label(address, label, is_good) and @is_spent(address, label)
  }

  claim if not is_counted { identical(self, old self) }
  claim keeps_labels_spent(old self, self, address)

  // Only this reception joins a box, and the box keeps its voters until the block is accepted. Each
  // is then graded once, and no other copy is.
  claim every other: Address {
    other == address or @boxes.row(other) == old @boxes.row(other)
  }

  claim if is_counted { @box(address).labels == admitted.labels }
  claim if is_counted and result is :waiting {
    @box(address).voters == admitted.voters and identical(@stations, old @stations)
  }

  claim if is_counted and result is not :waiting {
    ends_vote(old self, self, address, admitted.voters)
  }

  // An unresolved block is decided by one ballot for each copy that has a say, and no others.
  claim if is_counted and old @accepted(address) is none {
    verdict = by_learning else by_word
    if result is :restarted { verdict is not none } else { @accepted(address) == verdict }
  }

  // Nothing that's been learned can hold up a block that a new server would recover.
  claim if is_counted and result is :waiting { by_word is none }

  // No bad copies can keep a good one from resolving its block, even one under its own label.
  claim if is_counted and is_good { result is not :waiting }
  claim if old @is_valid()
      and old @expects(address, signal.frame)
      and old @accepted(address) is none
      and old @can_use_label(address, label, is_good: true)
      and frames.passes(address, signal.frame) {
    succeeds
      and (result is :restarted
        or (result is :resolved | :completed and @accepted(address) == signal.frame))
  }

  // A block that's been accepted stays so, unless its bulletin's overall checksum fails.
  claim if succeeds and result is :resolved | :completed | :late { @accepted(address) is not none }
  claim keeps_blocks(old self, self, address.0, restarts: succeeds and result is :restarted)

  claim if old @is_valid() and succeeds {
    ends_round_rightly(old self, self, address, is_counted and result is not :waiting, result)
  }

  claim if succeeds and result is :completed { @is_complete(address.0) }

  (id, number) = address
  bulletin = @bulletin(id)
  announcement = bulletin.announcement
  if number >= announcement.block_count() { fail Refusal.no_such_block }
  if frames.payload(reception.signal.frame).size != announcement.payload_size(number) {
    fail Refusal.wrong_size
  }

  @count_vote(address, bulletin, reception, keyed)
}

fn State.count_vote(
  edit self,
  address: Address,
  bulletin: Bulletin,
  reception: Reception,
  keyed: Set<Name>,
) -> Outcome {
  proved require @is_block_of(address, bulletin)
  claim if old @no_good_copy_waits() { @no_good_copy_waits() }

  var box = @box(address)
  match box.admit(address, reception) {
    :duplicate => return :duplicate
    :stale => return :stale
    :counted => {}
  }

  // A late copy is graded too, or nothing would be learned about a slow station.
  if @block_in(bulletin.round, address) is some(block) {
    @end_vote(address, box, block.frame)
    return :late
  }

  if @verdict(address, reception.signal, @with_a_say(box.voters, keyed)) is some(frame) {
    return @accept(address, bulletin, box, frame)
  }

  @boxes.put(address, box)
  :waiting
}

// The weights may have been learned from wrong blocks, and only an accepted block can correct them.
// So if they fail, the vote is taken again as on a new server, with every station at its word.
fn State.verdict(self, address: Address, newest: Signal, voters: [Reception]) -> Frame? {
  recovery.recover(address, newest, @ballots_of(voters, :learned))
    else recovery.recover(address, newest, @ballots_of(voters, :at_their_word))
}

fn State.with_a_say(self, voters: [Reception], keyed: Set<Name>) -> List<Reception> {
  claim result == voters.filter(voter => @has_say(voter.label.station, keyed))

  voters.filter(voter => {
    keyed.has(voter.label.station) and not @muting(voter.label.station).is_muted
  })
}

// A station that's taken at its word gets the weights of one that has never been graded.
pub type Weights = learned | at_their_word

pub fn State.ballots_of(self, voters: [Reception], weights: Weights) -> List<Ballot> {
  claim result.size == voters.size
  claim every at, voter in voters {
    if weights is :learned and @stations.row(voter.label.station) is some(record) {
      result[at] == record.ballot(voter.signal)
    } else {
      result[at] == TrackRecord {}.ballot(voter.signal)
    }
  }

  voters.map(voter => {
    record = match weights {
      :learned => @track_record(voter.label.station)
      :at_their_word => TrackRecord {}
    }

    record.ballot(voter.signal)
  })
}

// ## Accepting a block

// Accepts the frame that a vote or a recount has recovered from this box's copies.
fn State.accept(
  edit self,
  address: Address,
  bulletin: Bulletin,
  take box: BallotBox,
  frame: Frame,
) -> Outcome {
  proved require @is_block_of(address, bulletin) and @accepted(address) is none

  id = address.0
  @blocks.put(address, Block { frame, round: bulletin.round })
  @end_vote(address, box, frame)
  proof if old @is_valid() { after_a_vote(old self, self, address, bulletin) }
  is_last = @accepted_count(id, bulletin.round) == bulletin.announcement.block_count()
  if is_last { @finish(id, bulletin) } else { :resolved }
}

// Grades the box's copies against the accepted frame, and saves the box without them.
fn State.end_vote(edit self, address: Address, take box: BallotBox, truth: Frame) {
  @grade_all(box.empty(), truth)
  @boxes.put(address, box)
}

fn State.grade_all(edit self, voters: [Reception], truth: Frame) {
  claim every station: Name {
    @times_graded(station) == old @times_graded(station) + sent_by(station, voters)
  }

  for voter in voters {
    var record = @track_record(voter.label.station)
    record.grade(voter.signal, truth)
    @stations.put(voter.label.station, record)
  }
}

// Tests the overall checksum once every block is in. If it fails, any block could be the wrong one.
fn State.finish(edit self, id: BulletinId, bulletin: Bulletin) -> Outcome {
  claim if old @is_ready_to_finish(id, bulletin) { @is_valid() }

  if has_digest(@blocks, id, bulletin.announcement) {
    @bulletins.put(id, Bulletin { ..bulletin, phase: :complete })
    return :completed
  }

  (restarts, round) = (bulletin.restarts + 1, bulletin.round + 1)
  @bulletins.put(id, Bulletin { ..bulletin, phase: :collecting, restarts, round })
  :restarted
}

// ## Queries

fn State.bulletin(self, id: BulletinId) -> Bulletin {
  bulletin = @bulletins.get(id) else fail Refusal.no_such_bulletin
  if bulletin.phase is :removed { fail Refusal.removed }
  bulletin
}

fn State.box(self, address: Address) -> BallotBox { @boxes.get(address) else BallotBox() }

pub fn State.has_waiting_copies(self, address: Address) -> Bool {
  @boxes.get(address) is some(box) and not box.voters.is_empty()
}

fn State.block_in(self, round: Round, address: Address) -> Block? {
  block = try @blocks.get(address)
  if block.round == round { block } else { none }
}

fn State.accepted_count(self, id: BulletinId, round: Round) -> Int {
  @blocks.count_by(it => it.round, (id, round))
}

fn State.track_record(self, station: Name) -> TrackRecord {
  @stations.get(station) else TrackRecord {}
}

pub fn State.record_count(self) -> Int { @stations.size() }

pub fn State.muting(self, station: Name) -> Muting { @mutings.get(station) else Muting {} }

fn State.is_complete(self, id: BulletinId) -> Bool { @bulletins.get(id)?.phase == :complete }

// Whether every block is in, and together they have the announced overall checksum.
fn has_digest(blocks: Blocks, id: BulletinId, announcement: Announcement) -> Bool {
  spec count = announcement.block_count()
  claim result
    == ((every number in 0..count { blocks.row((id, u16(number))) is not none })
      and is_right(blocks, id, announcement))

  var hash = sha256.Sha256.new()
  for number in 0..announcement.block_count() {
    invariant every earlier in 0..number { blocks.row((id, u16(earlier))) is not none }
    invariant hash.has_input(contents(blocks, id, number))

    block = blocks.get((id, u16(number))) else return false
    hash.add(frames.payload(block.frame))
  }

  hash.digest() == announcement.digest
}

pub fn State.status(self, id: BulletinId) -> Status {
  Bulletin { announcement, phase, restarts, round, recounted: _ } = @bulletin(id)
  Status { announcement, phase, restarts, accepted_blocks: u32(@accepted_count(id, round)) }
}

// No part of a bulletin is given out until the whole of it has passed.
pub fn State.payload(self, address: Address) -> List<u8> {
  spec id = address.0
  claim if succeeds { @bulletins.row(id)?.phase == :complete }

  // What's given out is that block's part of the bytes that have the announced overall checksum.
  claim if succeeds { result == piece(@blocks, id, address.1) }
  claim if @is_valid() and @bulletins.row(id) is some(bulletin) and bulletin.phase is :complete {
    is_right(@blocks, id, bulletin.announcement)
      and succeeds == (address.1 < bulletin.announcement.block_count())
  }

  if @bulletin(address.0).phase is not :complete { fail Refusal.incomplete }
  block = @blocks.get(address) else fail Refusal.no_such_block
  copy frames.payload(block.frame)
}

// Returns one page of the repeat list: the unresolved blocks among the 512 that begin at `first`.
pub fn State.repeats(self, id: BulletinId, first: BlockNumber) -> List<BlockNumber> {
  claim succeeds == (@bulletins.row(id) is some(bulletin) and bulletin.phase is not :removed)
  claim if succeeds and @bulletins.row(id) is some(bulletin) {
    every number: BlockNumber {
      result.has(number)
        == (first <= number < first + 512
          and number * bulletin.announcement.block_size < bulletin.announcement.size
          and @accepted((id, number)) is none)
    }
  }

  Bulletin { announcement, round, .. } = @bulletin(id)
  end = min(Int(first) + repeats_per_page, announcement.block_count())
  var numbers = List<BlockNumber>()
  for number in Int(first)..end {
    if @block_in(round, (id, u16(number))) is none { numbers.push(u16(number)) }
  }

  numbers
}

// Returns one page of the stations that have been graded, in the order of their names.
pub fn State.standings(self, after: Name?) -> List<Standing> {
  rows = if after is some(name) { @stations.all().after(name) } else { @stations.all() }
  rows.limit(stations_per_page)
    .to_list()
    .map(((name, record)) => Standing { name, totals: record.totals })
}

// Returns one page of the stations that are muted, in the order of their names.
pub fn State.muted_stations(self, after: Name?) -> List<Name> {
  rows = if after is some(name) { @mutings.all().after(name) } else { @mutings.all() }
  muted = rows.to_list().filter(((_, muting)) => muting.is_muted)
  muted.first_items(stations_per_page).map(((name, _)) => name)
}
