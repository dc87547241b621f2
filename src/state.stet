// The stored data, and the rules that every change to it has to follow.
import server/saved_state
import server/store
import ./bulletins { Announcement, BlockNumber, BulletinId }
import ./frames { Address, Frame, Signal }
import ./messages { Outcome, Refusal, repeats_per_page }

data Bulletin { announcement: Announcement }

// A block that has been accepted. One that has no row is unresolved.
data Block { frame: Frame }

pub type State {
  bulletins: store.Table<BulletinId, Bulletin> = store.Table(),
  blocks: store.Table<Address, Block> = store.Table(),
}

pub State is store.Tables

pub const database = saved_state.Database<State>.new()

pub State is saved_state.Stored {
  fn rules(before: State, after: State, edit tx: saved_state.Tx) {
    announcements_are_fixed = after.bulletins.all_changes(
      before.bulletins,
      (_, was, now) => was is none or was?.announcement == now?.announcement,
    )
    tx.guard_rule("an announcement never changes", announcements_are_fixed)

    blocks_pass = after.blocks.all_changes(before.blocks, (address, _, now) => {
      if now is some(block) { frames.passes(address, block.frame) } else { true }
    })

    tx.guard_rule("a block is accepted only when its checksum passes", blocks_pass)
  }
}

// Making the same announcement again is fine, since the first reply may have been lost.
pub fn State.announce(edit self, id: BulletinId, announcement: Announcement) {
  match @bulletins.get(id) {
    none => @bulletins.insert(id, Bulletin { announcement })
    some(known) => if known.announcement != announcement { fail Refusal.id_in_use }
  }
}

fn State.bulletin(self, id: BulletinId) -> Bulletin {
  @bulletins.get(id) else fail Refusal.no_such_bulletin
}

pub fn State.receive(edit self, address: Address, signal: Signal) -> Outcome {
  (id, number) = address
  announcement = @bulletin(id).announcement
  if number >= announcement.block_count() { fail Refusal.no_such_block }
  if frames.payload(signal.frame).size != announcement.payload_size(number) {
    fail Refusal.wrong_size
  }

  if @blocks.has(address) { return :late }
  if not frames.passes(address, signal.frame) { return :waiting }
  @blocks.insert(address, Block { frame: signal.frame })
  :resolved
}

// Returns one page of the repeat list: the unresolved blocks among the 512 that begin at `first`.
pub fn State.repeats(self, id: BulletinId, first: BlockNumber) -> List<BlockNumber> {
  end = min(Int(first) + repeats_per_page, @bulletin(id).announcement.block_count())
  var numbers = List<BlockNumber>()
  for number in Int(first)..end {
    if not @blocks.has((id, u16(number))) { numbers.push(u16(number)) }
  }

  numbers
}
