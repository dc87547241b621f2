// What a caller can ask, and what the server can reply.
import ./ballot_boxes { BroadcastNumber }
import ./bulletins { Announcement, BlockNumber, BulletinId, Phase }
import ./frames { Address, Signal }
import ./keys { Name, Role }
import ./mutings { Forgetting, Muting, Order }
import ./trust { Totals }

pub const repeats_per_page = 512
pub const stations_per_page = 16

// How far a recount's pass has got: the next block to try, or `end_of_pass`.
pub type Position = Int where 0 <= it <= end_of_pass
pub const end_of_pass = bulletins.max_blocks

pub type Request =
  | announce(BulletinId, Announcement)
  | remove(BulletinId)
  | forward(Address, BroadcastNumber, Signal)
  | repeats(BulletinId, first: BlockNumber)
  | status(BulletinId)
  | get_block(Address)
  | stations(after: Name?)
  | muted(after: Name?)
  | get_muting(Name)
  | order_muting(Name, Order)
  | forget(Name, serial: u64)
  | recount(BulletinId, first: Position)

pub fn Request.is_allowed_for(self, role: Role) -> Bool {
  match self {
    :announce(_, _) | :remove(_) | :recount(_, _) => role is :broadcaster
    :get_muting(_) | :order_muting(_, _) | :forget(_, _) => role is :broadcaster
    :forward(_, _, _) => role is :station
    :repeats(_, _) | :status(_) | :get_block(_) | :stations(_) | :muted(_) => true
  }
}

pub type Reply =
  | done
  | received(Outcome)
  | repeats(List<BlockNumber>)
  | status(Status)
  | payload(List<u8>)
  | stations(List<Standing>)
  | muted(List<Name>)
  | muting(Muting)
  | forgetting(Forgetting)
  | recounted(Batch)
  | refused(Refusal)

pub data Status { announcement: Announcement, phase: Phase, restarts: u32, accepted_blocks: u32 }

pub data Standing { name: Name, totals: Totals }

// What came of recounting one batch of blocks.
pub data Batch {
  resolved: u32,
  outcome: Outcome,  // that of the last block that it resolved, or `:waiting` if there was none
  next: Position,
  left: u32,       // the length of the repeat list
  recounted: u64,  // the blocks that all of this bulletin's recounts have resolved
}

pub fn Batch.ends_round(self) -> Bool { @outcome is :completed | :restarted }

// What came of a reception.
pub table Outcome | code: u8 {
  resolved        | 1  // Its block has just been accepted.
  waiting         | 2  // Its block needs more copies.
  late            | 3  // Its block had already been accepted.
  completed       | 4  // It resolved the last block, and the overall checksum passed.
  restarted       | 5  // It resolved the last block, but the overall checksum failed.
  duplicate       | 6  // It had been counted before.
  stale           | 7  // The station has sent this block from too many later broadcasts.
}

pub table Refusal  | code: u8 | message: Literal {
  malformed        | 1        | "the server couldn't read the request"
  try_later        | 2        | "the server can't save anything just now"
  id_in_use        | 3        | "another bulletin has that number"
  not_allowed      | 4        | "this caller's role doesn't allow that"
  no_such_bulletin | 5        | "that bulletin hasn't been announced"
  no_such_block    | 6        | "the bulletin has no block with that number"
  wrong_size       | 7        | "the frame isn't the size that was announced"
  incomplete       | 8        | "the bulletin isn't complete yet"
  removed          | 9        | "that bulletin has been removed"
  needs_padding    | 10       | "the reply would be larger than the request"
  no_such_station  | 11       | "no such station"
}
