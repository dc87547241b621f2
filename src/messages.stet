// What a caller can ask, and what the server can reply.
import ./bulletins { Announcement, BlockNumber, BulletinId }
import ./frames { Address, Signal }
import ./keys { Role }

pub const repeats_per_page = 512

pub type Request =
  | announce(BulletinId, Announcement)
  | forward(Address, Signal)
  | repeats(BulletinId, first: BlockNumber)

pub fn Request.is_allowed_for(self, role: Role) -> Bool {
  match self {
    :announce(_, _) => role is :broadcaster
    :forward(_, _) => role is :station
    :repeats(_, _) => true
  }
}

pub type Reply = done | received(Outcome) | repeats(List<BlockNumber>) | refused(Refusal)

// What came of a reception.
pub table Outcome | code: u8 {
  resolved        | 1  // Its block has just been accepted.
  waiting         | 2  // Its block needs more copies.
  late            | 3  // Its block had already been accepted.
}

pub table Refusal  | code: u8 | message: Literal {
  malformed        | 1        | "the server couldn't read the request"
  try_later        | 2        | "the server can't save anything just now"
  id_in_use        | 3        | "another bulletin has that number"
  not_allowed      | 4        | "this caller's role doesn't allow that"
  no_such_bulletin | 5        | "that bulletin hasn't been announced"
  no_such_block    | 6        | "the bulletin has no block with that number"
  wrong_size       | 7        | "the frame isn't the size that was announced"
}
