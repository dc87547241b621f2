// What the broadcaster says about a bulletin before it goes on the air, and how far it has got.
import sha256
import ./problems { Problem }

// A block and its confidences have to fit in one datagram, and a block's number in two bytes.
pub const max_block_size = 512
pub const max_blocks = 65_536

pub type BulletinId = u32
pub type BlockNumber = u16  // The first block is number 0.
pub type BlockSize = Int where 1 <= it <= max_block_size
pub type BulletinSize = Int where 1 <= it <= max_blocks * max_block_size

// `digest` is the bulletin's overall checksum, a SHA-256.
pub data Announcement { size: BulletinSize, block_size: BlockSize, digest: [u8; 32] }
  where size <= max_blocks * block_size

pub table Phase | code: u8 {
  collecting    | 1
  complete      | 2  // Every block is in, and the overall checksum has passed.
  removed       | 3  // Only its announcement is left.
}

// One attempt to collect a bulletin's blocks.
pub type Round = u32

// `restarts` counts the times that every block passed and the overall checksum didn't. Each begins
// a new round, but a bulletin that was saved before rounds were numbered is in round 0. `recounted`
// counts the blocks that recounts have resolved, in all rounds.
pub data Bulletin {
  announcement: Announcement,
  phase: Phase = :collecting,
  restarts: u32 = 0,
  round: Round = 0,
  recounted: u64 = 0,
}

// Returns none if the sizes are out of range, or would make too many blocks.
pub fn Announcement.checked(size: Int, block_size: Int, digest: [u8; 32]) -> Announcement? {
  if not (1 <= block_size <= max_block_size and 1 <= size <= max_blocks * block_size) {
    return none
  }

  Announcement { size, block_size, digest }
}

pub fn announcement_of(contents: [u8], block_size: BlockSize) -> Announcement {
  Announcement.checked(contents.size, block_size, sha256.sha256(contents))
    else fail Problem { message: "a bulletin has to fill from 1 to {max_blocks} blocks" }
}

pub fn Announcement.block_count(self) -> Int {
  claim 1 <= result <= max_blocks

  // There are enough blocks for the whole bulletin, and none is empty.
  claim (result - 1) * @block_size < @size <= result * @block_size

  @size.ceil_div(@block_size)
}

// The last block has what's left over, and isn't padded.
pub fn Announcement.payload_size(self, number: BlockNumber) -> Int {
  require number < @block_count()

  min(@block_size, @size - Int(number) * @block_size)
}
