// A frame is a block as it goes on the air: its payload, and then a checksum.
import crc
import ./bulletins { BlockNumber, BulletinId }

pub const checksum_size = 8

const max_frame_size = bulletins.max_block_size + checksum_size

pub type FrameSize = Int where checksum_size < it <= max_frame_size
pub type Frame = List<u8> where checksum_size < it.size <= max_frame_size

// Which block of which bulletin. The checksum covers this too, so a frame that's filed under the
// wrong number doesn't pass.
pub type Address = (BulletinId, BlockNumber)

// A frame as one station heard it. Each byte's confidence runs from 1, for little better than a
// guess, to 255. A byte that wasn't heard at all has 0.
pub data Signal { frame: Frame, confidence: List<u8> } where confidence.size == frame.size

fn checksum(address: Address, payload: [u8]) -> u64 {
  claim result == crc.crc64_of(0, address_bytes(address) + payload)

  proof crc_continues(address_bytes(address), payload)
  crc.crc64(crc.crc64(crc.crc64(0, address.0.be_bytes()), address.1.be_bytes()), payload)
}

spec fn address_bytes(address: Address) -> [u8] {
  big_endian_bytes(address.0, 4) + big_endian_bytes(address.1, 2)
}

proof fn crc_continues(first: [u8], rest: [u8]) {
  claim crc.crc64_of(crc.crc64_of(0, first), rest) == crc.crc64_of(0, first + rest)
}

pub fn encode(address: Address, payload: [u8]) -> Frame {
  require 1 <= payload.size <= bulletins.max_block_size
  claim passes(address, result) and result[..result.size - 8] == payload

  concat([payload, checksum(address, payload).be_bytes()])
}

pub fn payload(frame: Frame) -> [u8] { frame[..frame.size - checksum_size] }

// The bits in which the frame's checksum differs from the one that its payload should have.
pub fn syndrome(address: Address, frame: Frame) -> u64 {
  heard = frame.be64(frame.size - checksum_size) else panic("a frame ends with a checksum")
  checksum(address, payload(frame)) ^ heard
}

pub fn passes(address: Address, frame: Frame) -> Bool {
  // The last eight bytes are the CRC-64 of the address and all the bytes before them.
  spec end = frame.size - 8
  claim result
    == (big_endian(frame[end..]) == crc.crc64_of(0, address_bytes(address) + frame[..end]))

  syndrome(address, frame) == 0
}

// Bits are numbered from the top of the first byte.
fn mask(bit: Size) -> u8 { u8(0x80) >> (bit % 8) }

pub spec fn has_bit(bytes: [u8], bit: Int) -> Bool {
  opaque
  0 <= bit < 8 * bytes.size and (bytes[bit / 8] >> (7 - bit % 8)) & 1 == 1
}

pub fn is_set(bytes: [u8], bit: Size) -> Bool {
  claim result == has_bit(bytes, bit)

  (bytes[bit / 8] & mask(bit)) != 0
}

pub fn flip(edit bytes: [u8], bit: Size) {
  claim every other: Int {
    has_bit(bytes, other) == (has_bit(old bytes, other) != (other == bit))
  }

  bytes[bit / 8] ^= mask(bit)
}
