// The bulletins that the tests broadcast, and the copies of them that stations hear.
import codec
import sha256
import ../bulletins { Announcement, BlockNumber }
import ../frames { Address, Frame, Signal }
import ../keys { Name }

pub const good_stations: List<Name> = ["oslo", "lima", "perth"]
pub const bad_stations: List<Name> = ["quito", "rome"]

// ## Any bulletin

pub fn announcement_of(text: Str) -> Announcement {
  Announcement { size: text.size, block_size: 16, digest: sha256.sha256(text) }
}

// The frame, with the same confidence in every byte.
pub fn signal_of(take frame: Frame, confidence: u8 = 255) -> Signal {
  Signal { confidence: List.filled(frame.size, confidence), frame }
}

pub fn inverted(frame: Frame) -> Frame { frame.map(byte => ~byte) }

// A line of `forward`'s input.
pub fn line_of(number: BlockNumber, signal: Signal) -> Text {
  "{number} {codec.hex(signal.frame)} {codec.hex(signal.confidence)}\n"
}

// The output of `seq`. Up to 20,000, it fills 426 blocks of 256 bytes.
pub fn numbers_to(last: Size) -> Text { List.filled_by(last, n => "{n + 1}\n").join("") }

// ## The news, which is bulletin 7 and has blocks of 16, 16 and 6 bytes

pub const news = "Storm warning for all northern waters."

pub type NewsBlock = BlockNumber where it < 3

pub fn news_copy(number: BlockNumber, inverted_bytes: [Int] = []) -> Signal {
  var frame = frames.encode((7, number), news.bytes.chunks(16).list()[number])
  for at in inverted_bytes { frame[at] = ~frame[at] }
  signal_of(frame)
}

pub fn news_line(number: BlockNumber, inverted_bytes: [Int] = []) -> Text {
  line_of(number, news_copy(number, inverted_bytes))
}

// ## The letters, which fill three blocks

pub const letters = "aaaaaaaaaaaaaaaabbbbbbbbbbbbbbbbcccccccccccccccc"

// The letters repeat after the third block.
pub fn letters_frame(address: Address) -> Frame {
  frames.encode(address, letters.bytes.chunks(16).list()[address.1 % 3])
}

pub fn letters_copy(address: Address) -> Signal { signal_of(letters_frame(address)) }

pub fn letters_line(number: BlockNumber) -> Text { line_of(number, letters_copy((7, number))) }

// Quito and Rome are sure of every bit, and wrong. Oslo and Lima each get one byte wrong.
pub fn letters_copy_from(station: Name, address: Address) -> Signal {
  var frame = letters_frame(address)
  if bad_stations.has(station) {
    return signal_of(inverted(frame), confidence: if station == "quito" { 255 } else { 254 })
  }

  at = if station == "oslo" { 8 } else { 10 }
  frame[at] = ~frame[at]
  signal_of(frame, confidence: 50)
}
