// The text that passes between the commands and the radios. A frame to send is a line of
// `BLOCK FRAME`, and a reception is `BLOCK FRAME CONFIDENCE`. The block's number is in decimal, and
// the rest is in hex.
import codec
import ./bulletins { BlockNumber }
import ./frames { Frame, Signal }

pub fn format_frame(number: BlockNumber, frame: Frame) -> Text { "{number} {codec.hex(frame)}" }

pub fn format_reception(number: BlockNumber, signal: Signal) -> Text {
  "{format_frame(number, signal.frame)} {codec.hex(signal.confidence)}"
}

pub fn parse_number(word: [u8]) -> BlockNumber? { u16.of(try word.parse_digits(10)) }

pub fn parse_frame(line: [u8]) -> (BlockNumber, Frame)? {
  [number, frame_hex] = line.words().list()[..] else return none
  (try parse_number(number), try Frame.of(try codec.from_hex(frame_hex)))
}

pub fn parse_reception(line: [u8]) -> (BlockNumber, Signal)? {
  [number, frame_hex, confidence_hex] = line.words().list()[..] else return none
  frame = try Frame.of(try codec.from_hex(frame_hex))
  confidence = try codec.from_hex(confidence_hex)
  if confidence.size != frame.size { return none }
  (try parse_number(number), Signal { frame, confidence })
}
