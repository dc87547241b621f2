// The broadcaster's command, which cuts a bulletin into the frames that go on the air.
import ./bulletins { BlockNumber, BlockSize, BulletinId }
import ./frames
import ./lines
import ./problems { Problem }

// Prints every frame, or just those in a repeat list.
pub fn encode(id: BulletinId, contents: [u8], block_size: BlockSize, repeat_list: Str?) {
  block_count = bulletins.announcement_of(contents, block_size).block_count()
  numbers = match repeat_list {
    some(text) => parse_repeat_list(text, block_count)
    none => List.filled_by(block_count, number => u16(number))
  }

  payloads = contents.chunks(block_size).list()
  for number in numbers {
    Console.print(lines.format_frame(number, frames.encode((id, number), payloads[number])))
  }
}

fn parse_repeat_list(text: Str, block_count: Int) -> List<BlockNumber> {
  text.words().map(word => {
    if lines.parse_number(word) is some(number) and number < block_count { return number }
    fail Problem { message: "the repeat list has {word}, which isn't a block of this bulletin" }
  })
}
