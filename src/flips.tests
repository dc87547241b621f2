import random
import ./bulletins

const address: Address = (7, 2)

fn random_frame(edit rng: random.Rng, payload_size: Int) -> Frame {
  frames.encode(address, List.filled_by(payload_size, _ => u8(rng.below(256))))
}

// Returns each bit of a frame once, in a random order.
fn shuffled_bits(edit rng: random.Rng, frame: Frame) -> List<Size> {
  var bits = List.filled_by(8 * frame.size, bit => Size(bit))
  rng.shuffle(edit bits)
  bits
}

// `ranking` has the bits from the least certain to the most.
fn guess_of(frame: Frame, ranking: [Size]) -> Guess {
  var certainty = List.filled(ranking.size, 0)
  for rank, bit in ranking { certainty[bit] = rank }
  Guess { frame, certainty }
}

fn those_in_mask(bits: [Size], mask: u32) -> List<Size> {
  var chosen = List<Size>()
  for index, bit in bits {
    if (mask >> index) & 1 == 1 { chosen.push(bit) }
  }

  chosen
}

test "any errors in the 32 least certain bits are mended, and none beyond them" (
  seed: u64,
  payload_size: bulletins.BlockSize,
  errors: u32,
) {
  var rng = random.new(seed)
  sent = random_frame(edit rng, payload_size)
  ranking = shuffled_bits(edit rng, sent)
  damaged = flipped(sent, those_in_mask(ranking[..32], errors))
  expect mend(address, guess_of(damaged, ranking)) == sent
  expect mend(address, guess_of(flipped(damaged, [ranking[32]]), ranking)) is none
}

// The plain version tries each combination in turn.
fn try_every_flip(frame: Frame, doubtful: [Size]) -> Frame? {
  for mask in 0..u32(1) << doubtful.size {
    candidate = flipped(frame, those_in_mask(doubtful, mask))
    if frames.passes(address, candidate) { return candidate }
  }

  none
}

type SmallLimit = Int where 0 <= it <= 8

test "solving for the flips is the same as trying them all" (
  seed: u64,
  errors: u8,
  limit: SmallLimit,
) {
  var rng = random.new(seed)
  sent = random_frame(edit rng, 20)
  ranking = shuffled_bits(edit rng, sent)
  damaged = flipped(sent, those_in_mask(ranking[..8], errors))
  expect mend(address, guess_of(damaged, ranking), limit)
    == try_every_flip(damaged, ranking[..limit])
}

test "the least certain bits are those that a sort puts first" (
  certainty: List<Int>,
  limit: SmallLimit,
) {
  bits = List.filled_by(certainty.size, bit => Size(bit))
  expect least_certain(certainty, limit) == bits.sorted_by(bit => certainty[bit]).first_items(limit)
}

test "effects that depend on each other still combine" {
  expect combine_to_match([0b011, 0b110, 0b101, 0b1000], 0b1101) == 0b1011
  expect combine_to_match([0b011, 0b110, 0b101], 0b001) is none
}

test "noise isn't mended into a block" (seed: u64) {
  var rng = random.new(seed)
  noise: Frame = List.filled_by(72, _ => u8(rng.below(256)))
  expect mend(address, guess_of(noise, shuffled_bits(edit rng, noise))) is none
}
