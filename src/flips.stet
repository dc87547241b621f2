// Mends a frame by flipping some of its least certain bits.
//
// A CRC is linear: flipping several bits changes the syndrome by the XOR of what each would do
// alone. So Gaussian elimination finds the combination that cancels it, with the same result as
// trying every one.
import ./frames { Address, Frame }
import ./vote { Guess }

// Each bit that may be flipped uses up one of the checksum's 64. With 32 left, a wrong frame gets
// through about one try in four billion.
pub const max_flips = 32

type FlipLimit = Int where 0 <= it <= max_flips

// A set of flips, as a mask over the doubtful bits, and the syndrome that goes with it.
data Combination { flips: u32, syndrome: u64 }

// Returns the frame that passes its checksum and differs from the guess only in its `limit` least
// certain bits, if there is one.
pub fn mend(address: Address, guess: Guess, limit: FlipLimit = max_flips) -> Frame? {
  claim if result is some(frame) { frames.passes(address, frame) }
  claim if frames.passes(address, guess.frame) { result is some(frame) and frame == guess.frame }

  syndrome = frames.syndrome(address, guess.frame)
  if syndrome == 0 { return guess.frame }

  doubtful = least_certain(guess.certainty, limit)
  effects = doubtful.map(bit => frames.syndrome(address, flipped(guess.frame, [bit])) ^ syndrome)
  flips = try combine_to_match(effects, syndrome)
  var chosen = List<Size>()
  for index, bit in doubtful {
    if (flips >> index) & 1 == 1 { chosen.push(bit) }
  }

  frame = flipped(guess.frame, chosen)
  if not frames.passes(address, frame) { panic("the flips cancel the syndrome") }
  frame
}

// Of two bits that are equally certain, the earlier comes first. This avoids sorting them all,
// which took a third of the server's time.
fn least_certain(certainty: [Int], limit: FlipLimit) -> List<Size> {
  var least = List<Size>()
  for bit, value in certainty {
    if least.size == limit and least.last() is some(last) and value >= certainty[last] { continue }
    least.insert(least.partition_point(other => certainty[other] <= value), bit)
    least.truncate(limit)
  }

  least
}

fn flipped(frame: Frame, bits: [Size]) -> Frame {
  var bytes: List<u8> = copy frame
  for bit in bits { frames.flip(edit bytes, bit) }
  bytes
}

// Returns a mask of the effects whose XOR is `target`.
fn combine_to_match(effects: [u64], target: u64) -> u32? {
  require effects.size <= max_flips

  var basis = List<Combination>()
  for index, effect in effects {
    rest = reduce(basis, Combination { flips: u32(1) << index, syndrome: effect })
    if rest.syndrome != 0 { basis.push(rest) }
  }

  rest = reduce(basis, Combination { flips: 0, syndrome: target })
  if rest.syndrome == 0 { rest.flips } else { none }
}

// Clears the leading bit of each row of the basis from a combination's syndrome.
fn reduce(basis: [Combination], start: Combination) -> Combination {
  var rest = start
  for row in basis {
    syndrome = rest.syndrome ^ row.syndrome
    if syndrome < rest.syndrome {
      rest = Combination { flips: rest.flips ^ row.flips, syndrome }
    }
  }

  rest
}
