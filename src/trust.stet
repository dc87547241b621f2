// Learns how far to believe a station. Each of its copies is graded against the accepted block, and
// its weight at a level of confidence comes from how often it was wrong at that level. So a station
// gains nothing by overstating its confidence, and loses nothing by understating it.
import ./frames { Frame, Signal }
import ./vote { Ballot, Weight }

const confidences_per_level = 16
const level_count = 256 / confidences_per_level

// A station's own word counts as this many graded bits, so a few blocks outweigh it.
const prior_bits = 256.0

// A tally that passes this is halved, so that the weight follows a change in conditions.
const remembered_bits = 1 << 18

type Level = Int where 0 <= it < level_count

pub data Tally { bits: Size = 0, wrong: Size = 0 } where wrong <= bits <= remembered_bits

// Everything that a station has been graded on. This is for people to read, and is never halved.
pub data Totals { copies: u64 = 0, bits: u64 = 0, wrong: u64 = 0 }

pub data TrackRecord {
  levels: [Tally; level_count] = [Tally {}; level_count],
  totals: Totals = Totals {},
}

// A byte that wasn't heard has no level. It gets no say, and isn't graded.
fn level_of(confidence: u8) -> Level? {
  if confidence == 0 { none } else { Int(confidence) / confidences_per_level }
}

pub fn TrackRecord.grade(edit self, signal: Signal, truth: Frame) {
  require signal.frame.size == truth.size
  claim @totals.copies == old @totals.copies + 1

  @totals.copies += 1
  for at, confidence in signal.confidence {
    level = level_of(confidence) else continue
    errors = signal.frame[at] ^ truth[at]
    @levels[level] = @levels[level].with_byte(errors)
    @totals.bits += 8
    @totals.wrong += u64(errors.count_ones())
  }
}

fn Tally.with_byte(self, errors: u8) -> Tally {
  bits = @bits + 8
  wrong = @wrong + errors.count_ones()
  if bits > remembered_bits {
    Tally { bits: bits / 2, wrong: wrong / 2 }
  } else {
    Tally { bits, wrong }
  }
}

pub fn TrackRecord.ballot(self, signal: Signal) -> Ballot {
  claim result.frame == signal.frame

  by_level = List.filled_by(level_count, level => @weight(level))
  weights = signal.confidence.map(confidence => {
    if level_of(confidence) is some(level) { by_level[level] } else { Weight(0) }
  })

  Ballot { frame: signal.frame, weights }
}

// The weight is the logarithm of the odds that a bit is right, in sixteenths of a doubling. If
// errors are independent, adding such weights gives the likeliest bit.
fn TrackRecord.weight(self, level: Level) -> Weight {
  tally = @levels[level]
  error_rate =
    (F64(tally.wrong) + prior_bits * stated_error_rate(level)) / (F64(tally.bits) + prior_bits)
  if error_rate >= 0.5 { return 0 }  // It's no better than a coin.
  weight = (16.0 * ((1.0 - error_rate) / error_rate).log2()).round()
  Weight(weight.to_int(0, 65_535) else panic("the odds are at most about 2^18"))
}

// Until it has been graded, a station's odds of being right double with every two levels. They run
// from 1.4 to 1 at the lowest, to 256 to 1 at the highest.
fn stated_error_rate(level: Level) -> F64 { 1.0 / (1.0 + 2.0.pow(F64(level + 1) / 2.0)) }
