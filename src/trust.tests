fn zeros() -> Frame { List.filled(520, u8(0)) }

fn signal_of(byte: u8, confidence: u8) -> Signal {
  Signal { frame: List.filled(520, byte), confidence: List.filled(520, confidence) }
}

// Grades copies in which every byte has these bits wrong.
fn TrackRecord.after(take self, copies: Int, errors: u8, confidence: u8) -> TrackRecord {
  var record = self
  for _ in 0..copies { record.grade(signal_of(errors, confidence), zeros()) }
  record
}

fn TrackRecord.weight_at(self, confidence: u8) -> Weight {
  @ballot(signal_of(0, confidence)).weights[0]
}

test "a new station is taken at its word" {
  weights = [0, 1, 15, 16, 128, 255].map(confidence => TrackRecord {}.weight_at(u8(confidence)))
  expect weights == [0, 8, 8, 16, 72, 128]
}

test "the weight settles at the odds that a bit is right" {
  // One bit in eight is wrong, and 16 log2(7) is 45, whatever confidence the station states.
  confidence = each(u8(1), u8(255))
  expect TrackRecord {}.after(100, 0b1, confidence).weight_at(confidence) == 45
}

test "a station that's no better than a coin gets no say" {
  expect TrackRecord {}.after(20, each(u8(0x0f), u8(0xff)), 255).weight_at(255) == 0
}

test "errors that a station warned of don't count against the bytes that it's sure of" {
  expect TrackRecord {}.after(20, 0xff, each(u8(0), u8(20))).weight_at(255) == 128
}

test "a long record, good or bad, is soon forgotten" {
  expect TrackRecord {}.after(2000, 0, 255).after(200, 0x0f, 255).weight_at(255) < 8
  expect TrackRecord {}.after(2000, 0x0f, 255).after(400, 0, 255).weight_at(255) > 128
}

test "a wrong bit never raises a weight" (tally: Tally, level: Level) {
  var right = TrackRecord {}, wrong = TrackRecord {}
  right.levels[level] = tally.with_byte(0)
  wrong.levels[level] = tally.with_byte(1)
  expect wrong.weight(level) <= right.weight(level)
}

test "the best possible record has a weight in range" {
  var record = TrackRecord {}
  record.levels[15] = Tally { bits: remembered_bits, wrong: 0 }
  expect record.weight(15) == 288
}

test "the totals count every copy, and the bits that were heard" {
  record = TrackRecord {}.after(100, 0b11, 200).after(1, 0xff, 0)
  expect record.totals == Totals { copies: 101, bits: 416_000, wrong: 104_000 }
}
