// Returns the share of the bits that were wrong, in the bytes with at least this confidence.
fn error_rate(take channel: Channel, least_confidence: u8) -> F64 {
  var bits = 0, wrong = 0
  for _ in 0..200 {
    signal = channel.hear(List.filled(500, u8(0x5a)))
    for at, byte in signal.frame {
      if signal.confidence[at] < least_confidence { continue }
      bits += 8
      wrong += (byte ^ 0x5a).count_ones()
    }
  }

  F64(wrong) / F64(bits)
}

// For binary phase-shift keying under Rayleigh fading at 10 dB, the textbook rate is 2.33%.
expect 0.021 < error_rate(Channel(1, 10, boasts: false), 0) < 0.026

expect error_rate(Channel(1, 10, boasts: false), 255) < 0.0001
expect error_rate(Channel(1, 10, boasts: true), 255) > 0.02
