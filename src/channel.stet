// A simulated shortwave path and receiver, for trying the server without a radio.
import io
import random
import ./frames { Frame, Signal }
import ./lines
import ./problems { Problem }

// How much of the path's gain carries over from one byte to the next. A fade lasts about ten bytes.
const steadiness = 0.9

pub type Decibels = Int where -20 <= it <= 60

// The path's gain is a complex number that drifts at random, which gives Rayleigh fading.
pub type Channel { rng: random.Rng, noise_power: F64, boasts: Bool, gain: (F64, F64) = (1.0, 0.0) }

// A receiver that boasts claims full confidence in every byte.
pub fn Channel.new(seed: u64, signal_to_noise: Decibels, boasts: Bool) -> Channel {
  Channel {
    rng: random.new(seed),
    noise_power: 0.5 / 10.0.pow(F64(signal_to_noise) / 10.0),
    boasts,
  }
}

// Reads frames from standard input, and prints each as it would be heard.
pub fn Channel.relay(edit self) {
  var line_number = 0
  io.each_stdin_line(line => {
    line_number += 1
    (number, frame) = lines.parse_frame(line)
      else fail Problem { message: "line {line_number}: it isn't BLOCK FRAME" }

    Console.print(lines.format_reception(number, @hear(frame)))
  })
}

pub fn Channel.hear(edit self, sent: Frame) -> Signal {
  var frame = List.filled(sent.size, u8(0)), confidence = List<u8>()
  for at in 0..sent.size {
    amplitude = @next_amplitude()
    var weakest = F64.infinity()
    for bit in 8 * at..8 * at + 8 {
      level = if frames.is_set(sent, bit) { amplitude } else { -amplitude }
      sample = level + @noise_power.sqrt() * @rng.normal()
      if sample > 0.0 { frames.flip(edit frame, bit) }
      weakest = min(weakest, sample.abs())
    }

    log_odds = 2.0 * amplitude * weakest / @noise_power
    confidence.push(if @boasts { 255 } else { u8((32.0 * log_odds).to_int_clamped(1, 255)) })
  }

  Signal { frame, confidence }
}

fn Channel.next_amplitude(edit self) -> F64 {
  spread = ((1.0 - steadiness * steadiness) / 2.0).sqrt()
  real = steadiness * @gain.0 + spread * @rng.normal()
  imaginary = steadiness * @gain.1 + spread * @rng.normal()
  @gain = (real, imaginary)
  (real * real + imaginary * imaginary).sqrt()
}
