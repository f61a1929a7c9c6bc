// An ear for the tests, which knows nothing of how a sound was made.
import ./filter { rate }

fn between(samples: [F32], from: Int, to: Int) -> [F32] {
  samples[from * rate / 1000..to * rate / 1000]
}

// The loudest sample between two times.
pub fn peak(samples: [F32], from: Int, to: Int) -> F64 {
  between(samples, from, to).map(sample => F64(sample).abs()).max() else 0.0
}

// The pitch at a time, within an octave's range from `lowest`, by the delay at which the sound
// best matches itself.
pub fn pitch(samples: [F32], time: Int, lowest: Int) -> F64 {
  window = between(samples, time - 20, time + 40)
  var best = 0, least_difference = 1e9
  for delay in rate / (lowest * 2)..rate / lowest {
    var difference = 0.0
    for at in 0..window.size / 2 { difference += F64(window[at] - window[at + delay]).abs() }
    if difference < least_difference { (best, least_difference) = (delay, difference) }
  }

  F64(rate) / F64(best)
}

pub fn semitones(from: F64, to: F64) -> F64 { 12.0 * (to / from).log2() }
