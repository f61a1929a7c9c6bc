// An old upright piano, for the stations' chime and the tune that all the stories are about.
import math { tau }
import ./filter { rate, sample_count, transposed }

pub type Tune = chime | lullaby

// Each note is its semitones above middle C, and its length in beats.
const chime: List<(F64, F64)> = [(16.0, 1.0), (12.0, 1.0)]

// The fifth note should be an A, but that's the string that Mr. Pomfret heard get knocked flat.
const lullaby: List<(F64, F64)> = [
  (4.0, 1.0), (7.0, 1.0), (12.0, 2.0), (11.0, 1.0), (8.3, 1.0), (7.0, 2.0),
  (5.0, 1.0), (4.0, 1.0), (2.0, 1.0), (7.0, 1.0), (0.0, 2.0),
]

// In milliseconds.
const beat = 480.0
const ring = 1800.0

pub fn play(tune: Tune) -> List<F32> {
  notes = if tune == :chime { chime } else { lullaby }
  var samples = List.filled(sample_count(notes.sum(note => note.1) * beat + ring), F32(0.0))
  var start = 0.0
  for position, (semitones, beats) in notes {
    // Each note is damped as the next is struck, and the last is left to ring.
    length = if position == notes.size - 1 { ring } else { beats * beat + 80.0 }
    strike(edit samples[sample_count(start)..], transposed(261.63, semitones), length)
    start += beats * beat
  }

  samples
}

// A string's higher partials are weaker, and die sooner.
fn strike(edit samples: [F32], hertz: F64, length: F64) {
  count = sample_count(length)
  for at in 0..count {
    age = F64(at) / F64(rate)
    var sum = 0.0
    for partial in [1.0, 2.002, 3.006] {
      sum += (tau * hertz * partial * age).sin() * (-age * 2.2 * partial).exp() / partial
    }

    hammer = min(age * 300.0, 1.0)
    damper = min(F64(count - at) / 2400.0, 1.0)
    samples[at] += F32(0.14 * sum * hammer * damper)
  }
}
