// Makes the murmur of an utterance: a buzz at the melody's pitch, shaped into vowels by two
// resonances, with a little noise for consonants.
import math { tau }
import ../rules/cast { Person }
import ../rules/melody { Melody }
import ../rules/syllables { Vowel }
import ./filter { Noise, Resonator, rate, sample_count, transposed }

// `size` scales the resonances, which are higher in a smaller throat.
pub data Throat { hertz: F64, size: F64, breathiness: F64, volume: F64 }

pub table throat(person: Person) -> Throat {
  :pomfret => Throat { hertz: 116.0, size: 0.92, breathiness: 0.02, volume: 1.0 }
  :teo     => Throat { hertz: 158.0, size: 1.04, breathiness: 0.08, volume: 0.85 }
  :captain => Throat { hertz: 182.0, size: 0.98, breathiness: 0.16, volume: 0.95 }
  :adair   => Throat { hertz: 262.0, size: 1.2, breathiness: 0.05, volume: 0.8 }
  :quiet   => Throat { hertz: 222.0, size: 1.12, breathiness: 0.3, volume: 0.55 }
  :you     => Throat { hertz: 138.0, size: 1.08, breathiness: 0.04, volume: 0.9 }
}

table formants(vowel: Vowel) -> (F64, F64) {
  :a => (720.0, 1200.0)
  :e => (520.0, 1750.0)
  :i => (340.0, 2100.0)
  :o => (500.0, 880.0)
  :u => (360.0, 950.0)
}

// What the mouth is doing at one moment.
data Shape { hertz: F64, low: F64 = 500.0, high: F64 = 1400.0, voicing: F64 = 0.0, hiss: F64 = 0.0 }

fn shape_at(melody: Melody, voice: Throat, time: Int) -> Shape {
  hertz = transposed(voice.hertz, melody.pitch(time))
  note = melody.note_at(time) else return Shape { hertz }
  (low, high) = formants(note.syllable.vowel)
  voicing = melody.loudness(time)
  vowel = Shape { hertz, low: low * voice.size, high: high * voice.size, voicing }
  if time - note.start > 45 { return vowel }
  match note.syllable.onset {
    :open => vowel
    :hum => Shape { ..vowel, low: 260.0, voicing: 0.45 }
    :hiss => Shape { ..vowel, voicing: 0.1, hiss: 0.1 }
    :stop => Shape { ..vowel, voicing: 0.0, hiss: if time - note.start > 33 { 0.16 } else { 0.0 } }
  }
}

// A mouth can't jump from one shape to the next, and a sound that did would click.
fn Shape.approach(edit self, target: Shape) {
  @hertz = target.hertz
  @low += (target.low - @low) * 0.002
  @high += (target.high - @high) * 0.002
  @voicing += (target.voicing - @voicing) * 0.005
  @hiss += (target.hiss - @hiss) * 0.01
}

// The shape is worked out once for this many samples.
const block = 48

// At a pace under 1 the words come more slowly, at the same pitch.
pub fn murmur(melody: Melody, person: Person, pace: F64) -> List<F32> {
  voice = throat(person)
  var samples = List<F32>(), shape = Shape { hertz: voice.hertz }, cycle = 0.0, noise = Noise {}
  var low = Resonator {}, high = Resonator {}, teeth = Resonator {}

  // It runs on a little, to die away.
  for first in 0..sample_count(F64(melody.length + 60) / pace) by block {
    time = (F64(first) * 1000.0 * pace / F64(rate)).to_int_clamped(0, melody.length + 60)
    target = shape_at(melody, voice, time)
    for _ in 0..block {
      shape.approach(target)
      cycle += shape.hertz / F64(rate)
      cycle -= cycle.floor()
      air = noise.next()
      buzz = (1.0 - 2.0 * cycle + air * voice.breathiness) * shape.voicing

      // The plain tone under the vowel is what makes the pitch easy to follow.
      tone = (tau * cycle).sin() * shape.voicing
      vowel = low.pass(buzz, shape.low, 4.0) + 0.6 * high.pass(buzz, shape.high, 7.0)
      consonant = teeth.pass(air * shape.hiss, 3600.0, 2.0)
      samples.push(F32((0.2 * tone + 0.55 * vowel + 0.5 * consonant) * voice.volume))
    }
  }

  samples
}
