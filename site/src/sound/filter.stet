// The parts that every sound is built from.
import math { pi }

// Samples per second. A murmur has nothing in it that needs more.
pub const rate = 24_000

pub fn sample_count(milliseconds: F64) -> Int {
  (milliseconds * F64(rate) / 1000.0).to_int() else panic("a sound's length is finite")
}

pub fn transposed(hertz: F64, semitones: F64) -> F64 { hertz * (semitones / 12.0).exp2() }

// A band-pass filter, which stays stable while it's being retuned.
pub data Resonator { low: F64 = 0.0, band: F64 = 0.0 }

// The sharper it is, the longer it rings. `hertz` has to be well under a quarter of the rate.
pub fn Resonator.pass(edit self, input: F64, hertz: F64, sharpness: F64) -> F64 {
  tuning = 2.0 * pi * hertz / F64(rate)
  @low += tuning * @band
  @band += tuning * (input - @low - @band / sharpness)
  @band / sharpness
}

// White noise from -1 to 1, which is the same every time.
pub data Noise { seed: Int = 1 }

pub fn Noise.next(edit self) -> F64 {
  @seed = @seed * 16_807 % 2_147_483_647
  F64(@seed) / 1_073_741_823.5 - 1.0
}
