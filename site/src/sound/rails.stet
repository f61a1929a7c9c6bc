// The beat of the rails, as a loop. It's in five-eight time, as Teo points out.
import math { tau }
import ./filter { Noise, Resonator, rate }

// In seconds.
const bar = 1.6
const bars = 4

// When in the bar each wheel crosses a joint, and how hard.
const knocks = [(0.1, 1.0), (0.26, 0.7), (0.74, 0.85), (0.9, 0.6)]

pub fn rails() -> List<F32> {
  count = filter.sample_count(bar * F64(bars) * 1000.0)
  var samples = List<F32>(), floor = Resonator {}, wind = Resonator {}, steel = Resonator {}

  // The first time round only settles the filters, so that the loop's end leads into its start.
  for round in 0..2 {
    var noise = Noise {}
    for at in 0..count {
      time = F64(at) / F64(rate)
      white = noise.next()
      (thump, clack) = knock(time - (time / bar).floor() * bar)
      rumble = 0.5 * floor.pass(white, 75.0, 1.2) + 0.035 * wind.pass(white, 520.0, 0.7)
      sample = rumble + 0.09 * thump + 0.42 * steel.pass(white * clack, 640.0, 3.0)
      if round == 1 { samples.push(F32(sample)) }
    }
  }

  samples
}

// The low thump, and the strength of the clack, this far into the bar.
fn knock(time: F64) -> (F64, F64) {
  var thump = 0.0, clack = 0.0
  for (start, force) in knocks {
    age = time - start
    if age < 0.0 or age > 0.4 { continue }
    thump += force * (tau * 68.0 * age).sin() * (-age * 22.0).exp()
    clack += force * (-age * 45.0).exp()
  }

  (thump, clack)
}
