// Nights that several tests play.
import random
import ./doze { Doze }
import ./journey { Journey, replay }
import ./night { Night }

// Every journey is over by this time.
pub const end_of_night = 450_000

// When to press so that all five stories are finished.
pub const best_night: List<Int> = [
  11_443, 34_436, 56_805, 79_262, 94_022, 132_844, 166_604, 193_505, 216_285, 249_353, 287_345,
  299_216,
]

// "There's always someone listening" occurs to you 3.8 seconds before the last station.
pub const late_thought_night: List<Int> = [122_159, 154_751, 194_309]

// Mr. Pomfret is cut off until the captain has boarded, so that she hears of the green upright.
pub const late_upright_night: List<Int> = [8200, 32_800, 52_500]

// You turn the subject to the quiet passenger, and Mr. Pomfret gets in ahead of her at 248.32.
pub const thwarted_night: List<Int> = [7000, 245_700]

pub fn ridden(journey: Journey, dozes: [Doze] = [], notebook_date: Int = 0) -> Night {
  Night { journey, dozes, notebook_date }
}

// The same night, as it was at an earlier time. It's a model of going back, and so uses no seat.
pub fn rewound(night: Journey, time: Int) -> Journey {
  replay(night.presses.filter(press => press < time), time)
}

// How many seconds pass between one press and the next.
pub type Delay = Int where 0 <= it <= 30

pub fn press_times(delays: [Delay], jitter: u8) -> List<Int> {
  var all = List<Int>()
  for delay in delays {
    all.push((all.last() else 0) + delay * 1000 + Int(jitter) * 3)
  }

  all
}

// A whole night that follows the best one for a while, so that the late stories and asides come up.
// After that each thought is held for a time, and then blurted out, said politely or left unsaid.
pub fn drawn_night(seed: u32) -> Journey {
  var rng = random.new(seed)
  opening = best_night[..rng.below(best_night.size + 1)]
  var night = replay(opening, opening.last() else 0)
  while not night.is_over() and night.now < end_of_night {
    night.advance_to(night.now + 100)
    if not night.can_speak() { continue }
    night.advance_to(night.now + rng.below(22_000))
    if rng.below(2) == 0 { wait_for_a_fall(edit night) }
    night.speak()
  }

  night
}

fn wait_for_a_fall(edit night: Journey) {
  while night.speaking() is some(said) and not said.is_finishing(night.now) {
    night.advance_to(night.now + 100)
  }
}
