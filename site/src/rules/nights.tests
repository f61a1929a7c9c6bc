// Nights that several tests play.

// Every journey is over by this time.
pub const end_of_night = 450_000

// When to press so that all five stories are finished.
pub const best_night: List<Int> = [
  11_443, 34_436, 56_805, 79_262, 94_022, 132_844, 166_604, 193_505, 216_285, 249_353, 287_345,
  299_216,
]

// "There's always someone listening" occurs to you 3.8 seconds before the last station.
pub const late_thought_night: List<Int> = [122_159, 154_751, 194_309]
