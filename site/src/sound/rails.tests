import ./listening { peak }

test "the knocks stand out from the rumble, and it all stays under the voices" {
  samples = rails()
  expect samples.size == 153_600
  expect peak(samples, 1700, 1760) > 1.5 * peak(samples, 1300, 1690)
  expect peak(samples, 0, 6400) < 0.25
}

test "the loop joins up without a click" {
  samples = rails()
  expect F64(samples[0] - samples[samples.size - 1]).abs() < 0.03
}
