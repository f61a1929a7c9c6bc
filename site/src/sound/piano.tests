import ./listening { peak, pitch, semitones }

test "the lullaby's fifth note is most of a semitone under A" {
  samples = play(:lullaby)
  expect -0.9 < semitones(440.0, pitch(samples, 2500, 300)) < -0.5
  expect peak(samples, 0, 8000) < 0.5
}
