import ./cast { passengers }
import ./journey { replay }
import ./nights { best_night, end_of_night, thwarted_night }

fn moods(presses: [Int]) -> List<Mood> {
  night = replay(presses, end_of_night)
  passengers.map(person => mood(night, person))
}

test "at the last station, the tags say whose stories were told" {
  expect moods([]) == [:told, :gone, :listening, :discouraged, :listening]
  expect moods(best_night) == [:told, :gone, :told, :told, :told]
}

test "the quiet one doesn't have the floor once Mr. Pomfret is getting in ahead of her" {
  expect [248_319, 248_320, 250_000, 253_000].map(now => mood(replay(thwarted_night, now), :quiet))
    == [:drawing_breath, :listening, :listening, :listening]
}

test "the quiet one keeps the floor through an aside of Mr. Pomfret's" {
  // His aside begins at 283.64, and his turn at 288.053.
  presses = best_night[..4]
    + [93_183, 108_968, 125_816, 157_203, 173_914, 215_009, 247_124, 266_897, 280_770]
  expect [284_000, 288_052, 288_053].map(now => mood(replay(presses, now), :quiet))
    == [:awaited, :drawing_breath, :listening]
}
