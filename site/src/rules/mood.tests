import ./cast { passengers }
import ./journey { replay }
import ./nights { best_night, end_of_night }

fn moods(presses: [Int]) -> List<Mood> {
  night = replay(presses, end_of_night)
  passengers.map(person => mood(night, person))
}

test "at the last station, the tags say whose stories were told" {
  expect moods([]) == [:told, :gone, :listening, :discouraged, :listening]
  expect moods(best_night) == [:told, :gone, :told, :told, :told]
}
