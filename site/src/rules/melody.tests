import ./journey { replay }
import ./nights { best_night, end_of_night }

test "in every phrase of a night, the pitch falls exactly when you may come in" {
  for said in replay(best_night, end_of_night).record.said {
    melody = Melody(said)
    expect melody.length == said.end - said.start
    for time in 0..melody.length - 50 by 50 {
      if said.is_finishing(said.start + time) {
        expect melody.pitch(time + 50) < melody.pitch(time)
      } else {
        expect melody.pitch(time) >= 0.0 and not melody.is_falling(time)
      }
    }
  }
}
