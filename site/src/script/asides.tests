import ../rules/journey { replay }
import ../rules/nights { end_of_night }

// What's said about Teo's fifth note once he has got off, and when.
fn after_coldharbor(presses: [Int]) -> List<(Int, Text)> {
  replay(presses, end_of_night).record.said
    .filter(it => not Person.teo.is_aboard(it.leg) and it.text().contains("fifth note"))
    .map(it => (it.start, it.text()))
}

test "Mr. Pomfret doesn't speak to Teo's empty seat" {
  said = after_coldharbor([21_600, 193_700])
  expect not said.any(((_, text)) => text.contains("eh?"))
}

test "nor does he when he resumes that line" {
  said = after_coldharbor([
    19_653, 35_355, 84_331, 103_591, 123_855, 154_128, 171_903, 191_704, 237_622, 249_674,
  ])
  expect said.any(((_, text)) => text.starts_with("As I was saying…"))
  expect not said.any(((_, text)) => text.contains("eh?"))
}
