import ./journey { replay }
import ./nights { drawn_night }

const stations: List<Text> = [
  "Marlow Cross, 22:40.",
  "Brack, 00:15. Captain Ruane gets on.",
  "Tarn Junction, 02:05. Mrs. Adair gets on.",
  "Coldharbor, 04:10. Teo gets off.",
  "Skerry. All change.",
]

// Every station, phrase and cut of a finished night, going by its transcript.
fn all_that_happened(night: Journey) -> List<Text> {
  var events = List<Text>()
  for leg, station in stations {
    events.push(station)
    for said in night.record.said.filter(it => it.leg == leg) {
      events.push("{said.speaker().title}: {said.text()}")
      if not said.is_cut { continue }
      place = if as_heard(said) == "—" { "before a word." } else { "at “{as_heard(said)}”" }
      events.push("{said.speaker().title} was cut off {place}")
    }
  }

  events
}

// Each new text, looking just before every press and ten times a second.
fn all_that_was_given(presses: [Int]) -> List<Text> {
  var night = Journey(), showing = "", given = List<Text>()
  while not night.is_over() {
    text = read_out(night)
    if text != showing and not text.is_empty() { given.push(text) }
    showing = text
    next_press = presses.get(night.presses.size) else Int.max_value()
    if night.now == next_press {
      night.speak()
    } else {
      night.advance_to(min(night.now + 100, next_press))
    }
  }

  given
}

test "a screen reader is given every station, phrase and cut of a night, once and in order" (
  seed: u32,
) {
  night = drawn_night(seed)
  expect all_that_was_given(night.presses).join(" ") == all_that_happened(night).join(" ")
}

test "a phrase that's cut off in the breath before it has no words to quote" {
  expect read_out(replay([9100], 9200))
    == "Mr. Pomfret was cut off before a word. You: Everyone gets it wrong the first time."
}
