// What a screen reader is given. It speaks whenever this changes.
import ./journey { Journey }

// It gets each phrase whole as it begins, since it couldn't keep up word by word.
pub fn read_out(journey: Journey) -> Text {
  said = journey.speaking() else return ""
  "{said.speaker().title}: {said.text()}"
}
