// What a screen reader is given. It speaks whenever this changes.
import ./caption { announcement, as_heard }
import ./journey { Journey }
import ./utterance { Utterance }

// It gets each phrase whole as it begins, since it couldn't keep up word by word. So if you cut one
// off, your remark comes with how much of that was heard.
pub fn read_out(journey: Journey) -> Text {
  if journey.train.is_in_station(journey.now) { return announcement(journey.train) }
  said = journey.speaking() else return ""
  phrase = "{said.speaker().title}: {said.text()}"
  if journey.record.said.last() is some(last) and last.is_cut {
    "{cut_notice(last)} {phrase}"
  } else {
    phrase
  }
}

fn cut_notice(cut: Utterance) -> Text {
  words = as_heard(cut)
  if words == "—" { return "{cut.speaker().title} was cut off before a word." }
  "{cut.speaker().title} was cut off at “{words}”"
}
