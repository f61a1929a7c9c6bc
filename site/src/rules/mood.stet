// What you can tell about someone by looking at them.
import ./cast { Person }
import ./journey { Journey }
import ./lines { has_story_left }
import ./thwarted { is_getting_in_ahead }
import ./transcript { Transcript }
import ./turns { is_discouraged }

pub table Mood   | caption: Str {
  not_yet_aboard | "on at"
  gone           | "got off"
  speaking       | "speaking"
  cut_off        | "waiting for room"
  drawing_breath | "drawing breath"
  awaited        | "has the floor"
  discouraged    | "left hanging"
  told           | "story told"
  listening      | ""
}

pub fn mood(journey: Journey, person: Person) -> Mood {
  leg = journey.train.seated_leg(journey.now)
  if not person.is_aboard(leg) {
    return if leg < person.boards { :not_yet_aboard } else { :gone }
  }

  speaker = journey.speaking()?.line.speaker
  if speaker == person { return :speaking }
  if person == :you { return :listening }
  if journey.record.unfinished_line(person) is not none { return :cut_off }
  if journey.favorite == person and not is_getting_in_ahead(journey) {
    return if speaker is none { :drawing_breath } else { :awaited }
  }

  if not has_story_left(journey.record, person) { return :told }
  if is_left_hanging(journey.record, person) { :discouraged } else { :listening }
}

// A question isn't left hanging until the talk has moved on from it.
fn is_left_hanging(record: Transcript, person: Person) -> Bool {
  at = record.last_heard() else return false
  is_discouraged(record, person) and not record.said[at].advances(person)
}

pub fn Mood.is_present(self) -> Bool { self is not :not_yet_aboard | :gone }

// Whom everyone is looking at.
pub fn center_of_attention(journey: Journey) -> Person? {
  if journey.speaking() is some(said) { return said.speaker() }
  if journey.favorite is some(person) { return person }
  journey.record.said.last()?.line.speaker
}
