import ./phrase { Phrase }
import ./route { Leg }

fn telling(speaker: Person, place: Int, text: Str, leg: Leg, start: Int) -> Utterance {
  line = Line { speaker, part: :story(place), phrase: Phrase(text) }
  Utterance { line, leg, start, end: start + 1000 }
}

// The captain boards after the first phrase, and the third is cut off.
fn sample() -> Transcript {
  Transcript {
    said: [
      telling(:pomfret, 0, "I sold a piano.", 0, 0),
      telling(:teo, 0, "I had an audition.", 1, 2000),
      Utterance { ..telling(:pomfret, 1, "It was green.", 1, 4000), is_cut: true },
    ],
  }
}

test "the last phrase heard is the one before the phrase that was cut off" {
  expect sample().last_heard() == 1
  expect Transcript().last_heard() is none
}

test "people recall only whole phrases that they were aboard for" {
  expect sample().recall(:teo, "a piano") == 0
  expect sample().recall(:captain, "a piano") is none
  expect sample().recall(:captain, "an audition") == 1
  expect sample().recall(:teo, "green") is none
}

test "a phrase that's cut off is remembered, and doesn't move the story on" {
  expect sample().place(:pomfret) == 1
  expect sample().unfinished_line(:pomfret)?.phrase.text == "It was green."
  expect sample().unfinished_line(:teo) is none
}
