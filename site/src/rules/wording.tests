// The claims cover the words that a line is given. These read the words that the script wrote into
// it, and know nothing of how any line is phrased.
import ./cast { Person, passengers }
import ./journey { replay }
import ./nights { Delay, best_night, drawn_night, end_of_night, late_upright_night, press_times }
import ./utterance { Part, Reading }

// Words that an aside shares with someone's story or small talk by chance, and refer to nothing.
const everyday: List<Text> = [
  "captain", "could", "couldn't", "have", "know", "late", "lovely", "madam", "myself", "owes",
  "playing", "said", "somebody", "sorry", "that", "then", "think", "this", "it's", "warm", "your",
]

pub fn script_of(person: Person) -> List<Phrase> {
  story(person).list()
    + small_talk(person).list()
    + asides.filter(aside => aside.speaker == person).map(aside => aside.phrase)
}

const gists: List<Text> = passengers.flat_map(person => script_of(person).filter_map(it => it.gist))

fn gists_in(text: Str) -> List<Text> {
  gists.filter(gist => text.lower_ascii().contains(gist.lower_ascii()))
}

pub fn words_in(text: Str) -> List<Text> {
  text.lower_ascii()
    .words()
    .list()
    .map(word => word.bytes.filter(letter => letter is 'a'..='z' | '-' | '\'').utf8_lossy())
}

// The longer words of the text that are somewhere in another passenger's script, and not in
// `known`.
fn borrowed_words(text: Str, speaker: Person, known: [Text]) -> List<Text> {
  others = passengers.filter(person => person != speaker).flat_map(person => script_of(person))
  theirs = words_in(others.map(it => it.text).join(" "))
  all_known = known.join(" ").lower_ascii()
  words_in(text).filter(word => {
    word.size > 3 and theirs.has(word) and not everyday.has(word) and not all_known.contains(word)
  })
}

// Each reply and aside that has words which its speaker didn't hear, with those words.
fn unheard_echoes(said: [Utterance]) -> List<(Text, List<Text>)> {
  var found = List<(Text, List<Text>)>()
  for at, it in said {
    if it.line.part is not :reply | :aside(_) { continue }
    heard = said[..at]
      .filter(earlier => not earlier.is_cut and earlier.leg >= it.speaker().boards)
      .map(earlier => earlier.text())
    text = it.line.phrase.text
    unheard = if it.line.part == :reply {
      gists_in(text).filter(gist => not heard.any(earlier => earlier.contains(gist)))
    } else {
      borrowed_words(text, it.speaker(), heard)
    }

    if not unheard.is_empty() { found.push((text, unheard)) }
  }

  found
}

test "no reply or aside repeats words that its speaker didn't hear, on a night of stray presses" (
  delays: [Delay; 24],
  jitter: u8,
) {
  presses = press_times(delays, jitter)
  expect unheard_echoes(replay(presses, max(end_of_night, presses[23])).record.said) == []
}

test "no reply or aside repeats unheard words, on a night that gets well into the stories" (
  seed: u32,
) {
  expect unheard_echoes(drawn_night(seed).record.said) == []
}

test "no reply or aside repeats unheard words, on two nights that have every aside between them" {
  nights =
    [best_night, late_upright_night].map(presses => replay(presses, end_of_night).record.said)
  for said in nights { expect unheard_echoes(said) == [] }
  for number in 0..asides.size {
    expect nights.any(said => said.any(it => it.line.part == :aside(number)))
  }
}

test "an aside takes other people's words only from the phrases that it needs" {
  all = passengers.flat_map(person => script_of(person))
  for aside in asides {
    needed = all.filter(it => aside.needs.any(words => it.text.contains(words)))
    known = (needed + story(aside.speaker).list()).map(it => it.text)
    expect borrowed_words(aside.phrase.text, aside.speaker, known) == []
  }
}

test "no thought, and no wording of any reply, has someone's gist written into it" {
  is_in_story = each(false, true)
  for number, thought in thoughts {
    expect gists_in(thought.text) == []
    for whom in passengers {
      for reading in [Reading.answer(whom), :interruption(whom), :change_of_subject(whom)] {
        for person in passengers {
          for gist in [none, some(Text("a marker"))] {
            reply = retorts.reply(number, reading, person, gist, is_in_story) else continue
            expect gists_in(reply.text) == []
          }
        }
      }
    }
  }
}

test "a gist is part of its phrase, so whoever heard the phrase heard it" {
  for person in passengers {
    expect script_of(person).all(it => it.text.contains(it.gist else ""))
  }
}

test "the check on echoes notices a phrase that was cut off, or came before the captain boarded" {
  (leg, is_cut) = each((0, false), (1, true))
  line = Line { speaker: :pomfret, part: :story(2), phrase: story(:pomfret)[2] }
  echo = Line {
    speaker: :captain,
    part: each(Part.reply, :aside(2)),
    phrase: Phrase("Fancy a green upright."),
  }

  said = [
    Utterance { line, leg, start: 0, end: 1000, is_cut },
    Utterance { line: echo, leg: 1, start: 2000, end: 3000 },
  ]
  expect unheard_echoes(said).size == 1
  expect unheard_echoes([Utterance { ..said[0], leg: 1, is_cut: false }, said[1]]) == []
}
