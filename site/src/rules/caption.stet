// The words of an utterance that have been spoken so far, or a station's announcement. No word
// after a cut ever shows.
import ./cast { passengers }
import ./melody { Melody }
import ./train { Train }
import ./utterance { Utterance }

// `drop` is how many semitones the pitch has fallen by, at that word.
pub data Word { text: Text, is_falling: Bool, drop: F64 }

pub fn words_spoken(said: Utterance, melody: Melody, now: Int) -> List<Word> {
  elapsed = min(now, said.end) - said.start
  var words = List<Word>()
  for position, whole in said.text().words().list() {
    start = melody.notes.first_where(note => note.syllable.word == position)?.start else 0
    end = melody.notes.last_where(note => note.syllable.word == position)?.end else 0
    if start > elapsed { break }
    text = if said.is_cut and elapsed < end {
      beginning(whole, elapsed - start, end - start)
    } else {
      whole
    }

    // A long word may begin before the fall does, so it goes by how much has been said.
    latest = min(elapsed, end - 1)
    words.push(Word {
      text,
      is_falling: melody.is_falling(latest),
      drop: max(-melody.pitch(latest), 0.0),
    })
  }

  if said.is_cut { break_off(edit words) }
  words
}

fn beginning(word: Str, spoken: Int, length: Int) -> Str {
  word.first_bytes(max(1, word.size * spoken / length))
}

fn break_off(edit words: List<Word>) {
  if words.is_empty() { words.push(Word { text: "", is_falling: false, drop: 0.0 }) }
  words[words.size - 1].text.add("—")
}

// All of an utterance that was ever spoken.
pub fn as_heard(said: Utterance) -> Text {
  if not said.is_cut { return said.text() }
  words_spoken(said, Melody(said), said.end).map(word => word.text).join(" ")
}

pub fn announcement(train: Train) -> Text {
  station = train.station()
  if station == :skerry { return "Skerry. All change." }
  var text = "{station.title}, {station.time}."
  for person in passengers {
    if train.leg > 0 and person.boards == train.leg { text.add(" {person.title} gets on.") }
    if person.leaves == train.leg { text.add(" {person.title} gets off.") }
  }

  text
}
