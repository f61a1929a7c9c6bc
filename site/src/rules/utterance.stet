// A line is something that a person means to say, and an utterance is one try at saying it.
import ./cast { Person }
import ./phrase { Phrase }
import ./route { Leg }
import ./syllables { syllables }

// The pitch falls for this long at the end of a turn.
pub const fall_length = 900

// Each phrase after the first of a turn begins with a breath this long.
pub const breath_length = 280

// How the company took a remark of yours, and whom that concerns.
pub type Reading = answer(to: Person) | interruption(of: Person) | change_of_subject(to: Person)

// The numbers are positions in the script.
pub type Part =
  | story(Int)
  | small_talk(Int)
  | aside(Int)
  | remark(thought: Int, reading: Reading)
  | reply

// `refers_to` has the positions in the transcript of the words that the line takes up.
pub data Line { speaker: Person, part: Part, phrase: Phrase, refers_to: List<Int> = [] }

// An utterance that's cut off ends when that happens.
pub data Utterance {
  line: Line,
  leg: Leg,
  start: Int,
  end: Int,
  breath: Int = 0,
  is_resumed: Bool = false,
  is_cut: Bool = false,
}

// The words as they're spoken. Someone who was cut off finds their way back in first.
pub fn spoken_text(line: Line, is_resumed: Bool) -> Text {
  if is_resumed { "{line.speaker.resuming} {line.phrase.text}" } else { line.phrase.text }
}

pub fn speaking_time(line: Line, is_resumed: Bool) -> Int {
  claim result >= fall_length

  beats = syllables(spoken_text(line, is_resumed)).sum(syllable => syllable.beats)
  max(beats * line.speaker.beat / 10, fall_length)
}

pub fn Utterance.speaker(self) -> Person { @line.speaker }

pub fn Utterance.text(self) -> Text { spoken_text(@line, @is_resumed) }

// Whether the pitch has begun to fall, so that anyone listening knows that the turn is ending.
pub fn Utterance.is_finishing(self, now: Int) -> Bool {
  @line.phrase.falls() and now >= @end - fall_length
}

// Whether this moved the person's story on.
pub fn Utterance.advances(self, person: Person) -> Bool {
  not @is_cut and @line.speaker == person and @line.part is :story(_)
}

pub fn Utterance.says(self, thought: Int) -> Bool {
  @line.part is :remark(number, _) and number == thought
}
