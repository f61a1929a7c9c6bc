// Helpers that build a transcript by hand. Their lines and times are made up, so it needn't meet
// all of a real night's claims.
import ./cast { Person }
import ./phrase { Phrase }
import ./remark { ThoughtId, remark }
import ./route { Leg }
import ./transcript { Transcript }
import ./utterance { Line, Part, Utterance }

pub fn append(edit record: Transcript, line: Line, leg: Leg, is_cut: Bool = false) {
  start = (record.said.last()?.end else 0) + 3000
  record.add(Utterance { line, leg, start, end: start + 1000, is_cut })
}

pub fn chat(edit record: Transcript, speaker: Person, text: Str, leg: Leg, is_cut: Bool = false) {
  line = Line { speaker, part: Part.small_talk(0), phrase: Phrase(text) }
  append(edit record, line, leg, is_cut: is_cut)
}

pub fn say(edit record: Transcript, thought: ThoughtId, leg: Leg) {
  append(edit record, remark(record, thought, leg) else panic("nothing was heard"), leg)
}

// "Worse things happen at sea", which reminds the captain of her story.
pub const at_sea: ThoughtId = 3
