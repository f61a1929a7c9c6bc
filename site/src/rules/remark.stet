// How a thought becomes a remark. The words are fixed, and the moment decides what they mean.
import ../script/thoughts { thoughts }
import ./cast { Person }
import ./phrase { Phrase }
import ./route { Leg }
import ./transcript { Transcript, due_reading, is_last_heard }
import ./utterance { Line, Reading, Utterance }

pub type ThoughtId = Int where 0 <= it < thoughts.size

// Your line, if you come in straight after all that's in the transcript. There's none until you've
// heard something for it to follow.
pub fn remark(record: Transcript, thought: ThoughtId, leg: Leg) -> Line? {
  claim (result is none) == (record.last_heard() is none)
  claim if result is some(line) {
    line.speaker == :you
      and line.phrase == Phrase(thoughts[thought].text)
      and line.refers_to.size == 1
      and is_last_heard(record.said, line.refers_to[0])
      and line.part
        == :remark(thought, understand(record, line.refers_to[0], thoughts[thought].reminds, leg))
  }

  heard = try record.last_heard()
  reading = understand(record, heard, thoughts[thought].reminds, leg)
  phrase = Phrase(thoughts[thought].text)
  Line { speaker: :you, part: :remark(thought, reading), phrase, refers_to: [heard] }
}

// A remark answers a question, or a statement by the person whose subject it's on. After any other
// statement it changes the subject.
pub fn understand(record: Transcript, heard: Int, reminds: Person, leg: Leg) -> Reading {
  proved require is_last_heard(record.said, heard)
  spec latest = record.said[record.said.size - 1]
  spec before = record.said[heard].line
  claim result == due_reading(latest, before, reminds, leg)
  claim (result is :interruption(_)) == latest.is_cut
  claim if latest.is_cut { result == :interruption(latest.line.speaker) }
  claim if not latest.is_cut
      and before.phrase.cadence == :question
      and before.speaker.is_aboard(leg) {
    result == :answer(before.speaker)
  }

  // You're never taken to answer somebody other than the last person heard, or one who has left.
  claim if result is :answer(person) { person == before.speaker and person.is_aboard(leg) }

  just_now = record.said[record.said.size - 1]
  if just_now.is_cut { return :interruption(just_now.speaker()) }
  line = record.said[heard].line
  is_to_the_point = line.phrase.cadence == :question or line.speaker == reminds
  if is_to_the_point and line.speaker.is_aboard(leg) { return :answer(line.speaker) }
  :change_of_subject(reminds)
}
