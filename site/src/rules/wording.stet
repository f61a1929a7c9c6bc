// Where a line's words may come from. This ties them to the phrases that the line says it refers
// to, so that it can't take up words and leave them off its list.
import ../script/asides { asides }
import ../script/retorts
import ../script/small_talk { small_talk }
import ../script/stories { story }
import ../script/thoughts { thoughts }
import ./phrase { Phrase }
import ./utterance { Line, Utterance }

pub spec fn keeps_to_the_script(past: [Utterance], line: Line) -> Bool {
  opaque
  match line.part {
    :story(place) => story(line.speaker).get(place) == line.phrase
    :small_talk(place) => small_talk(line.speaker).get(place) == line.phrase
    :remark(number, _) =>
      thoughts.get(number) is some(thought) and line.phrase == Phrase(thought.text)
    :aside(number) => asides.get(number) is some(aside)
      and line.speaker == aside.speaker
      and line.phrase == aside.phrase
      and lists_all(past, line.refers_to, aside.needs)
    :reply => is_made_from_what_it_lists(past, line) and leans_on_no_untold_story(past, line)
  }
}

// Each of the words that are needed is in the phrase that's listed beside them.
pub spec fn lists_all(past: [Utterance], refers_to: [Int], needs: [Text]) -> Bool {
  refers_to.size == needs.size and every at in 0..needs.size {
    past.get(refers_to[at]) is some(said) and said.line.phrase.text.contains(needs[at])
  }
}

// A reply lists a remark of yours. It has a gist to repeat only if it also lists the phrase that
// the remark followed.
pub spec fn is_made_from_what_it_lists(past: [Utterance], line: Line) -> Bool {
  at = line.refers_to.first() else return false
  mine = past.get(at) else return false
  :remark(number, reading) = mine.line.part else return false
  if not (0 <= number < thoughts.size) { return false }
  if line.refers_to.size == 1 {
    return retorts.reply(number, reading, line.speaker, none, false) == line.phrase
  }

  before = past.get(line.refers_to[1]) else return false
  (gist, is_in_story) = (before.line.phrase.gist, before.advances(line.speaker))
  mine.line.refers_to == line.refers_to[1..]
    and retorts.reply(number, reading, line.speaker, gist, is_in_story) == line.phrase
}

// Unless the phrase that you answered was part of the speaker's own story, their reply is the one
// that makes sense without it.
pub spec fn leans_on_no_untold_story(past: [Utterance], line: Line) -> Bool {
  at = line.refers_to.first() else return false
  mine = past.get(at) else return false
  :remark(number, :answer(_)) = mine.line.part else return true
  before = mine.line.refers_to.first() else return false
  answered = past.get(before) else return false
  (answered.line.speaker == line.speaker and answered.line.part is :story(_))
    or (thoughts.get(number) is some(thought) and any reply in thought.replies {
      reply.0 == line.speaker and line.phrase == Phrase(reply.1)
    })
}
