// What each passenger could say next, given what they've heard. turns.stet decides who gets to.
import ../script/asides { asides }
import ../script/retorts
import ../script/small_talk { small_talk }
import ../script/stories { story }
import ./cast { Person }
import ./transcript { Transcript, keeps_its_place, refers_only_to_what_was_heard }
import ./utterance { Line }
import ./wording { keeps_to_the_script, lists_all }

pub spec fn is_sayable(record: Transcript, person: Person, line: Line) -> Bool {
  line.speaker == person
    and refers_only_to_what_was_heard(record.said, line)
    and keeps_to_the_script(record.said, line)
    and keeps_its_place(record.said, line)
    and line.part is not :remark(_, _)
}

pub fn next_of_story(record: Transcript, person: Person) -> Line? {
  claim if result is some(line) { is_sayable(record, person, line) }

  place = record.place(person)
  Line { speaker: person, part: :story(place), phrase: try story(person).get(place) }
}

pub fn has_story_left(record: Transcript, person: Person) -> Bool {
  record.place(person) < story(person).size
}

pub fn next_small_talk(record: Transcript, person: Person) -> Line? {
  claim if result is some(line) { is_sayable(record, person, line) }

  place = record.said.count(
    it => not it.is_cut and it.speaker() == person and it.line.part is :small_talk(_)
  )
  Line { speaker: person, part: :small_talk(place), phrase: try small_talk(person).get(place) }
}

// The first aside that the person has yet to make, and has heard enough to.
pub fn next_aside(record: Transcript, person: Person) -> Line? {
  claim if result is some(line) { is_sayable(record, person, line) }

  for number, aside in asides {
    if aside.speaker != person or record.said.any(it => it.line.part == :aside(number)) { continue }
    refers_to = recall_all(record, person, aside.needs) else continue
    return Line { speaker: person, part: :aside(number), phrase: aside.phrase, refers_to }
  }

  none
}

fn recall_all(record: Transcript, person: Person, needs: [Text]) -> List<Int>? {
  claim if result is some(found) {
    lists_all(record.said, found, needs) and every at in found { record.has_heard(person, at) }
  }

  var found = List<Int>()
  for words in needs { found.push(try record.recall(person, words)) }
  found
}

// What the person says to the remark that you've just made, if it calls for anything from them.
pub fn reply(record: Transcript, person: Person) -> Line? {
  claim if result is some(line) { is_sayable(record, person, line) }

  at = record.said.size - 1
  if not record.has_heard(person, at) { return none }

  // Someone who has only just boarded can reply to you, but not about the phrase before.
  var refers_to: List<Int> = [at], gist: Text? = none, is_in_story = false
  if record.said[at].line.refers_to is [before] and record.has_heard(person, before) {
    refers_to.push(before)
    gist = record.said[before].line.phrase.gist
    is_in_story = record.said[before].advances(person)
  }

  :remark(number, reading) = record.said[at].line.part else return none
  phrase = try retorts.reply(number, reading, person, gist, is_in_story)
  Line { speaker: person, part: :reply, phrase, refers_to }
}
