// The record of all that has been said. The rules of conversation are claims on this type, so no
// other code can put anything in it that breaks them.
import ../script/thoughts { thoughts }
import ./cast { Person }
import ./utterance { Line, Reading, Utterance }
import ./wording { keeps_to_the_script }

// The silence that the company has to leave before an interrupted speaker tries again.
pub const room = 2000

pub type Transcript { pub readonly said: List<Utterance> = [] }
  claim every at in 0..@said.size { may_follow(@said[..at], @said[at]) }

pub spec fn may_follow(past: [Utterance], next: Utterance) -> Bool {
  waits_its_turn(past, next)
    and refers_only_to_what_was_heard(past, next.line)
    and keeps_to_the_script(past, next.line)
    and keeps_its_place(past, next.line)
    and resumes_only_with_room(past, next)
    and takes_up_the_last_phrase_heard(past, next)
    and says_a_thought_once(past, next.line)
}

// One person speaks at a time, and only while they're on the train.
pub spec fn waits_its_turn(past: [Utterance], next: Utterance) -> Bool {
  next.line.speaker.boards <= next.leg < next.line.speaker.leaves
    and next.start <= next.end
    and if past.last() is some(last) { last.end <= next.start and last.leg <= next.leg }
}

// Nobody refers to words that were cut off, or spoken before they boarded.
pub spec fn refers_only_to_what_was_heard(past: [Utterance], line: Line) -> Bool {
  every at in line.refers_to {
    0 <= at < past.size and not past[at].is_cut and past[at].leg >= line.speaker.boards
  }
}

// A story is heard in order, with no phrase skipped and none heard twice.
pub spec fn keeps_its_place(past: [Utterance], line: Line) -> Bool {
  if line.part is :story(place) { place == past.count(it => it.advances(line.speaker)) }
}

// The next thing that an interrupted speaker says is the line that was cut off, after a silence.
pub spec fn resumes_only_with_room(past: [Utterance], next: Utterance) -> Bool {
  next.is_resumed == is_waiting(past, next.line.speaker) and every at in 0..past.size {
    if past[at].is_cut and is_latest_by(past, at, next.line.speaker) {
      next.line == past[at].line and next.start >= past[past.size - 1].end + 2000
    }
  }
}

// Whether the person was cut off in the last thing that they said.
pub spec fn is_waiting(past: [Utterance], person: Person) -> Bool {
  any at in 0..past.size { past[at].is_cut and is_latest_by(past, at, person) }
}

// Your remark refers to the last phrase that someone else got to the end of, and to nothing else.
pub spec fn takes_up_the_last_phrase_heard(past: [Utterance], next: Utterance) -> Bool {
  if next.line.speaker == :you {
    not next.is_cut
      and next.line.refers_to.size == 1
      and is_last_heard(past, next.line.refers_to[0])
      and next.line.part is :remark(thought, reading)
      and 0 <= thought < thoughts.size
      and reading == due_reading(
        past[past.size - 1],
        past[next.line.refers_to[0]].line,
        thoughts[thought].reminds,
        next.leg,
      )
  } else {
    next.line.part is not :remark(_, _)
  }
}

// `latest` is what was said just before the remark, `heard` is the last line that was finished, and
// `reminded` is whom the thought sets off.
pub spec fn due_reading(latest: Utterance, heard: Line, reminded: Person, leg: Int) -> Reading {
  if latest.is_cut { return :interruption(latest.line.speaker) }
  if not (heard.speaker.boards <= leg < heard.speaker.leaves) {
    return :change_of_subject(reminded)
  }

  if heard.phrase.cadence == :question { return :answer(heard.speaker) }
  if reminded == heard.speaker { :answer(reminded) } else { :change_of_subject(reminded) }
}

pub spec fn says_a_thought_once(past: [Utterance], line: Line) -> Bool {
  if line.part is :remark(thought, _) {
    every earlier in past { not earlier.says(thought) }
  }
}

pub spec fn is_latest_by(past: [Utterance], at: Int, person: Person) -> Bool {
  0 <= at < past.size
    and past[at].line.speaker == person
    and every later in at + 1..past.size { past[later].line.speaker != person }
}

pub spec fn is_last_heard(past: [Utterance], at: Int) -> Bool {
  0 <= at < past.size
    and not past[at].is_cut
    and past[at].line.speaker != :you
    and every later in at + 1..past.size { past[later].is_cut or past[later].line.speaker == :you }
}

pub fn Transcript.new() -> Transcript { Transcript {} }

pub fn Transcript.add(edit self, take next: Utterance) {
  proved require may_follow(@said, next)
  claim @said == old @said + [next]

  @said.push(next)
}

pub fn Transcript.has_heard(self, person: Person, at: Int) -> Bool {
  utterance = @said.get(at) else return false
  not utterance.is_cut and person.is_aboard(utterance.leg)
}

// The position of the last phrase that you actually heard.
pub fn Transcript.last_heard(self) -> Int? {
  claim if result is some(at) { is_last_heard(@said, at) }
  claim (result is none) == @said.all(it => it.is_cut or it.line.speaker == :you)

  @said.find_last_where(it => not it.is_cut and it.speaker() != :you)
}

// Where the person heard these words, if they did. An echo in a reply doesn't count.
pub fn Transcript.recall(self, person: Person, words: Str) -> Int? {
  claim if result is some(at) {
    @has_heard(person, at) and @said[at].line.phrase.text.contains(words)
  }

  @said.find_where(it => {
    not it.is_cut
      and person.is_aboard(it.leg)
      and it.line.part != :reply
      and it.line.phrase.text.contains(words)
  })
}

// How many phrases of the person's story have been heard.
pub fn Transcript.place(self, person: Person) -> Int { @said.count(it => it.advances(person)) }

// The line that the person was cut off in, if they have yet to get it out.
pub fn Transcript.unfinished_line(self, person: Person) -> Line? {
  claim (result is not none) == is_waiting(@said, person)
  claim every at in 0..@said.size {
    if @said[at].is_cut and is_latest_by(@said, at, person) { result == @said[at].line }
  }

  claim if result is some(line) {
    line.speaker == person
      and refers_only_to_what_was_heard(@said, line)
      and keeps_to_the_script(@said, line)
      and keeps_its_place(@said, line)
      and line.part is not :remark(_, _)
  }

  at = try @said.find_last_where(it => it.speaker() == person)
  if not @said[at].is_cut { return none }

  // The line was in order when it was cut off, and the person has told nothing since.
  prove may_follow(@said[..at], @said[at])
  @said[at].line
}
