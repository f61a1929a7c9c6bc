import ./remark { ThoughtId }
import ./samples { append, at_sea, chat, say }

// "It's the quiet ones who know."
const quiet_ones: ThoughtId = 9

// Who speaks next, and after how long a silence.
fn next_up(record: Transcript, leg: Leg, favorite: Person? = none) -> (Person, Int) {
  since = record.said.last()?.end else 0
  next = next_utterance(record, Lull { leg, since, favorite }) else panic("nobody speaks")
  (next.speaker(), next.start - since)
}

fn tell(edit record: Transcript, person: Person, count: Int, is_cut: Bool = false) {
  for _ in 0..count {
    line = lines.next_of_story(record, person) else panic("the story is over")
    append(edit record, line, 0, is_cut: is_cut)
  }
}

test "Mr. Pomfret is the first to speak, and goes straight on until his pitch falls" {
  var record = Transcript()
  expect next_up(record, 0) == (:pomfret, 750)
  tell(edit record, :pomfret, 2)
  expect next_up(record, 0) == (:pomfret, 0)
  tell(edit record, :pomfret, 1)
  expect next_up(record, 0) == (:teo, 1250)
}

test "someone who was cut off loses the floor to a quicker talker, unless the company waits" {
  var record = Transcript()
  tell(edit record, :pomfret, 1)
  tell(edit record, :pomfret, 1, is_cut: true)
  expect next_up(record, 0) == (:teo, 1250)
  expect next_up(record, 0, favorite: :pomfret) == (:pomfret, 2000)
}

test "the quiet passenger needs more room than a talker to go on, even when the company waits" {
  var record = Transcript()
  tell(edit record, :quiet, 1)
  tell(edit record, :quiet, 1, is_cut: true)
  tell(edit record, :pomfret, 15)
  expect next_up(record, 0, favorite: :quiet) == (:quiet, 3200)
}

test "Mr. Pomfret talks over the quiet passenger, until he's cut off or has told his story" {
  var record = Transcript()
  tell(edit record, :pomfret, 3)
  chat(edit record, :teo, "Hm.", 0)
  expect next_up(record, 0, favorite: :quiet) == (:pomfret, 1000)

  var chastened = copy record
  tell(edit chastened, :pomfret, 1, is_cut: true)
  expect next_up(chastened, 0, favorite: :quiet) == (:quiet, 3200)

  tell(edit record, :pomfret, 12)
  expect next_up(record, 0, favorite: :quiet) == (:quiet, 3200)
}

test "the person you answer keeps the floor until their next question" {
  var record = Transcript()
  tell(edit record, :pomfret, 6)
  say(edit record, at_sea, 0)
  expect next_favorite(record, none, 0) == :pomfret
  tell(edit record, :pomfret, 3)
  expect next_favorite(record, :pomfret, 0) == :pomfret
  tell(edit record, :pomfret, 3)
  expect next_favorite(record, :pomfret, 0) is none
}

test "whoever has the floor keeps it through their own small talk, but not through anyone else's" {
  var record = Transcript()
  chat(edit record, :teo, "Hm.", 0)
  expect next_favorite(record, :teo, 0) == :teo
  expect next_favorite(record, :pomfret, 0) is none
}

test "a change of subject gives the floor only to someone who's on the train" {
  var record = Transcript()
  tell(edit record, :pomfret, 3)
  var other = copy record
  say(edit record, at_sea, 0)
  expect next_favorite(record, :pomfret, 0) is none
  say(edit other, quiet_ones, 0)
  expect next_favorite(other, :pomfret, 0) == :quiet
}

test "once the quiet passenger has begun, the company waits for her without being asked" {
  var record = Transcript()
  tell(edit record, :quiet, 2)
  expect next_favorite(record, none, 0) == :quiet
  expect next_up(record, 0, favorite: :quiet) == (:quiet, 1900)
}
