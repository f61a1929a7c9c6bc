import ../script/connections { finding }
import ./caption { as_heard }
import ./journey { replay }
import ./lines
import ./nights { best_night, drawn_night, end_of_night }
import ./samples { append, chat }
import ./utterance { Utterance }

test "a silent night finishes one story" {
  record = replay([], end_of_night).record
  expect headline(record)
    == "One talker of four got to the end of a story, and the quiet passenger never spoke."
  expect fate(record, :teo) == :untold
  expect fate(record, :adair) == :broken_off("and it's addressed To Whoever Was Playing,")
}

test "the best night finishes every story, and gets the letter delivered" {
  record = replay(best_night, end_of_night).record
  expect headline(record)
    == "All four talkers got to the end of a story, and the quiet passenger told hers."
  expect connections(record).map(it => finding(it)).has("The letter was delivered at last.")
}

test "someone who was cut off in their first phrase has spoken, but has no last words" {
  var record = Transcript()
  append(
    edit record,
    lines.next_of_story(record, :quiet) else panic("she has a story"),
    0,
    is_cut: true,
  )
  expect fate(record, :quiet) == :broken_off(none)
  expect headline(record)
    == "No talker got to the end of a story, and the quiet passenger began to speak."
}

test "anything that the quiet passenger says counts as speaking, and not just her story" {
  var record = Transcript()
  chat(edit record, :quiet, "Oh.", 0)
  expect headline(record).ends_with("the quiet passenger began to speak.")
}

test "cut off in her first millisecond, she has still begun a word" {
  line = lines.next_of_story(Transcript(), :quiet) else panic("she has a story")
  expect as_heard(Utterance { line, leg: 0, start: 5000, end: 5000, is_cut: true }) == "I—"
}

test "the headline agrees with the words that were captioned" (seed: u32) {
  record = drawn_night(seed).record
  shown = record.said.map(it => (it.speaker(), as_heard(it)))
  is_silent = shown.all(((speaker, words)) => speaker != :quiet or words == "—")
  expect headline(record).contains("never spoke") == is_silent
  expect (fate(record, :quiet) == :untold) == is_silent

  finished = [Person.pomfret, :teo, :captain, :adair].count(person => {
    last = story(person)[story(person).size - 1].text
    shown.any(((speaker, words)) => speaker == person and words.ends_with(last))
  })

  expect headline(record).starts_with(["No ", "One ", "Two ", "Three ", "All four "][finished])
}

test "a connection that was cut off wasn't made" {
  var record = Transcript()
  chat(edit record, :teo, "It was the night my mum was born.", 1)
  chat(edit record, :captain, "And I landed forty-two.", 1)
  realization = lines.next_aside(record, :teo) else panic("he has heard enough")
  append(edit record, realization, 1, is_cut: true)
  expect connections(record).is_empty()
  append(edit record, realization, 1)
  expect connections(record).map(it => finding(it))
    == ["Teo found out who brought his mother ashore."]
}
