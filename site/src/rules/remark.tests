import ./samples { at_sea, chat }

fn taken(record: Transcript, leg: Leg) -> (Reading, List<Int>) {
  line = remark(record, at_sea, leg) else panic("nothing was heard")
  :remark(_, reading) = line.part else panic("it isn't a remark")
  (reading, line.refers_to)
}

test "the same remark is an answer, a change of subject or an interruption" {
  var record = Transcript()
  chat(edit record, :pomfret, "What about [the tea]?", 1)
  expect taken(record, 1) == (:answer(:pomfret), [0])
  chat(edit record, :teo, "I've lost [a sandwich].", 1)
  expect taken(record, 1) == (:change_of_subject(:captain), [1])
  chat(edit record, :pomfret, "What do you say?", 1, is_cut: true)
  expect taken(record, 1) == (:interruption(:pomfret), [1])
}

test "a remark on the speaker's own subject answers them, though they asked nothing" {
  var record = Transcript()
  chat(edit record, :captain, "I don't trust rails.", 1)
  expect taken(record, 1) == (:answer(:captain), [0])
}

test "a question can't be answered once the asker has got off" {
  var record = Transcript()
  chat(edit record, :teo, "What do you make of that?", 2)
  expect taken(record, 3) == (:change_of_subject(:captain), [0])
}

test "a statement can't be answered once its speaker has got off, even on their own subject" {
  var record = Transcript()
  chat(edit record, :teo, "I've lost [a sandwich].", 2)
  expect remark(record, 0, 2)?.part == :remark(0, :answer(:teo))
  expect remark(record, 0, 3)?.part == :remark(0, :change_of_subject(:teo))
}

test "there's nothing to remark on until a phrase has been heard" {
  var record = Transcript()
  chat(edit record, :pomfret, "Well now.", 0, is_cut: true)
  expect remark(record, at_sea, 0) is none
}
