import ./samples { at_sea, chat, say }

fn text_of(line: Line?) -> Text? { line?.phrase.text }

test "an answer gets a reply from the asker alone" {
  var record = Transcript()
  chat(edit record, :pomfret, "What about [the tea]?", 1)
  say(edit record, at_sea, 1)
  expect text_of(reply(record, :pomfret)) == "Which is why I stay on the carpet."
  expect reply(record, :captain) is none
}

test "an interruption is taken to be about the phrase before the one that was cut off" {
  var record = Transcript()
  chat(edit record, :pomfret, "They did [a kipper],", 1)
  chat(edit record, :pomfret, "with [a napkin].", 1, is_cut: true)
  say(edit record, at_sea, 1)
  expect text_of(reply(record, :captain)) == "That has no bearing on a kipper."
  expect reply(record, :pomfret) is none and reply(record, :quiet) is none
}

test "someone who takes up a new subject names the old one only if they were aboard for it" {
  leg = each(0, 1)
  var record = Transcript()
  chat(edit record, :pomfret, "They did [a kipper].", leg)
  say(edit record, at_sea, 1)
  old_subject = if leg == 1 { "Enough about a kipper. " } else { "" }
  expect text_of(reply(record, :captain)) == "{old_subject}They do. I was there."
}

test "an aside waits until its speaker has heard all that it needs" {
  var record = Transcript()
  chat(edit record, :teo, "It was the night my mum was born.", 1)
  expect next_aside(record, :teo) is none

  var spoiled = copy record
  chat(edit spoiled, :captain, "And I landed forty-two.", 1, is_cut: true)
  expect next_aside(spoiled, :teo) is none

  chat(edit record, :captain, "And I landed forty-two.", 1)
  expect text_of(next_aside(record, :teo)) == "Forty-two. Captain, I think that's my mum."
  expect next_aside(record, :teo)?.refers_to == [1, 0]
}
