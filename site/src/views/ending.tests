import test_tabs { css, wait }
import ../driver { Silent, caption, ride_to_the_end }
import ../rules/nights { best_night }
import ../sound/loudspeaker { Loudspeaker }

with test_tabs, Loudspeaker = Silent {}

test "a silent night ends with one story told, and no lullaby" {
  tab = ride_to_the_end([])
  expect tab.texts(css(".ending h2"))
    == ["One talker of four got to the end of a story, and the quiet passenger never spoke."]
  expect tab.texts(css(".story h3"))
    == ["The Green Piano", "Never told", "The Fog", "The Letter", "Never told"]
  expect tab.texts(css(".story.finished small")) == ["Mr. Pomfret"]
  expect tab.texts(css(".story.voice-captain p"))
    == ["Unfinished. It got as far as “one tune, round and round, with one sour note.”"]
  expect tab.is_visible("Connections made: 2 of 7")
  expect tab.texts(css(".connections li")) == [
    "The captain learned what became of a letter that she had stamped.",
    "Mr. Pomfret recognized the sour note in the fog.",
  ]
  expect Loudspeaker.play.calls.map(call => call.args.tune) == [:chime, :chime, :chime, :chime]

  // One press too many doesn't throw the ending away.
  tab.press("space")
  tab.click("Ride again")
  wait(5500ms)
  expect caption(tab) == "All my life I have travelled in pianos,"
}

test "the best night finishes every story, and ends with the lullaby" {
  tab = ride_to_the_end(best_night)
  expect tab.count(css(".story.finished")) == 5
  expect Loudspeaker.play.calls.last()?.args.tune == :lullaby
}
