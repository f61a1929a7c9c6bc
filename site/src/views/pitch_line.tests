import test_tabs { css, wait }
import ../sound/loudspeaker { Loudspeaker }
import ../driver { Silent, speak_after, take_seat }

with test_tabs, Loudspeaker = Silent {}

test "the pitch line dives seven semitones over the last 900 ms of a turn" {
  tab = take_seat()
  wait(10_500ms)
  expect tab.count(css(".tune")) == 3 and tab.count(css(".fall")) == 0
  wait(2s)

  // The phrase is 2,740 ms long, and down the screen is down in pitch.
  points = tab.attribute(css(".fall"), "points") else ""
  expect points.starts_with("1840,-2") and points.contains(" 2740,7")
}

test "a phrase that's cut off ends at a mark, and never falls" {
  tab = speak_after(10_200ms)
  wait(2s)
  expect tab.count(css(".voice-pomfret .cut")) == 1 and tab.count(css(".voice-pomfret .fall")) == 0
}

test "a phrase that's cut off as it begins and your remark each keep their own trace" {
  tab = speak_after(9003ms)
  wait(4s)
  expect tab.count(css(".voice-pomfret .cut")) == 1 and tab.count(css(".voice-you .fall")) == 1
  expect tab.attribute(css(".pitch-line .voice-you"), "transform") == "translate(9003 0)"
}
