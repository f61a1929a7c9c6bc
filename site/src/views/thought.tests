import test_tabs { becomes_true, css, wait }
import ../driver { Silent, take_seat, verdict }
import ../sound/loudspeaker { Loudspeaker }

with test_tabs, Loudspeaker = Silent {}

test "a thought stays as fresh as it was while the train is in a station" {
  tab = take_seat()
  tab.set_frame_rate(4)
  expect becomes_true(3m, () => tab.has_text(css(".captions"), "Mrs. Adair gets on"))
  before = tab.attribute(css(".freshness"), "style")
  wait(5s)
  expect tab.attribute(css(".freshness"), "style") == before
  expect tab.attribute("Speak", "aria-disabled") == "true"
  wait(5s)
  expect tab.attribute(css(".freshness"), "style") != before
}

test "a thought says whom it might set off" {
  tab = take_seat()
  tab.set_frame_rate(4)
  wait(7s)
  expect tab.texts(css(".thought small"))
    == ["It might set off Teo · Speak when you hear a voice fall."]
}

test "letting go of the Speak button doesn't blurt out a thought that came while it was down" {
  tab = take_seat()
  wait(5s)
  tab.hover("Speak")
  tab.pointer_down()
  wait(1s)
  tab.pointer_up()
  expect verdict(tab) == ""
  expect tab.texts(css(".thought q")) == ["Everyone gets it wrong the first time."]
}
