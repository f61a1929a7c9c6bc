import test_tabs { BrowserTab, css, wait }
import ../sound/loudspeaker { Loudspeaker }
import ../driver { Silent, speak_after, take_seat }

with test_tabs, Loudspeaker = Silent {}

test "a station's sign is in the window only while the train is there" {
  tab = take_seat()
  expect tab.texts(css(".station-sign")) == ["Marlow Cross"]
  wait(30s)
  expect tab.count(css(".station-sign")) == 0
  wait(29s)
  expect tab.texts(css(".station-sign")) == ["Brack"]
}

fn tag(tab: BrowserTab, person: Str) -> Text { tab.texts(css(".tag.voice-{person} small"))[0] }

test "the captain's seat is empty until the train stands at Brack" {
  tab = take_seat()
  expect tag(tab, "captain") == "boards at Brack" and tag(tab, "teo") == "off at Coldharbor"
  expect tab.count(css(".figure.absent")) == 2
  wait(62s)
  expect tab.count(css(".figure.absent")) == 1 and tab.count(css(".is-adair.absent")) == 1
}

test "the tags show who was cut off, and their story's bar stops short of that phrase" {
  tab = speak_after(10_200ms)
  wait(1s)
  expect tag(tab, "pomfret") == "needs room to resume" and tag(tab, "you") == "speaking"
  expect tab.attribute(css(".voice-pomfret .story-bar"), "aria-valuenow") == "2"
  expect tab.attribute(css(".voice-pomfret .story-bar span"), "style")?.contains("13%") == true
}

test "only the speaker's mouth moves" {
  tab = take_seat()
  wait(14s)
  expect tab.count(css(".mouth")) == 1 and tab.count(css(".is-teo .mouth")) == 1
}
