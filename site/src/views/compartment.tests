import test_tabs { BrowserTab, becomes_true, css, wait }
import ../sound/loudspeaker { Loudspeaker }
import ../driver { Silent, caption, speak_after, take_seat }

with test_tabs, Loudspeaker = Silent {}

test "a station's sign is in the window only while the train is there" {
  tab = take_seat()
  expect tab.texts(css(".station-sign")) == ["Marlow Cross"]
  wait(30s)
  expect tab.count(css(".station-sign")) == 0
  wait(29s)
  expect tab.texts(css(".station-sign")) == ["Brack"]
}

fn tag(tab: BrowserTab, person: Str) -> Text { tab.texts(css(".tag.voice-{person} small"))[0] }

test "the captain's seat is empty until the train stands at Brack" {
  tab = take_seat()
  expect tag(tab, "captain") == "on at Brack" and tag(tab, "teo") == "off at Coldharbor"
  expect tab.count(css(".figure.absent")) == 2
  wait(62s)
  expect tab.count(css(".figure.absent")) == 1 and tab.count(css(".is-adair.absent")) == 1
}

test "the tags show who was cut off, and their story's bar stops short of that phrase" {
  tab = speak_after(10_200ms)
  wait(1s)
  expect tag(tab, "pomfret") == "waiting for room" and tag(tab, "you") == "speaking"
  expect tab.attribute(css(".voice-pomfret .story-bar"), "aria-valuenow") == "2"
  expect tab.attribute(css(".voice-pomfret .story-bar span"), "style")?.contains("13%") == true
}

test "only the speaker's mouth moves" {
  tab = take_seat()
  wait(14s)
  expect tab.count(css(".mouth")) == 1 and tab.count(css(".is-teo .mouth")) == 1
}

test "each stop is announced, with who gets on or off" {
  tab = take_seat(frame_rate: 4)
  var announced = Set<Text>()
  while tab.count(css(".ending")) == 0 {
    for text in tab.texts(css(".announcement")) { announced.add(text) }
    wait(2s)
  }

  expect announced == Set.of<Text>([
    "Marlow Cross, 22:40.",
    "Brack, 00:15. Captain Ruane gets on.",
    "Tarn Junction, 02:05. Mrs. Adair gets on.",
    "Coldharbor, 04:10. Teo gets off.",
    "Skerry. All change.",
  ])
}

test "Teo is left hanging only once someone else has talked past his question" {
  tab = speak_after(11_300ms)
  expect tag(tab, "teo") == "off at Coldharbor"
  expect becomes_true(10s, () => tag(tab, "teo") == "drawing breath")
  expect becomes_true(30s, () => caption(tab).ends_with("say to that?"))
  wait(1s)
  expect tag(tab, "teo") == "off at Coldharbor"
  wait(4s)
  expect tag(tab, "teo") == "left hanging"
}
