import test_tabs { css, wait }
import ./sound/loudspeaker { Loudspeaker }
import ./driver { Silent, caption, ride, speak_after, take_seat, verdict }

with test_tabs, Loudspeaker = Silent {}

test "captions come a word at a time, under the speaker's name" {
  tab = take_seat()
  wait(10_100ms)
  expect caption(tab) == "which was a green"
  expect tab.texts(css(".current .who")) == ["Mr. Pomfret"]
  expect tab.texts(css(".before .words")) == ["and I only ever lost sleep over one sale,"]
  expect tab.count(css(".word.falling")) == 0
  wait(2s)
  expect tab.texts(css(".word.falling")) == ["for", "a", "lighthouse."]
}

test "a screen reader is given each phrase whole, and nothing in a silence" {
  tab = take_seat()
  wait(10_100ms)
  expect tab.texts(css("[role=log]"))
    == ["Mr. Pomfret: which was a green upright, for a lighthouse."]
  wait(2s)
  expect tab.texts(css("[role=log]")) == [""]
}

test "speaking as the pitch falls on a statement changes the subject" {
  tab = speak_after(11_300ms)
  expect tab.has_text("Speak", "Next…")
  wait(2400ms)
  expect caption(tab) == "Everyone gets it wrong the first time."
  expect verdict(tab)
    == "A change of subject, toward Teo. It followed “which was a green upright, for a lighthouse.”"
}

test "speaking sooner interrupts, and the rest of the phrase never shows" {
  tab = speak_after(10_200ms)
  wait(1s)
  expect verdict(tab)
    == "An interruption of Mr. Pomfret. It followed “and I only ever lost sleep over one sale,”"
  expect tab.texts(css(".before .words"))[0].ends_with("—")
  expect not tab.screen().contains("lighthouse")
}

test "speaking after a question answers it, by the button as well" {
  tab = take_seat()
  wait(36_400ms)
  expect tab.texts(css(".thought q")) == ["You get what you pay for."]
  expect tab.texts(css(".thought b")) == ["Mr. Pomfret"]
  tab.click("Speak")
  wait(1s)
  expect verdict(tab) == "An answer to Mr. Pomfret. It followed “and what do you say to that?”"
}

test "a thought runs down and goes stale, and then there's nothing to say" {
  tab = take_seat()
  wait(15_700ms)
  expect tab.attribute(css(".freshness"), "style")?.contains("width: 49.") == true
  expect tab.attribute("Speak", "aria-disabled") == "false"
  wait(11s)
  expect verdict(tab) == "It went stale. You never said “Everyone gets it wrong the first time.”"
  expect tab.attribute("Speak", "aria-disabled") == "true"
  tab.press("space")
  wait(500ms)
  expect tab.texts(css(".current .who")) == ["Mr. Pomfret"]
}

test "holding Space down doesn't blurt out the next thought" {
  tab = take_seat()
  tab.key_down("space")
  wait(7s)
  tab.key_repeat("space")
  tab.key_up("space")
  wait(1s)
  expect tab.texts(css(".thought q")) == ["Everyone gets it wrong the first time."]
}

test "the example in README.md plays as it's shown" {
  tab = speak_after(11s)
  tab.key_up("space")
  wait(6200ms)
  expect Loudspeaker.say.calls.map(
    call => "{call.args.said.speaker().title}: {call.args.said.text()}"
  )
    == [
      "Mr. Pomfret: All my life I have travelled in pianos,",
      "Mr. Pomfret: and I only ever lost sleep over one sale,",
      "Mr. Pomfret: which was a green upright, for a lighthouse.",
      "You: Everyone gets it wrong the first time.",
      "Teo: Leaving a green upright aside… I did, this morning.",
    ]
  expect verdict(tab).starts_with("A change of subject, toward Teo.")

  tab.press("p")
  tab.click("Start over")
  ride(tab, [10_000], until: 15_200)
  expect verdict(tab).starts_with("An interruption of Mr. Pomfret.")
  expect caption(tab) == "Sorry, is that about one sale? I'm lost."
}
