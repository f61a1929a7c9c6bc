import test_tabs { css, open_tab, role, wait }
import ../driver {
  Noted, Silent, clock, noted, ride, ride_to_the_end, speak_after, take_seat, verdict,
}
import ../script/stories { story }
import ../sound/loudspeaker { Loudspeaker }

with test_tabs, Loudspeaker = Silent {}

test "before your first night, the notebook has only tellers and hints" {
  tab = open_tab("/")
  tab.click("Notebook")
  expect tab.texts(css(".counts span")) == ["0 of 5 stories finished", "0 of 7 connections made"]
  expect tab.texts(css(".entry")) == passengers.map(person => "{person.title} {lead(person)}")
  expect tab.texts(css(".links li")) == [
    "Something between Mr. Pomfret and Captain Ruane.",
    "Something between Teo and Captain Ruane.",
    "Something between Captain Ruane and Mrs. Adair.",
    "Something between the quiet one and Mr. Pomfret.",
    "Something between the quiet one and Teo.",
    "Something between the quiet one and Captain Ruane.",
    "Something between the quiet one and Mrs. Adair.",
  ]
}

test "the notebook has the phrase that was finished, and nothing of the one that was cut off" {
  tab = speak_after(7s)
  wait(5s)
  tab.press("p")
  tab.click("Notebook")
  expect tab.texts(css(".entry"))[..2] == [
    "Mr. Pomfret The Green Piano All my life I have travelled in pianos, Pick it up",
    "Teo {lead(:teo)}",
  ]
}

test "a story that's cut off in its first phrase has its title in the ending, and not in the notebook" {
  set_time_limit(120s)
  tab = ride_to_the_end([84_200, 103_800])
  expect tab.texts(css(".story.voice-teo :is(h3, p)"))
    == ["The Wrong Note", "Cut off in the very first phrase."]
  tab.click("Notebook")
  expect tab.texts(css(".entry.voice-teo")) == ["Teo {lead(:teo)}"]
}

test "the night stays paused while you read the notebook, and the keys take you in and out" {
  tab = take_seat()
  wait(7s)
  tab.press("p")
  tab.press_in("Notebook", "enter")
  expect tab.is_focused("Close")
  tab.press("p")
  tab.press("m")
  wait(1m)
  expect tab.is_visible(role(:dialog, "Your notebook")) and clock(tab) == "7.0"
  expect Loudspeaker.set_muted.calls.last()?.args.is_muted == true

  tab.press(each("escape", "space"))
  wait(1m)
  expect tab.count(css(".overlay")) == 0 and tab.is_focused("Notebook") and clock(tab) == "7.0"
}

test "an abandoned night stays in the notebook, and can be picked up from a later one" {
  tab = speak_after(11_300ms)
  wait(1s)
  tab.press("p")
  tab.click("Start over")
  wait(1s)
  tab.press("p")
  expect noted(tab) == Noted { pomfret: 3 }
  tab.click("Notebook")
  tab.press_in("Pick it up: The Green Piano", "enter")
  expect clock(tab) == "3.1" and tab.count(css("dialog")) == 0

  // The press came after that, so it's gone.
  wait(10s)
  expect verdict(tab) == "" and clock(tab) == "13.1"
}

test "after a silent night, the notebook has one whole story and two to pick up" {
  set_time_limit(120s)
  tab = ride_to_the_end([])
  expect noted(tab) == Noted { pomfret: 15, captain: 9, adair: 6, connections: 2 }
  tab.click("Notebook")
  expect tab.texts(css(".counts span")) == ["1 of 5 stories finished", "2 of 7 connections made"]
  expect tab.texts(css(".links .made")) == [
    "Mr. Pomfret recognized the sour note in the fog.",
    "The captain learned what became of a letter that she had stamped.",
  ]
  expect tab.texts(css(".entry.voice-pomfret p")) == [story(:pomfret).map(it => it.text).join(" ")]
  expect tab.texts(css(".entry h3")) == ["The Green Piano", "The Fog", "The Letter"]
  expect tab.texts(css(".entry:has(button) h3")) == ["The Fog", "The Letter"]
}

test "picking up The Letter gets it further, and the ending tells of that night alone" {
  set_time_limit(120s)
  tab = ride_to_the_end([])
  tab.click("Notebook")
  tab.click("Pick it up: The Letter")
  expect clock(tab) == "194.6"
  wait(2400ms)
  expect tab.count(css(".thought")) == 0
  wait(200ms)
  expect tab.texts(css(".thought q")) == ["Never trust a salesman."]
  ride(tab, [208_800], from: 197_200, until: 210_000)
  expect verdict(tab).starts_with("An answer to Mrs. Adair.")
  ride(tab, [], from: 210_000)
  expect tab.is_visible("Connections made: 1 of 7")
  expect tab.attribute(css(".story.voice-captain .story-bar"), "aria-valuenow") == "6"
  expect noted(tab) == Noted { pomfret: 15, captain: 9, adair: 12, connections: 2 }
}

test "a click beside the notebook closes it alone, and one on its words closes nothing" {
  set_time_limit(120s)
  tab = take_seat()
  wait(7s)
  tab.press("p")
  tab.click("Notebook")

  // The notebook is wider than the pause that's under it.
  tab.point_at(css(".counts"), 2.0, 2.0)
  tab.pointer_down()
  tab.pointer_up()
  tab.press("p")
  wait(1s)
  expect tab.count(css("dialog")) == 2

  tab.point_at(css(".overlay"), -100.0, 100.0)
  tab.pointer_down()
  tab.pointer_up()
  wait(1s)
  expect tab.count(css(".overlay")) == 0 and tab.is_visible("Ride on") and clock(tab) == "7.0"
}
