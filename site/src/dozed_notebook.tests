// What the notebook makes of a doze.
import test_tabs { BrowserTab, css, open_tab, wait }
import ./driver { Noted, Silent, clock, night_time, noted, nothing_noted, take_seat }
import ./script/stories { story }
import ./sound/loudspeaker { Loudspeaker }

with test_tabs, Loudspeaker = Silent {}

fn doze_after(time: Duration) -> BrowserTab {
  tab = take_seat(frame_rate: 5)
  wait(time)
  tab.press("d")
  tab
}

fn green_piano(tab: BrowserTab) -> List<Text> {
  tab.click("Notebook")
  parts = tab.texts(css(".entry.voice-pomfret p span"))
  tab.click("Close")
  parts
}

test "a night dozed through adds nothing to the notebook, even when you come back to its ending" {
  tab = doze_after(4s)
  for _ in 0..3 { tab.press("d") }
  wait(4s)
  expect tab.is_visible("Connections made: 2 of 7") and noted(tab) == nothing_noted
  tab.reload()
  tab.click("Back to your seat")
  expect tab.is_visible("Connections made: 2 of 7") and noted(tab) == nothing_noted

  // The next night begins awake.
  tab.click("Ride again")
  wait(6s)
  expect noted(open_tab("/")) == Noted { pomfret: 1 }
}

test "what you hear on waking goes in after a gap, which Pick it up doesn't yet go to" {
  set_time_limit(120s)
  tab = doze_after(6s)
  wait(15s)
  tab.press("p")
  told = story(:pomfret).map(it => it.text)
  expect green_piano(tab) == [told[0], "(you dozed)", told[3]]
  tab.reload()
  tab.click("Notebook")
  tab.click("Pick it up: The Green Piano")
  expect clock(tab) == "62.8"
  tab.press("p")
  expect green_piano(tab) == [told[0], "(you dozed)", told[3]]
}

test "after a doze, Try again adds to the notebook only what you then stay awake for" {
  tab = doze_after(4s)
  tab.press("p")
  tab.click("Your timing")
  (thought, heard) =
    each(("Everyone gets it wrong the first time.", 3), ("You get what you pay for.", 0))
  tab.click("Try again: {thought}")
  expect noted(open_tab("/")) == nothing_noted
  wait(9s)
  expect noted(open_tab("/")) == Noted { pomfret: heard }
}

test "a tab that's awake fills the gap that another leaves, while both ride" {
  tab = doze_after(4s)
  wait(16s)
  awake = take_seat(frame_rate: 5)
  wait(6s)
  tab.press("p")
  told = story(:pomfret).map(it => it.text)
  expect green_piano(tab)[..3] == [told[0], "(you dozed)", told[3]]
  wait(6s)
  awake.press("p")
  expect green_piano(tab)[..4] == told[..4] and tab.count(css(".gap")) == 0
}

test "a story with a gap isn't counted as finished, though you heard its end" {
  set_time_limit(120s)
  tab = doze_after(4s)
  wait(280s)
  expect tab.count(css(".story.voice-pomfret.finished")) == 1
  expect green_piano(tab) == ["(you dozed)"] + story(:pomfret)[3..].map(it => it.text)
  tab.click("Notebook")
  expect tab.texts(css(".counts span"))[0] == "0 of 5 stories finished"
  expect tab.is_visible("Pick it up: The Green Piano")
}

test "what was saved before there was dozing still opens, with no gaps" {
  tab = open_tab("/")
  mark = `{"phrases":3,"reached_at":11743,"seat":{"presses":[],"at":3087}}`
  tab.store(
    :local,
    "edgewise.notebook",
    `{"edition":0,"bookmarks":[["pomfret",` + mark + `]],"connections":["sour_note"]}`,
  )
  tab.store(:local, "edgewise.night", `{"edition":0,"seat":{"presses":[],"at":12000}}`)
  tab.reload()
  expect noted(tab) == Noted { pomfret: 3, connections: 1 } and tab.count(css(".trouble")) == 0
  tab.click("Back to your seat")
  expect clock(tab) == "12.0"
}

fn pick_up_the_green_piano(tab: BrowserTab) -> Text {
  tab.click("Notebook")
  tab.click("Pick it up: The Green Piano")
  (night_time(tab) / 1000.0).to_fixed(2)
}

fn is_finished_on_pausing(tab: BrowserTab) -> Bool {
  tab.press("p")
  green_piano(tab) == story(:pomfret).map(it => it.text)
}

test "once you've heard a story's end, Pick it up goes to its gap, also after a reload" {
  set_time_limit(120s)
  tab = doze_after(4s)
  wait(280s)
  if each(false, true) { tab.reload() }
  expect pick_up_the_green_piano(tab) == "0.75"
  wait(11_250ms)
  expect is_finished_on_pausing(tab)
  tab.click("Notebook")
  expect tab.texts(css(".counts span"))[0] == "1 of 5 stories finished"
}

test "Pick it up goes to each of two gaps in turn" {
  set_time_limit(120s)
  tab = doze_after(4s)
  wait(20_250ms)
  expect clock(tab) == "75.0"
  tab.press("d")
  wait(200s)
  expect green_piano(tab).count(it => it == "(you dozed)") == 2
  expect pick_up_the_green_piano(tab) == "0.75"
  wait(11_250ms)
  expect not is_finished_on_pausing(tab)
  expect pick_up_the_green_piano(tab) == "119.92"
  wait(11_100ms)
  expect is_finished_on_pausing(tab)
}

test "until you've heard a story's end, Pick it up goes by its furthest phrase and not its gap" {
  tab = doze_after(4s)
  wait(20_250ms)
  tab.press("p")
  expect pick_up_the_green_piano(tab).starts_with("62.8")
}

test "a notebook that was saved before bookmarks had their nights opens whole, and finds its gap" {
  tab = open_tab("/")
  seat = `{"presses":[],"at":227142,"dozes":[{"from":4000,"until":54743}]}`
  mark = `{"phrases":15,"reached_at":241264,"seat":` + seat + "}"
  gaps = [0, 1, 2].map(place => `{"teller":"pomfret","place":` + "{place}}").join(",")
  rest = `]],"gaps":[` + gaps + `],"connections":["sour_note"]}`
  tab.store(:local, "edgewise.notebook", `{"edition":1,"bookmarks":[["pomfret",` + mark + rest)
  tab.reload()
  tab.set_frame_rate(5)
  expect noted(tab) == Noted { pomfret: 12, connections: 1 }
    and pick_up_the_green_piano(tab) == "0.75"
  wait(11_250ms)
  expect is_finished_on_pausing(tab)
}
