import test_tabs { BrowserTab, css, open_tab, wait }
import ./driver {
  Noted, Silent, clock, forget_everything, noted, nothing_noted, ride, ride_to_the_end, take_seat,
  whole_ending,
}
import ./rules/nights { best_night }
import ./sound/loudspeaker { Loudspeaker }

with test_tabs, Loudspeaker = Silent {}

// The welcome and the notebook, as this tab shows them.
fn first_sight(tab: BrowserTab) -> (Text, List<Text>) {
  welcome = tab.screen()
  tab.click("Notebook")
  notebook = tab.texts(css(".overlay"))
  tab.click("Close")
  (welcome, notebook)
}

fn is_as_new(tab: BrowserTab) -> Bool {
  first_sight(tab) == first_sight(open_tab("/", browser: "new"))
}

test "a full notebook changes nothing in a night, and stays full until you agree to forget it" {
  set_time_limit(240s)
  full = Noted { pomfret: 15, teo: 15, captain: 15, adair: 15, quiet: 8, connections: 7 }
  tab = ride_to_the_end(best_night)
  tab.click("Notebook")
  expect tab.texts(css(".counts span")) == ["5 of 5 stories finished", "7 of 7 connections made"]
  tab.click("Close")
  tab.click("Ride again")
  ride(tab, [], until: 340_000)
  stranger = take_seat(frame_rate: 5, browser: "stranger")
  ride(stranger, [], until: 340_000)
  expect whole_ending(tab) == whole_ending(stranger) and noted(tab) == full

  tab.click("Notebook")
  tab.click("Forget everything")
  tab.click("Keep it")
  tab.click("Close")
  expect noted(tab) == full and noted(open_tab("/")) == full

  forget_everything(tab)
  expect is_as_new(tab)
  tab.reload()
  expect is_as_new(tab)
}

test "forgetting by keyboard, from the pause or the welcome, keeps only the settings" {
  tab = take_seat()
  wait(12s)
  tab.press("m")
  tab.press("p")
  is_at_the_welcome = each(false, true)
  if is_at_the_welcome { tab.reload() }
  tab.press_in("Notebook", "enter")
  tab.press_in("Forget everything", "enter")
  tab.press("escape")
  expect tab.count(css(".phrase")) == 3
  tab.press("enter")
  tab.press_in("Forget it all", "enter")
  expect tab.count(css("dialog")) == 0 and not tab.is_visible("Back to your seat")
  expect tab.is_focused("Take your seat")
  expect noted(tab) == nothing_noted
  tab.reload()
  expect tab.is_visible("Turn the sound on")

  // What you hear afterward goes in as before.
  tab.click("Take your seat")
  wait(6s)
  tab.press("p")
  tab.reload()
  expect noted(tab) == Noted { pomfret: 1 }
  tab.click("Back to your seat")
  expect clock(tab) == "6.0"
}

test "when you forget everything, a riding or paused tab drops its night and brings nothing back" {
  other = take_seat()
  wait(10s)
  if each(false, true) { other.press("p") }
  tab = open_tab("/")
  forget_everything(tab)
  wait(10s)
  expect is_as_new(other) and is_as_new(tab) and is_as_new(open_tab("/"))
}

// Has another tab forget everything, without this one being told.
fn forget_unheard(tab: BrowserTab) {
  elsewhere = open_tab("/", browser: "elsewhere")
  forget_everything(elsewhere)
  for key in ["edgewise.notebook", "edgewise.night"] {
    tab.store(:local, key, elsewhere.stored(:local, key), is_heard: false)
  }
}

test "a tab that slept through a forgetting brings nothing back, however it goes back to its night" {
  tab = take_seat()
  ride(tab, [7000], until: 12_000)
  tab.press("p")
  forget_unheard(tab)
  steps = each<List<Text>>(
    ["Ride on"],
    ["Your timing", "Try again: Everyone gets it wrong the first time."],
    ["Notebook", "Pick it up: The Green Piano"],
  )
  for step in steps { tab.click(step) }
  wait(10s)
  expect is_as_new(tab) and is_as_new(open_tab("/"))
}

test "a tab that slept through a forgetting can start a new night" {
  tab = take_seat()
  wait(12s)
  tab.press("p")
  forget_unheard(tab)
  tab.click("Start over")
  wait(6s)
  expect clock(tab) == "6.0" and noted(open_tab("/")) == Noted { pomfret: 1 }
}

test "a save that crosses with the forgetting doesn't undo it" {
  tab = take_seat()
  wait(12s)
  tab.press("p")
  before = tab.stored_keys(:local).map(key => (key, tab.stored(:local, key)))
  forget_everything(tab)
  for (key, text) in before { tab.store(:local, key, text) }
  expect is_as_new(tab) and is_as_new(open_tab("/"))
}

test "what was saved with a count of forgettings opens, is added to, and can be forgotten" {
  tab = open_tab("/")
  mark = `{"phrases":1,"reached_at":5587,"seat":{"presses":[],"at":3087}}`
  notebook = `{"edition":2,"bookmarks":[["pomfret",` + mark + `]],"connections":["sour_note"]}`
  edition = each(1, 2)
  tab.store(:local, "edgewise.notebook", notebook)
  tab.store(:local, "edgewise.night", `{"seat":{"presses":[],"at":6000},"edition":` + "{edition}}")
  tab.reload()
  expect noted(tab) == Noted { pomfret: 1, connections: 1 }
    and tab.is_visible("Back to your seat") == (edition == 2)
  tab.set_frame_rate(5)
  tab.click(if edition == 2 { "Back to your seat" } else { "Take your seat" })
  wait(12s)
  other = open_tab("/")
  expect noted(other) == Noted { pomfret: 3, connections: 1 }
  forget_everything(other)
  expect is_as_new(tab)
}
