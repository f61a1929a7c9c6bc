import test_tabs { BrowserTab, css, open_blank_tab, open_tab, wait }
import ../driver {
  Noted, Silent, caption, clock, forget_everything, noted, nothing_noted, ride, take_seat, verdict,
}
import ../sound/loudspeaker { Loudspeaker }

with test_tabs, Loudspeaker = Silent {}

fn with_storage_full() -> BrowserTab {
  tab = open_blank_tab()
  tab.set_storage_full(true)
  tab.visit("/")
  tab.set_frame_rate(10)
  tab
}

test "with storage full, the page says so, the night is the same, and the notebook works" {
  tab = with_storage_full()
  tab.click("Take your seat")
  expect tab.texts(css("[role=alert]:not(:empty)")) == ["Can't save"]
  ride(tab, [7000], until: 12_000)
  tab.press("p")
  expect tab.has_text(css("dialog .trouble"), "can't save")
  expect noted(tab) == Noted { pomfret: 1 }

  elsewhere = take_seat(browser: "roomy")
  ride(elsewhere, [7000], until: 12_000)
  expect elsewhere.count(css(".unsaved")) == 0
  expect (caption(tab), verdict(tab)) == (caption(elsewhere), verdict(elsewhere))

  // It outlasts the night, too.
  tab.click("Start over")
  tab.press("p")
  tab.click("Notebook")
  tab.click("Pick it up: The Green Piano")
  expect clock(tab) == "3.1"
}

test "once there's room, all that was waiting is saved, and the page stops saying so" {
  tab = with_storage_full()
  tab.click("Slower talk")
  expect tab.is_checked("Slower talk") and tab.has_text(css(".trouble"), "can't save")
  tab.click("Take your seat")
  wait(9s)
  tab.set_storage_full(false)
  wait(1s)
  expect tab.count(css(".unsaved")) == 0
  later = open_tab("/")
  expect noted(later) == Noted { pomfret: 1 } and later.is_checked("Slower talk")
  expect later.is_visible("Back to your seat")
}

// A paused night, with three phrases in the notebook and the sound off.
fn with_everything_saved() -> BrowserTab {
  tab = take_seat()
  wait(12s)
  tab.press("m")
  tab.press("p")
  tab
}

test "with storage full, forgetting still drops what was saved" {
  tab = with_everything_saved()
  tab.set_storage_full(true)
  tab.click("Ride on")
  tab.press("p")
  forget_everything(tab)
  expect noted(tab) == nothing_noted and not tab.is_visible("Back to your seat")
  tab.reload()
  expect noted(tab) == nothing_noted and not tab.is_visible("Back to your seat")
}

test "with storage full, forgetting empties another tab too, and what that hears afterward stays" {
  other = with_everything_saved()
  tab = open_tab("/")
  for it in [tab, other] { it.set_storage_full(true) }
  has_failed_to_save = each(false, true)
  if has_failed_to_save {
    other.click("Ride on")
    wait(62s)
    other.press("p")
  }

  forget_everything(tab)
  if has_failed_to_save { other.click("Ride on") }
  expect noted(other) == nothing_noted
  other.click("Take your seat")
  wait(6s)
  for it in [tab, other] { it.set_storage_full(false) }
  other.press("p")
  expect clock(other) == "6.0" and noted(other) == Noted { pomfret: 1 }
}

test "two tabs that have never saved keep their nights and their words, whichever saves first" {
  tabs = [with_storage_full(), with_storage_full()]
  for at, tab in tabs {
    tab.click("Take your seat")
    wait(if at == 0 { 12s } else { 6s })
    tab.press("p")
  }

  for tab in tabs { tab.set_storage_full(false) }
  for tab in each(tabs.list(), tabs.reversed()) {
    tab.click("Ride on")
    tab.press("p")
  }

  expect tabs.map(tab => (clock(tab), noted(tab).pomfret)) == [("12.0", 3), ("6.0", 1)]
}

test "with nonsense in place of what was saved, the page says so and starts an ordinary night" {
  tab = with_everything_saved()
  nonsense = each("nonsense", "", "\{}", "[1]", "7", "null")
  for key in tab.stored_keys(:local) { tab.store(:local, key, nonsense) }
  tab.reload()
  expect tab.has_text(css(".trouble"), "couldn't be read")
    and not tab.is_visible("Back to your seat")
  expect noted(tab) == nothing_noted
  tab.click("Take your seat")
  wait(5600ms)
  expect tab.texts(css(".before .words")) == ["All my life I have travelled in pianos,"]
  tab.press("p")
  tab.reload()
  expect tab.count(css(".trouble")) == 0 and noted(tab) == Noted { pomfret: 1 }
}

test "damage to one part costs only that part" {
  tab = with_everything_saved()
  part = each("notebook", "night", "settings")
  tab.store(:local, "edgewise.{part}", "nonsense")
  tab.reload()
  expect tab.has_text(css(".trouble"), "couldn't be read")
  expect (noted(tab).pomfret == 3) == (part != "notebook")
  expect tab.is_visible("Back to your seat") == (part != "night")
  expect tab.is_visible("Turn the sound on") == (part != "settings")
}

test "a notebook that has more of a story than there is can't be read" {
  tab = with_everything_saved()
  text = tab.stored(:local, "edgewise.notebook") else panic("it was saved")
  tab.store(:local, "edgewise.notebook", text.replace(`"phrases":3`, `"phrases":16`))
  tab.reload()
  expect tab.has_text(css(".trouble"), "couldn't be read") and noted(tab).pomfret == 0
}

test "damage takes nothing out of the notebook in a tab that's open" {
  tab = with_everything_saved()
  tab.store(:local, "edgewise.notebook", "nonsense")
  expect noted(tab) == Noted { pomfret: 3 }
  tab.click("Start over")
  expect noted(open_tab("/")) == Noted { pomfret: 3 }
}

test "damage takes nothing out of an open tab's notebook, even with no room to set it aside" {
  tab = with_everything_saved()
  tab.store(:local, "edgewise.notebook", "nonsense")
  tab.set_storage_full(true)
  tab.click("Ride on")
  wait(2s)
  tab.press("p")
  expect clock(tab) == "14.0" and noted(tab) == Noted { pomfret: 3 }
}
