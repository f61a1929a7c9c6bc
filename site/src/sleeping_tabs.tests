// Tabs that the browser freezes, and a site whose data is cleared meanwhile.
import json
import random
import test_tabs { BrowserTab, open_blank_tab, wait }
import ./driver { Noted, Silent, clock, forget_everything, noted, nothing_noted }
import ./rules/journey { replay }
import ./rules/nights { ridden }
import ./rules/notebook { Notebook, notes_on }
import ./sound/loudspeaker { Loudspeaker }

with test_tabs, Loudspeaker = Silent {}

const keys: List<Text> = ["edgewise.notebook.unread", "edgewise.notebook", "edgewise.night"]

// A test can't freeze a tab. So each has a storage of its own, and those that are awake are given
// what the others save.
type Browser {
  saved: List<Text?> = [none, none, none],
  awake: List<BrowserTab> = [],
  opened: Int = 0,
}

fn saved_in(tab: BrowserTab) -> List<Text?> { keys.map(key => tab.stored(:local, key)) }

fn Browser.tell(self, tab: BrowserTab, is_heard: Bool = true) {
  for at, key in keys {
    if tab.stored(:local, key) != @saved[at] {
      tab.store(:local, key, @saved[at], is_heard: is_heard)
    }
  }
}

// Passes on what this tab has saved, and whatever the others save on hearing of it.
fn Browser.share(edit self, writer: BrowserTab) {
  @saved = saved_in(writer)
  for tab in copy @awake {
    @tell(tab)
    if saved_in(tab) != @saved { return @share(tab) }
  }
}

fn Browser.open(edit self) -> BrowserTab {
  @opened += 1
  tab = open_blank_tab(browser: "tab {@opened}")
  @tell(tab)
  tab.visit("/")
  tab.set_frame_rate(5)
  @awake.push(tab)
  tab
}

fn Browser.freeze(edit self, tab: BrowserTab) { @awake.retain(it => it != tab) }

fn Browser.wake(edit self, tab: BrowserTab, is_heard: Bool = true) {
  if @awake.has(tab) { return }
  @tell(tab, is_heard: is_heard)
  @awake.push(tab)
  @share(tab)
}

fn Browser.clear(edit self) {
  @saved = [none, none, none]
  for tab in @awake { @tell(tab) }
}

// Begins a night, and pauses it that long afterward.
fn Browser.ride(edit self, tab: BrowserTab, time: Duration) {
  tab.click(if is_paused(tab) { "Start over" } else { "Take your seat" })
  @share(tab)
  wait(time)
  tab.press("p")
  @share(tab)
}

fn Browser.forget(edit self, tab: BrowserTab) {
  forget_everything(tab)
  @share(tab)
}

// Goes back to a night, if the tab offers one, and pauses before anything more is heard.
fn Browser.go_back(edit self, tab: BrowserTab) {
  for way in ["Ride on", "Back to your seat"] {
    if not tab.is_visible(way) { continue }
    tab.click(way)
    tab.press("p")
    return @share(tab)
  }

  tab.reload()
}

fn Browser.saved_phrases(self) -> Int {
  text = @saved[1] else return 0
  json.decode<Notebook>(text).place(:pomfret)
}

fn is_paused(tab: BrowserTab) -> Bool { tab.is_visible("Ride on") }

test "a tab in which you once forgot everything takes nothing that you've heard since" {
  var browser = Browser {}
  old_tab = browser.open()
  browser.ride(old_tab, 6500ms)
  browser.forget(old_tab)
  if each(true, false) { browser.freeze(old_tab) }
  browser.clear()
  new_tab = browser.open()
  browser.ride(new_tab, 13s)
  browser.wake(old_tab)
  expect is_paused(new_tab) and clock(new_tab) == "13.0" and noted(new_tab).pomfret == 3
  if each(true, false) {
    new_tab.reload()
    expect noted(new_tab).pomfret == 3 and new_tab.is_visible("Back to your seat")
  }

  browser.forget(each(old_tab, new_tab))
  for tab in [old_tab, new_tab, browser.open()] {
    expect noted(tab).pomfret == 0 and not is_paused(tab)
    expect not tab.is_visible("Back to your seat")
  }
}

test "clearing the data takes the notebook and the night from a tab that's awake, which starts afresh" {
  var browser = Browser {}
  tab = browser.open()
  browser.ride(tab, 13s)
  browser.clear()
  expect tab.is_visible("Take your seat") and not tab.is_visible("Back to your seat")
  expect noted(tab) == nothing_noted
  browser.ride(tab, 6s)
  expect noted(tab) == Noted { pomfret: 1 }
}

// How long it takes to hear none, one, two or three phrases of The Green Piano.
const rides: List<Duration> = [1s, 6s, 9500ms, 12s]

test "however tabs sleep and wake, nothing heard is lost and nothing forgotten comes back" {
  set_time_limit(240s)
  var rng = random.new(each(0..12)), browser = Browser {}
  tabs = List.filled_by(3, _ => browser.open())

  // The most phrases heard since you last forgot, and since you last forgot or cleared the data,
  // and the tabs whose nights began since then.
  var allowed = 0, owed = 0, seated = List<BrowserTab>()
  for _ in 0..24 {
    wait(1s)
    tab = tabs[rng.below(tabs.size)]
    if rng.below(3) == 0 {
      browser.clear()
      owed = 0
      seated.clear()
    }

    browser.wake(tab, is_heard: rng.below(2) == 0)
    match rng.below(4) {
      0 => {
        browser.forget(tab)
        allowed = 0
        owed = 0
        seated.clear()
      }
      1 => browser.go_back(tab)
      else => {
        heard = rng.below(rides.size)
        browser.ride(tab, rides[heard])
        allowed = max(allowed, heard)
        owed = max(owed, heard)
        seated.push(tab)
      }
    }

    expect seated.all(it => is_paused(it))
    expect owed <= browser.saved_phrases() <= allowed
    if rng.below(3) > 0 { browser.freeze(tab) }
  }
}

test "a tab that slept through both the forgetting and the clearing brings nothing back" {
  var browser = Browser {}
  (sleeper, tab) = (browser.open(), browser.open())
  browser.ride(sleeper, 12s)
  browser.freeze(sleeper)
  browser.forget(tab)
  browser.freeze(tab)
  browser.clear()
  heard_since = each(0, 1)
  if heard_since > 0 { browser.ride(browser.open(), 6s) }
  browser.wake(sleeper, is_heard: each(true, false))
  browser.go_back(sleeper)
  browser.wake(tab)
  expect [sleeper, tab, browser.open()].all(it => noted(it).pomfret == heard_since)
}

test "a tab that slept through damage, and a fresh start in another, still puts back what it had" {
  var browser = Browser {}
  sleeper = browser.open()
  browser.ride(sleeper, 12s)
  browser.freeze(sleeper)
  browser.saved[1] = "nonsense"
  tab = browser.open()
  browser.ride(tab, 6s)
  browser.wake(sleeper)
  expect [sleeper, tab].all(it => is_paused(it) and noted(it).pomfret == 3)
}

test "with the clock put back, forgetting still takes it all, and a new night still goes on" {
  var browser = Browser {}
  in_2100 = 4_102_444_800_000
  browser.saved[1] = json.encode(notes_on(ridden(replay([], 12_000), notebook_date: in_2100)))
  (tab, other) = (browser.open(), browser.open())
  browser.ride(other, 1s)
  browser.forget(tab)
  expect not is_paused(other) and noted(other).pomfret == 0
  browser.ride(other, 6s)
  expect is_paused(other) and noted(tab).pomfret == 1
}
