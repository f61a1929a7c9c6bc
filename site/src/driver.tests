// Steps that the page tests share. The opening's times are listed in rules/journey.tests.
import test_tabs { BrowserTab, becomes_true, css, open_blank_tab, open_tab, wait }
import ./rules/cast { Person }
import ./rules/nights { end_of_night }
import ./rules/utterance { Utterance }
import ./sound/loudspeaker { Loudspeaker }
import ./sound/piano { Tune }

// It stands in for Web Audio, which the simulated browser lacks.
pub data Silent {}

pub Silent is Loudspeaker {
  fn switch_on(self) {}
  fn say(self, _said: Utterance, _elapsed: Int, _pace: F64) {}
  fn hush(self) {}
  fn roll(self, _speed: F64) {}
  fn play(self, _tune: Tune) {}
  fn set_muted(self, _is_muted: Bool) {}
}

// `switches` are the settings to turn on first.
pub fn take_seat(frame_rate: Int = 10, switches: [Text] = [], browser: Str = "tab") -> BrowserTab {
  tab = open_tab("/", browser: browser)
  tab.set_frame_rate(frame_rate)
  for switch in switches { tab.click(switch) }
  tab.click("Take your seat")
  tab
}

pub fn take_seat_on_a_phone(width: Int, height: Int, frame_rate: Int) -> BrowserTab {
  tab = open_blank_tab()
  tab.add_touch_screen()
  tab.resize(width, height)
  tab.visit("/")
  tab.set_frame_rate(frame_rate)
  tab.tap("Take your seat")
  tab
}

// Takes a seat, and presses Space that long afterward. It stays down, since that mustn't matter.
pub fn speak_after(time: Duration) -> BrowserTab {
  tab = take_seat()
  wait(time)
  tab.key_down("space")
  tab
}

// Plays a new night as far as `end`, at a low frame rate to keep it quick.
pub fn ride_until(end: Int, presses: [Int]) -> BrowserTab {
  tab = take_seat(frame_rate: 5)
  ride(tab, presses, until: end)
  tab
}

pub fn ride_to_the_end(presses: [Int]) -> BrowserTab { ride_until(end_of_night, presses) }

// Plays on in a night that has just been taken up at the time `from`.
pub fn ride(tab: BrowserTab, presses: [Int], from: Int = 0, until: Int = end_of_night) {
  var now = from
  for press in presses {
    wait(Duration.from_ms(press - now))
    tab.press("space")
    now = press
  }

  wait(Duration.from_ms(until - now))
}

// `wait` always ends with a frame. This is timed by a night in another browser instead, so a tab
// whose frames are slow is left between two of them.
pub fn wait_with_no_last_frame(ms: Int) {
  stopwatch = take_seat(frame_rate: 50, browser: "stopwatch")
  expect becomes_true(1m, () => night_time(stopwatch) >= F64(ms))
}

pub fn caption(tab: BrowserTab) -> Text { tab.texts(css(".current .word")).join(" ") }

pub fn verdict(tab: BrowserTab) -> Text { tab.texts(css(".mind .verdict > *")).join(" ") }

// The time in the night, going by how far the pitch line has scrolled.
pub fn night_time(tab: BrowserTab) -> F64 {
  transform = tab.attribute(css(".pitch-line > g"), "transform") else panic("it scrolls")
  8100.0 - (transform.replace("translate(", "").cut(' ').0.to_float() else panic("by a number"))
}

// The same in seconds, as a ticket would give it.
pub fn clock(tab: BrowserTab) -> Text { (night_time(tab) / 1000.0).to_fixed(1) }

// All that the ending says, in each of its three parts.
pub fn whole_ending(tab: BrowserTab) -> List<Text> {
  var texts = List<Text>()
  for part in ["The stories", "Your timing", "Every word"] {
    tab.click(part)
    texts.extend(tab.texts(css(".ending")))
  }

  texts
}

// How many phrases of each passenger's story the notebook shows, and how many connections.
pub data Noted {
  pomfret: Int = 0,
  teo: Int = 0,
  captain: Int = 0,
  adair: Int = 0,
  quiet: Int = 0,
  connections: Int = 0,
}

pub const nothing_noted = Noted {}

pub fn noted(tab: BrowserTab) -> Noted {
  tab.click("Notebook")
  counts = Noted {
    pomfret: phrases_shown(tab, :pomfret),
    teo: phrases_shown(tab, :teo),
    captain: phrases_shown(tab, :captain),
    adair: phrases_shown(tab, :adair),
    quiet: phrases_shown(tab, :quiet),
    connections: tab.count(css(".links .made")),
  }

  tab.click("Close")
  counts
}

fn phrases_shown(tab: BrowserTab, person: Person) -> Int {
  tab.count(css(".entry.voice-{person.name} .phrase"))
}

pub fn forget_everything(tab: BrowserTab) {
  for step in ["Notebook", "Forget everything", "Forget it all"] { tab.click(step) }
}
