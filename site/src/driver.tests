// Steps that the page tests share. The opening's times are listed in rules/journey.tests.
import test_tabs { BrowserTab, css, open_tab, wait }
import ./rules/cast { passengers }
import ./rules/nights { end_of_night }
import ./rules/utterance { Utterance }
import ./sound/loudspeaker { Loudspeaker }
import ./sound/piano { Tune }

// It stands in for Web Audio, which the simulated browser lacks.
pub data Silent {}

pub Silent is Loudspeaker {
  fn switch_on(self) {}
  fn say(self, _said: Utterance, _elapsed: Int, _pace: F64) {}
  fn hush(self) {}
  fn roll(self, _speed: F64) {}
  fn play(self, _tune: Tune) {}
  fn set_muted(self, _is_muted: Bool) {}
}

pub fn take_seat(frame_rate: Int = 10) -> BrowserTab {
  tab = open_tab("/")
  tab.set_frame_rate(frame_rate)
  tab.click("Take your seat")
  tab
}

// Takes a seat, and presses Space that long afterward. It stays down, since that mustn't matter.
pub fn speak_after(time: Duration) -> BrowserTab {
  tab = take_seat()
  wait(time)
  tab.key_down("space")
  tab
}

// Plays a whole night, at a low frame rate to keep it quick.
pub fn ride_to_the_end(presses: [Int]) -> BrowserTab {
  tab = open_tab("/")
  tab.set_frame_rate(5)
  tab.click("Take your seat")
  ride(tab, presses)
  tab
}

// Plays on in a night that has just been taken up at the time `from`.
pub fn ride(tab: BrowserTab, presses: [Int], from: Int = 0, until: Int = end_of_night) {
  var now = from
  for press in presses {
    wait(Duration.from_ms(press - now))
    tab.press("space")
    now = press
  }

  wait(Duration.from_ms(until - now))
}

pub fn caption(tab: BrowserTab) -> Text { tab.texts(css(".current .word")).join(" ") }

pub fn verdict(tab: BrowserTab) -> Text { tab.texts(css(".mind .verdict > *")).join(" ") }

// The time in the night, going by how far the pitch line has scrolled.
pub fn night_time(tab: BrowserTab) -> F64 {
  transform = tab.attribute(css(".pitch-line > g"), "transform") else panic("it scrolls")
  8100.0 - (transform.replace("translate(", "").cut(' ').0.to_float() else panic("by a number"))
}

// The same in seconds, as a ticket would give it.
pub fn clock(tab: BrowserTab) -> Text { (night_time(tab) / 1000.0).to_fixed(1) }

// How many phrases of each story the notebook shows, and how many connections.
pub fn noted(tab: BrowserTab) -> (List<Int>, Int) {
  tab.click("Notebook")
  phrases = passengers.map(person => tab.count(css(".entry.voice-{person.name} .phrase")))
  made = tab.count(css(".links .made"))
  tab.click("Close")
  (phrases, made)
}
