// Steps that the page tests share. The opening's times are listed in rules/journey.tests.
import test_tabs { BrowserTab, css, open_tab, wait }
import ./rules/nights { end_of_night }
import ./rules/utterance { Utterance }
import ./sound/loudspeaker { Loudspeaker }
import ./sound/piano { Tune }

// It stands in for Web Audio, which the simulated browser lacks.
pub data Silent {}

pub Silent is Loudspeaker {
  fn switch_on(self) {}
  fn say(self, _said: Utterance, _elapsed: Int, _pace: F64) {}
  fn hush(self) {}
  fn roll(self, _speed: F64) {}
  fn play(self, _tune: Tune) {}
  fn set_muted(self, _is_muted: Bool) {}
}

pub fn take_seat() -> BrowserTab {
  tab = open_tab("/")
  tab.set_frame_rate(10)
  tab.click("Take your seat")
  tab
}

// Takes a seat, and presses Space that long afterward. It stays down, since that mustn't matter.
pub fn speak_after(time: Duration) -> BrowserTab {
  tab = take_seat()
  wait(time)
  tab.key_down("space")
  tab
}

// Plays a whole night, at a low frame rate to keep it quick.
pub fn ride_to_the_end(presses: [Int]) -> BrowserTab {
  tab = open_tab("/")
  tab.set_frame_rate(5)
  tab.click("Take your seat")
  var now = 0
  for press in presses {
    wait(Duration.from_ms(press - now))
    tab.press("space")
    now = press
  }

  wait(Duration.from_ms(end_of_night - now))
  tab
}

pub fn caption(tab: BrowserTab) -> Text { tab.texts(css(".current .word")).join(" ") }

pub fn verdict(tab: BrowserTab) -> Text { tab.texts(css(".mind .verdict > *")).join(" ") }
