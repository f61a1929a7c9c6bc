// Steps that the page tests share. The opening's times are listed in rules/journey.tests.
import test_tabs { BrowserTab, css, open_tab, wait }

pub fn take_seat() -> BrowserTab {
  tab = open_tab("/")
  tab.set_frame_rate(10)
  tab.click("Take your seat")
  tab
}

// Takes a seat, and presses Space that long afterward. It stays down, since that mustn't matter.
pub fn speak_after(time: Duration) -> BrowserTab {
  tab = take_seat()
  wait(time)
  tab.key_down("space")
  tab
}

pub fn caption(tab: BrowserTab) -> Text { tab.texts(css(".current .word")).join(" ") }

pub fn verdict(tab: BrowserTab) -> Text { tab.texts(css(".mind .verdict > *")).join(" ") }
