import test_tabs { BrowserTab, css, open_tab, wait }
import ../driver { Silent }
import ../sound/loudspeaker { Loudspeaker }

with test_tabs, Loudspeaker = Silent {}

fn ride(is_by_ear: Bool) -> BrowserTab {
  tab = open_tab("/")
  tab.set_frame_rate(4)
  if is_by_ear { tab.click("By ear: hide the pitch") }
  tab.click("Take your seat")
  tab
}

// How far down the screen each word of the caption is.
fn depths(tab: BrowserTab) -> List<F64> { tab.bounding_boxes(css(".word")).map(box => box.y) }

test "the words of a fall step down the screen" {
  tab = ride(false)
  wait(12_250ms)
  [which, _, _, _, _, _, a, lighthouse] = depths(tab) else panic("the phrase has eight words")
  expect which < a < lighthouse
}

test "by ear, the words of a fall aren't picked out" {
  tab = ride(true)
  wait(12_250ms)
  expect tab.count(css(".word")) == 8 and tab.count(css(".word.falling")) == 0
}
