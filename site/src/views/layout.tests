// Whether all that you need during the ride is on the screen at once.
import test_tabs { BoundingBox, BrowserTab, css, open_tab, wait }
import ../driver { Silent, verdict }
import ../sound/loudspeaker { Loudspeaker }

with test_tabs, Loudspeaker = Silent {}

fn is_inside(inner: BoundingBox, outer: BoundingBox) -> Bool {
  // Chromium lays out in fractions of a pixel.
  inner.x > outer.x - 0.5
    and inner.y > outer.y - 0.5
    and inner.x + inner.width < outer.x + outer.width + 0.5
    and inner.y + inner.height < outer.y + outer.height + 0.5
}

const needed: List<Text> = [
  ".page", "[aria-label=Pause]", ".compartment", ".tag", ".captions", ".mind", ".speak",
]

// Each box, and the text that has to stay inside it.
const texts: List<(Text, Text)> = [
  (".before", ".before > span"),
  (".current", ".current > span"),
  (".mind", ".mind q, .mind small, .mind .verdict > *"),
]

// What's off a screen of this size, or has text that's clipped or spills out.
fn misfits(tab: BrowserTab, width: Int, height: Int) -> List<Text> {
  tab.resize(width, height)
  screen = BoundingBox { x: 0.0, y: 0.0, width: F64(width), height: F64(height) }
  var found =
    needed.filter(it => not tab.bounding_boxes(css(it)).all(box => is_inside(box, screen)))
  for (holder, text) in texts {
    outer = tab.bounding_box(css(holder))
    if not tab.bounding_boxes(css(text)).all(box => is_inside(box, outer)) { found.push(text) }
  }

  if tab.overflows_horizontally(css("html, .tag, .tag > *, .words, .speak")) {
    found.push("too wide")
  }

  found
}

fn board() -> BrowserTab {
  tab = open_tab("/")
  tab.set_frame_rate(5)
  tab.click("Take your seat")
  tab
}

test "at 667 by 375 it all shows, with a thought and with the advice about Mr. Pomfret" {
  set_time_limit(120s)
  tab = board()
  tab.resize(667, 375)
  wait(7s)
  expect misfits(tab, 667, 375) == []
  tab.press("space")
  expect misfits(tab, 667, 375) == []
  wait(238_700ms)
  tab.press("space")
  wait(2900ms)
  expect verdict(tab).contains("She drew breath")
  expect misfits(tab, 667, 375) == []
}
