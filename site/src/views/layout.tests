// Whether all that you need is on the screen at once.
import json
import test_tabs { BoundingBox, BrowserTab, css, open_blank_tab, wait }
import ../driver { Silent, caption, ride_until, take_seat, take_seat_on_a_phone, verdict }
import ../memory { LastNight }
import ../rules/nights { best_night, drawn_night }
import ../rules/seat { Seat }
import ../sound/loudspeaker { Loudspeaker }

with test_tabs, Loudspeaker = Silent {}

fn is_inside(inner: BoundingBox, outer: BoundingBox) -> Bool {
  // Chromium lays out in fractions of a pixel.
  inner.x > outer.x - 0.5
    and inner.y > outer.y - 0.5
    and inner.x + inner.width < outer.x + outer.width + 0.5
    and inner.y + inner.height < outer.y + outer.height + 0.5
}

const needed: List<Text> = [
  ".page", "[aria-label=Pause]", ".compartment", ".tag", ".captions", ".mind", ".speak",
]

// Each box, and the text that has to stay inside it.
const texts: List<(Text, Text)> = [
  (".before", ".before > span"),
  (".current", ".current > span"),
  (".mind", ".mind q, .mind small, .mind .verdict > *"),
]

// What's off a screen of this size, or has text that's clipped or spills out.
fn misfits(tab: BrowserTab, width: Int, height: Int) -> List<Text> {
  tab.resize(width, height)
  screen = BoundingBox { x: 0.0, y: 0.0, width: F64(width), height: F64(height) }
  var found =
    needed.filter(it => not tab.bounding_boxes(css(it)).all(box => is_inside(box, screen)))
  for (holder, text) in texts {
    outer = tab.bounding_box(css(holder))
    if not tab.bounding_boxes(css(text)).all(box => is_inside(box, outer)) { found.push(text) }
  }

  // Everyone's eyes and lips are in the picture, and not behind a tag.
  picture = tab.bounding_box(css(".compartment"))
  tags = tab.bounding_boxes(css(".tag"))
  faces = tab.bounding_boxes(css(".figure:not(.absent) :is(.eyes, .lips)"))
  if not faces.all(face => is_inside(face, picture) and not tags.any(tag => tag.overlaps(face))) {
    found.push("faces")
  }

  if tab.overflows_horizontally(css("html, .tag, .tag > *, .who, .words, .speak")) {
    found.push("too wide")
  }

  found
}

test "at 667 by 375 it all shows, with a thought and with the advice about Mr. Pomfret" {
  set_time_limit(480s)
  tab = take_seat(frame_rate: 5)
  tab.resize(667, 375)
  wait(7s)
  expect misfits(tab, 667, 375) == []
  tab.press("space")
  expect misfits(tab, 667, 375) == []
  wait(238_700ms)
  tab.press("space")
  wait(2900ms)
  expect verdict(tab).contains("She drew breath")
  expect misfits(tab, 667, 375) == []
}

// Phones on their sides, on both sides of where the layout changes, then upright ones and a laptop.
const screens: List<(Int, Int)> = [
  (568, 320), (640, 360), (667, 375), (700, 375), (701, 375), (740, 360), (844, 390), (932, 430),
  (360, 640), (390, 664), (1280, 640),
]

fn misfits_on_any_screen(tab: BrowserTab) -> List<Text> {
  screens.flat_map(
    ((width, height)) => misfits(tab, width, height).map(it => "{width}x{height} {it}")
  )
}

test "the first thought fits every screen, with its hint" {
  set_time_limit(480s)
  expect misfits_on_any_screen(ride_until(7000, [])) == []
}

// These were the longest in 1,500 drawn nights.
const longest_phrase = Seat {
  presses: [17_232, 32_736, 52_652, 74_515, 92_904, 113_601, 127_316, 150_733],
  at: 156_800,
}

const longest_verdict = Seat {
  presses: [11_443, 34_436, 56_805, 79_262, 106_993, 130_146, 152_693, 180_540, 261_513, 269_141],
  at: 273_000,
}

test "so does the longest phrase, as it's said and as the one before" {
  set_time_limit(480s)
  tab = ride_until(longest_phrase.at, longest_phrase.presses)
  expect caption(tab)
    == "We'll come back to the fifth note. Ah, writing. That's where the trouble starts."
  expect misfits_on_any_screen(tab) == []
  wait(2s)
  expect tab.has_text(css(".before"), "the trouble starts.")
  expect misfits_on_any_screen(tab) == []
}

test "so does the longest verdict" {
  set_time_limit(480s)
  tab = ride_until(longest_verdict.at, longest_verdict.presses)
  expect verdict(tab).contains("Somebody's been talking about me.” She drew breath")
  expect misfits_on_any_screen(tab) == []
}

// One night has the longest hints, and the other has most of the summaries.
test "at 1280 by 800 the ending's five stories show whole, and so do the faces" {
  set_time_limit(480s)
  tab = ride_until(360_000, each<List<Int>>([], best_night[..10]))
  screen = BoundingBox { x: 0.0, y: 0.0, width: 1280.0, height: 800.0 }
  boxes = tab.bounding_boxes(css(".top, .story"))
  expect boxes.size == 6 and boxes.all(box => is_inside(box, screen))
  picture = tab.bounding_box(css(".compartment"))
  expect tab.bounding_boxes(css(".figure:not(.absent) .head")).all(it => is_inside(it, picture))
}

test "the ride still fits every screen when the page says that it can't save" {
  set_time_limit(480s)
  tab = take_seat(frame_rate: 5)
  tab.set_storage_full(true)
  wait(7s)
  expect tab.is_visible("Can't save") and misfits_on_any_screen(tab) == []
}

test "on a phone, a finger reaches the notebook, your timing and your seat, and the ride still fits" {
  set_time_limit(480s)
  (width, height) = each((360, 640), (568, 320), (740, 360), (320, 553), (667, 280))
  screen = BoundingBox { x: 0.0, y: 0.0, width: F64(width), height: F64(height) }
  tab = take_seat_on_a_phone(width, height, 5)
  wait(26s)
  tab.tap("Pause")
  expect is_inside(tab.bounding_box("Ride on"), screen)
  for step in ["Your timing", "Close", "Notebook", "Forget everything", "Keep it"] {
    // Two taps at once in the same place would be ignored, as a double press.
    wait(1s)
    tab.tap(step)
    expect not tab.overflows_horizontally(css("html, dialog"))
    expect tab.bounding_boxes(css("dialog")).all(box => is_inside(box, screen))
  }

  // The notebook is scrolled to its end by now.
  expect is_inside(tab.bounding_box("Close"), screen)
  tab.reload()
  expect tab.is_visible("Back to your seat") and not tab.overflows_horizontally(css("html"))
  tab.tap("Notebook")
  tab.tap("Pick it up: The Green Piano")
  wait(4s)
  expect misfits(tab, width, height) == []
}

test "the ride fits every screen as you wake from a doze" {
  set_time_limit(480s)
  tab = take_seat(frame_rate: 5)
  tab.press("d")
  expect verdict(tab).starts_with("It went stale.") and misfits_on_any_screen(tab) == []
}

// What's left of small phones with the browser's bars showing.
const small_screens: List<(Int, Int)> = [
  (375, 553), (360, 560), (320, 568), (740, 280), (667, 280), (780, 304),
]

fn board_by_touch(seat: Seat = Seat { presses: [], at: 0 }) -> BrowserTab {
  tab = open_blank_tab()
  tab.add_touch_screen()
  tab.store(:local, "edgewise.night", json.encode(LastNight { notebook_date: 0, seat }))
  tab.visit("/")
  tab.set_frame_rate(5)
  tab.tap("Back to your seat")
  tab
}

test "with a small phone's bars showing, the ride fits" {
  set_time_limit(480s)
  tab = board_by_touch()
  wait(7s)
  expect small_screens.map(((width, height)) => misfits(tab, width, height)) == List.filled(6, [])
}

test "at 320 wide, the pause doesn't scroll sideways" {
  set_time_limit(480s)
  tab = board_by_touch()
  tab.resize(320, 568)
  tab.tap("Pause")
  expect not tab.overflows_horizontally(css("html, dialog"))
  expect is_inside(tab.bounding_box("Ride on"), tab.bounding_box(css("dialog")))
}

// Every size that README.md promises: those above, the smallest, and each side of a change of
// layout.
const touch_screens: List<(Int, Int)> = small_screens
  + screens
  + [(320, 553), (320, 639), (320, 640), (700, 280), (701, 280), (667, 319), (701, 359), (932, 280)]

fn is_big_enough(button: BoundingBox) -> Bool { button.width > 43.5 and button.height > 43.5 }

fn misfits_by_touch(tab: BrowserTab) -> List<Text> {
  touch_screens.flat_map(((width, height)) => {
    var found = misfits(tab, width, height)
    if not ["Pause", "Speak"].all(it => is_big_enough(tab.bounding_box(it))) {
      found.push("too small for a finger")
    }

    // No station's name is off the screen, or under another or a button.
    screen = BoundingBox { x: 0.0, y: 0.0, width: F64(width), height: F64(height) }
    boxes = tab.bounding_boxes(css(".route li span, .tools"))
    if not boxes.all(box => is_inside(box, screen) and boxes.count(it => it.overlaps(box)) == 1) {
      found.push("stations")
    }

    found.map(it => "{width}x{height} {it}")
  })
}

test "the wordiest moments fit every touch screen" {
  set_time_limit(480s)
  seat = each(
    Seat { presses: [], at: 7000 },
    longest_phrase,
    Seat { ..longest_phrase, at: 158_800 },
    longest_verdict,
  )
  expect misfits_by_touch(board_by_touch(seat: seat)) == []
}

test "so does the moment with the most words in a drawn night" {
  set_time_limit(480s)
  night = drawn_night(each<u32>(1, 2, 3, 4))
  said = night.record.said
  last = List
      .filled_by(said.size - 1, at => at + 1)
      .min_by(at => -(said[at - 1].text().size + said[at].text().size))
    else panic("something was said")
  at = said[last].end - 1
  seat = Seat { presses: night.presses.filter(press => press < at), at }
  expect misfits_by_touch(board_by_touch(seat: seat)) == []
}

test "on every touch screen, nothing in the pause is clipped or has to be scrolled to sideways" {
  set_time_limit(480s)
  tab = board_by_touch()
  tab.tap("Pause")
  var found = List<(Int, Int)>()
  for (width, height) in touch_screens {
    tab.resize(width, height)
    dialog = tab.bounding_box(css("dialog"))
    is_whole = tab.bounding_boxes(css("dialog :is(button, kbd, label, dt, dd)"))
      .all(it => dialog.x < it.x and it.x + it.width < dialog.x + dialog.width)
    if not is_whole or tab.overflows_horizontally(css("html, dialog, dialog button")) {
      found.push((width, height))
    }
  }

  expect found == []
}
