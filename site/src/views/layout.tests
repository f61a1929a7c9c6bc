// Whether all that you need is on the screen at once.
import json
import test_tabs { BoundingBox, BrowserTab, css, open_blank_tab, wait }
import ../driver { Silent, caption, ride_until, take_seat_on_a_phone, verdict }
import ../memory { LastNight }
import ../rules/nights { best_night, drawn_night, thwarted_night }
import ../rules/seat { Seat, seat_at, start_of_night }
import ../sound/loudspeaker { Loudspeaker }

with test_tabs, Loudspeaker = Silent {}

// Every size that README.md promises, with one on each side of every change of layout.
const screens: List<(Int, Int)> = [
  // Phones on their sides.
  (568, 320), (640, 360), (667, 375), (700, 375), (701, 375), (740, 360), (844, 390), (932, 430),
  // The same, with the browser's bars showing.
  (667, 280), (667, 319), (700, 280), (701, 280), (701, 359), (740, 280), (780, 304), (932, 280),
  // Upright phones, with and without the bars.
  (320, 553), (320, 568), (320, 639), (320, 640), (360, 560), (360, 640), (375, 553), (390, 664),
  // A laptop.
  (1280, 640),
]

// Buttons are bigger on a touch screen.
type Pointer = mouse | finger

fn open_at(seat: Seat, pointer: Pointer) -> BrowserTab {
  tab = open_blank_tab()
  if pointer == :finger { tab.add_touch_screen() }
  tab.store(:local, "edgewise.night", json.encode(LastNight { notebook_date: 0, seat }))
  tab.visit("/")
  tab.set_frame_rate(5)
  if pointer == :finger { tab.tap("Back to your seat") } else { tab.click("Back to your seat") }
  tab
}

fn whole_screen(width: Int, height: Int) -> BoundingBox {
  BoundingBox { x: 0.0, y: 0.0, width: F64(width), height: F64(height) }
}

fn is_inside(inner: BoundingBox, outer: BoundingBox) -> Bool {
  // Chromium lays out in fractions of a pixel.
  inner.x > outer.x - 0.5
    and inner.y > outer.y - 0.5
    and inner.x + inner.width < outer.x + outer.width + 0.5
    and inner.y + inner.height < outer.y + outer.height + 0.5
}

fn fits_a_finger(button: BoundingBox) -> Bool { button.width > 43.5 and button.height > 43.5 }

const needed: List<Text> = [
  ".page", "[aria-label=Pause]", ".compartment", ".tag", ".captions", ".mind", ".speak",
]

// Each box, and the text that has to stay inside it.
const texts: List<(Text, Text)> = [
  (".before", ".before > span"),
  (".current", ".current > span"),
  (".mind", ".mind q, .mind small, .mind .verdict > *"),
]

// What's off a screen of this size, or has text that's clipped or spills out.
fn misfits(tab: BrowserTab, pointer: Pointer, width: Int, height: Int) -> List<Text> {
  tab.resize(width, height)
  screen = whole_screen(width, height)
  var found =
    needed.filter(it => not tab.bounding_boxes(css(it)).all(box => is_inside(box, screen)))
  for (holder, text) in texts {
    outer = tab.bounding_box(css(holder))
    if not tab.bounding_boxes(css(text)).all(box => is_inside(box, outer)) { found.push(text) }
  }

  // Everyone's eyes and lips are in the picture, and not behind a tag.
  picture = tab.bounding_box(css(".compartment"))
  tags = tab.bounding_boxes(css(".tag"))
  faces = tab.bounding_boxes(css(".figure:not(.absent) :is(.eyes, .lips)"))
  if not faces.all(face => is_inside(face, picture) and not tags.any(tag => tag.overlaps(face))) {
    found.push("faces")
  }

  if tab.overflows_horizontally(css("html, .tag, .tag > *, .who, .words, .speak")) {
    found.push("too wide")
  }

  // No station's name is off the screen, or under another or a button.
  boxes = tab.bounding_boxes(css(".route li span, .tools"))
  if not boxes.all(box => is_inside(box, screen) and boxes.count(it => it.overlaps(box)) == 1) {
    found.push("stations")
  }

  if pointer == :finger and not ["Pause", "Speak"].all(it => fits_a_finger(tab.bounding_box(it))) {
    found.push("too small for a finger")
  }

  found
}

fn misfits_on_any_screen(tab: BrowserTab, pointer: Pointer) -> List<Text> {
  screens.flat_map(
    ((width, height)) => misfits(tab, pointer, width, height).map(it => "{width}x{height} {it}")
  )
}

test "the ride fits every screen with the first thought, and as you interrupt with it" {
  set_time_limit(480s)
  pointer = each(Pointer.mouse, :finger)
  tab = open_at(start_of_night, pointer)
  wait(7s)
  expect misfits_on_any_screen(tab, pointer) == []
  tab.press("space")
  expect verdict(tab).starts_with("An interruption") and misfits_on_any_screen(tab, pointer) == []
}

test "the ride fits every screen as a voice falls" {
  set_time_limit(480s)
  pointer = each(Pointer.mouse, :finger)
  expect misfits_on_any_screen(open_at(Seat { presses: [], at: 11_000 }, pointer), pointer) == []
}

// These were the longest in 1,500 drawn nights.
const longest_phrase = Seat {
  presses: [17_232, 32_736, 52_652, 74_515, 92_904, 113_601, 127_316, 150_733],
  at: 156_800,
}

const longest_verdict = Seat {
  presses: [11_443, 34_436, 56_805, 79_262, 106_993, 130_146, 152_693, 180_540, 261_513, 269_141],
  at: 273_000,
}

test "the ride fits every screen with the longest phrase, as it's said and as the one before" {
  set_time_limit(480s)
  pointer = each(Pointer.mouse, :finger)
  tab = open_at(longest_phrase, pointer)
  expect caption(tab)
    == "We'll come back to the fifth note. Ah, writing. That's where the trouble starts."
  expect misfits_on_any_screen(tab, pointer) == []
  wait(2s)
  expect tab.has_text(css(".before"), "the trouble starts.")
  expect misfits_on_any_screen(tab, pointer) == []
}

test "the ride fits every screen with the advice about Mr. Pomfret, even in the longest verdict" {
  set_time_limit(480s)
  pointer = each(Pointer.mouse, :finger)
  (seat, last_words) = each(
    (Seat { presses: thwarted_night, at: 248_600 }, "where his blanket ends."),
    (longest_verdict, "Somebody's been talking about me."),
  )
  tab = open_at(seat, pointer)
  expect verdict(tab).contains("{last_words}” She drew breath")
  expect misfits_on_any_screen(tab, pointer) == []
}

test "the ride fits every screen when the page says that it can't save" {
  set_time_limit(480s)
  pointer = each(Pointer.mouse, :finger)
  tab = open_at(start_of_night, pointer)
  tab.set_storage_full(true)
  wait(7s)
  expect tab.is_visible("Can't save") and misfits_on_any_screen(tab, pointer) == []
}

test "the ride fits every screen as you wake from a doze" {
  set_time_limit(480s)
  pointer = each(Pointer.mouse, :finger)
  tab = open_at(start_of_night, pointer)
  tab.press("d")
  expect verdict(tab).starts_with("It went stale.") and misfits_on_any_screen(tab, pointer) == []
}

test "the ride fits every touch screen at the moment with the most words in a drawn night" {
  set_time_limit(480s)
  night = drawn_night(each<u32>(1, 2, 3, 4))
  said = night.record.said
  last = List
      .filled_by(said.size - 1, at => at + 1)
      .min_by(at => -(said[at - 1].text().size + said[at].text().size))
    else panic("something was said")
  at = said[last].end - 1
  seat = seat_at(at, night.presses, [])
  expect misfits_on_any_screen(open_at(seat, :finger), :finger) == []
}

test "on every touch screen, the pause opens with Ride on in view, and nothing off to the side" {
  set_time_limit(480s)
  tab = open_at(start_of_night, :finger)
  var found = List<(Int, Int)>()
  for (width, height) in screens {
    tab.resize(width, height)
    tab.tap("Pause")
    dialog = tab.bounding_box(css("dialog"))
    is_whole = is_inside(tab.bounding_box("Ride on"), dialog)
      and tab.bounding_boxes(css("dialog :is(button, kbd, label, dt, dd)"))
        .all(it => dialog.x < it.x and it.x + it.width < dialog.x + dialog.width)
    if not is_whole or tab.overflows_horizontally(css("html, dialog, dialog button")) {
      found.push((width, height))
    }

    tab.press("p")
  }

  expect found == []
}

test "on a phone, a finger reaches the notebook, your timing and your seat, and the ride still fits" {
  set_time_limit(480s)
  (width, height) = each((360, 640), (568, 320), (740, 360), (320, 553), (667, 280))
  screen = whole_screen(width, height)
  tab = take_seat_on_a_phone(width, height, 5)
  wait(26s)
  tab.tap("Pause")
  expect is_inside(tab.bounding_box("Ride on"), screen)
  for step in ["Your timing", "Close", "Notebook", "Forget everything", "Keep it"] {
    // Two taps at once in the same place would be ignored, as a double press.
    wait(1s)
    tab.tap(step)
    expect not tab.overflows_horizontally(css("html, dialog"))
    expect tab.bounding_boxes(css("dialog")).all(box => is_inside(box, screen))
  }

  // The notebook is scrolled to its end by now.
  expect is_inside(tab.bounding_box("Close"), screen)
  tab.reload()
  expect tab.is_visible("Back to your seat") and not tab.overflows_horizontally(css("html"))
  tab.tap("Notebook")
  tab.tap("Pick it up: The Green Piano")
  wait(4s)
  expect misfits(tab, :finger, width, height) == []
}

// One night has the longest hints, and the other has most of the summaries.
test "at 1280 by 800 the ending's five stories show whole, and so do the faces" {
  set_time_limit(480s)
  tab = ride_until(360_000, each<List<Int>>([], best_night[..10]))
  screen = whole_screen(1280, 800)
  boxes = tab.bounding_boxes(css(".top, .story"))
  expect boxes.size == 6 and boxes.all(box => is_inside(box, screen))
  picture = tab.bounding_box(css(".compartment"))
  expect tab.bounding_boxes(css(".figure:not(.absent) .head")).all(it => is_inside(it, picture))
}
