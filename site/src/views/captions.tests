import test_tabs { BrowserTab, css, wait }
import ../driver { Silent, take_seat }
import ../rules/caption { words_spoken }
import ../rules/journey { Journey }
import ../rules/melody { Melody }
import ../sound/loudspeaker { Loudspeaker }

with test_tabs, Loudspeaker = Silent {}

const by_ear = "By ear: hide the pitch"

// How far down the screen each word of the caption is.
fn depths(tab: BrowserTab) -> List<F64> { tab.bounding_boxes(css(".word")).map(box => box.y) }

test "the words of a fall step down the screen" {
  tab = take_seat(frame_rate: 4)
  wait(12_250ms)
  [which, _, _, _, _, _, a, lighthouse] = depths(tab) else panic("the phrase has eight words")
  expect which < a < lighthouse
}

test "by ear, the words of a fall aren't picked out" {
  tab = take_seat(frame_rate: 4, switches: [by_ear])
  wait(12_250ms)
  expect tab.count(css(".word")) == 8 and tab.count(css(".word.falling")) == 0
}

// Which of the words are lower than the one before.
fn steps_down(depths: [F64]) -> List<Int> {
  var found = List<Int>()
  for at in 1..depths.size {
    if depths[at] > depths[at - 1] { found.push(at) }
  }

  found
}

test "at each moment the captions show the pitch that the voice has, or none of it by ear" {
  set_time_limit(120s)
  is_by_ear = each(false, true)
  tab = take_seat(frame_rate: 4, switches: if is_by_ear { [by_ear] } else { [] })
  var night = Journey(), falls = 0
  for _ in 0..80 {
    wait(500ms)
    night.advance_to(night.now + 500)
    said = night.speaking() else continue
    words = words_spoken(said, Melody(said), night.now)
    expect tab.texts(css(".word")) == words.map(it => it.text)
    if words.is_empty() { continue }

    shown = words.filter(_ => not is_by_ear)
    expect tab.texts(css(".word.falling")) == shown.filter(it => it.is_falling).map(it => it.text)

    // A word is placed to the nearest fifth of a semitone.
    expect steps_down(depths(tab)) == steps_down(shown.map(it => (it.drop * 5.0).round()))
    if words.any(it => it.drop > 1.0) { falls += 1 }
  }

  expect falls >= 5
}
