// What the ending and the notebook say of a connection.
import test_tabs { BrowserTab, css }
import ./driver { Silent, ride, ride_to_the_end, take_seat }
import ./sound/loudspeaker { Loudspeaker }

with test_tabs, Loudspeaker = Silent {}

fn in_the_notebook(tab: BrowserTab) -> List<Text> {
  tab.click("Notebook")
  sentences = tab.texts(css(".links .made"))
  tab.click("Close")
  sentences
}

test "with Teo's last phrase cut off, nothing says that he got in" {
  set_time_limit(120s)
  tab = ride_to_the_end([11_400, 34_200, 48_900, 96_300, 108_300, 129_200, 280_900])
  expect tab.has_text(css(".story.voice-teo"), "Unfinished")
  sentences = tab.texts(css(".connections li"))
  expect sentences.size == 4 and Set.of(in_the_notebook(tab)) == Set.of(sentences)
  expect sentences.filter(it => it.contains("wrong note"))
    == ["The quiet passenger learned that Teo still plays her wrong note."]
}

test "a letter that's delivered before Mrs. Adair says how long she kept it isn't given an age" {
  set_time_limit(120s)
  tab = take_seat(frame_rate: 5)
  presses = [10_900, 33_700, 52_600, 163_200, 188_600, 201_000, 215_300]
  if each(true, false) {
    ride(tab, presses, until: 264_000)
    tab.press("p")
  } else {
    ride(tab, presses + [259_800, 277_700])
    expect tab.has_text(css(".story.voice-adair"), "you burn them after a year,")
    expect tab.texts(css(".connections li")) == in_the_notebook(tab)
  }

  sentences = in_the_notebook(tab)
  expect sentences.size == 3 and sentences[2] == "The letter was delivered at last."
}
