import test_tabs { css, open_tab, wait }
import ./driver { Noted, Silent, clock, noted, ride, take_seat }
import ./sound/loudspeaker { Loudspeaker }

with test_tabs, Loudspeaker = Silent {}

test "a phrase is saved as its last word ends" {
  (time, phrases) = each((5500ms, 0), (5600ms, 1))
  _ = take_seat()
  wait(time)
  expect noted(open_tab("/")) == Noted { pomfret: phrases }
}

test "two tabs add to one notebook, in either order" {
  set_time_limit(240s)
  pressing_first = each(true, false)
  tabs = [open_tab("/"), open_tab("/")]
  for at, tab in tabs {
    tab.set_frame_rate(5)
    tab.click("Take your seat")
    ride(tab, if pressing_first == (at == 0) { [7000] } else { [] }, until: 345_000)
  }

  expect tabs.all(
    tab => noted(tab) == Noted { pomfret: 15, teo: 3, captain: 9, adair: 6, connections: 2 }
  )

  // Only the night with the press has a remark of yours.
  tabs[0].click("Notebook")
  tabs[0].click("Pick it up: The Letter")
  expect clock(tabs[0]) == "179.4"
  tabs[0].press("p")
  tabs[0].click("Your timing")
  expect tabs[0].texts(css(".moments strong"))[0] == "An interruption of Mr. Pomfret."

  tabs[1].click("Notebook")
  tabs[1].click("Pick it up: The Fog")
  expect clock(tabs[1]) == "303.0"
  tabs[1].press("p")
  tabs[1].click("Your timing")
  expect Set.of(tabs[1].texts(css(".moments strong"))) == Set.of<Text>(["It went stale."])
}

test "two tabs that ride at once both add to the notebook, and a third sees that as it happens" {
  set_time_limit(120s)
  reader = open_tab("/")
  reader.click("Notebook")
  (_, polite) = (take_seat(), take_seat())
  ride(polite, [11_200], until: 70_000)

  // By now, one has heard more from Mr. Pomfret, and the other more from Teo.
  expect reader.count(css(".voice-pomfret .phrase")) == 4
  expect reader.count(css(".voice-teo .phrase")) == 6
}

test "what another tab overwrites, as it may in a race, is put back" {
  tab = take_seat()
  wait(6s)
  older = tab.stored(:local, "edgewise.notebook")
  wait(6s)
  tab.press("p")
  tab.store(:local, "edgewise.notebook", older)
  tab.close()
  expect noted(open_tab("/")) == Noted { pomfret: 3 }
}

// What a press at 7.0, a doze at 8.0 and a pause at 85.9 leave saved. People have text like this in
// their browsers, so it has to go on opening whatever the fields are called in the code.
const dozed = `"dozes":[{"from":8000,"until":55919}]`

const night_as_saved =
  `{"edition":1803891600000,"seat":{"presses":[7000],"at":85900,` + dozed + "}}"

const notebook_as_saved = `{"edition":0,"begun_at":1803891600000,"bookmarks":[`
  + `["pomfret",{"phrases":1,"reached_at":5587,"seat":{"presses":[],"at":3087,"dozes":[]},`
  + `"night":{"presses":[],"at":5587,"dozes":[]}}],`
  + `["captain",{"phrases":3,"reached_at":76133,"seat":{"presses":[7000],"at":70911,`
  + dozed
  + `},"night":{"presses":[7000],"at":76133,`
  + dozed
  + `}}]],"gaps":[],"connections":[]}`

test "a night with a press and a doze is saved as the same text as ever" {
  tab = take_seat()
  ride(tab, [7000], until: 8000)
  tab.press("d")
  ride(tab, [], from: 55_919, until: 85_900)
  tab.press("p")
  expect tab.stored(:local, "edgewise.night") == night_as_saved
  expect tab.stored(:local, "edgewise.notebook") == notebook_as_saved
}

test "a saved night with a press and a doze opens whole, with its seat and both its bookmarks" {
  tab = open_tab("/")
  tab.store(:local, "edgewise.notebook", notebook_as_saved)
  tab.store(:local, "edgewise.night", night_as_saved)
  tab.reload()
  expect tab.count(css(".trouble")) == 0 and noted(tab) == Noted { pomfret: 1, captain: 3 }
  (steps, time) = each<(List<Text>, Text)>(
    (["Back to your seat"], "85.9"),
    (["Notebook", "Pick it up: The Green Piano"], "3.1"),
    (["Notebook", "Pick it up: The Fog"], "70.9"),
  )
  for step in steps { tab.click(step) }
  expect clock(tab) == time
}
