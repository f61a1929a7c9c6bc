import test_tabs { css, open_tab, wait }
import ./driver { Silent, clock, noted, ride, take_seat }
import ./sound/loudspeaker { Loudspeaker }

with test_tabs, Loudspeaker = Silent {}

test "a phrase is saved as its last word ends" {
  (time, phrases) = each((5500ms, 0), (5600ms, 1))
  _ = take_seat()
  wait(time)
  expect noted(open_tab("/")) == ([phrases, 0, 0, 0, 0], 0)
}

test "two tabs add to one notebook, in either order" {
  set_time_limit(240s)
  pressing_first = each(true, false)
  tabs = [open_tab("/"), open_tab("/")]
  for at, tab in tabs {
    tab.set_frame_rate(5)
    tab.click("Take your seat")
    ride(tab, if pressing_first == (at == 0) { [7000] } else { [] }, until: 345_000)
  }

  expect tabs.all(tab => noted(tab) == ([15, 3, 9, 6, 0], 2))

  // Only the night with the press has a remark of yours.
  tabs[0].click("Notebook")
  tabs[0].click("Pick it up: The Letter")
  expect clock(tabs[0]) == "179.4"
  tabs[0].press("p")
  tabs[0].click("Your timing")
  expect tabs[0].texts(css(".moments strong"))[0] == "An interruption of Mr. Pomfret."

  tabs[1].click("Notebook")
  tabs[1].click("Pick it up: The Fog")
  expect clock(tabs[1]) == "303.0"
  tabs[1].press("p")
  tabs[1].click("Your timing")
  expect Set.of(tabs[1].texts(css(".moments strong"))) == Set.of<Text>(["It went stale."])
}

test "two tabs that ride at the same time both add to it, and a third sees that as it happens" {
  reader = open_tab("/")
  reader.click("Notebook")
  (_, polite) = (take_seat(), take_seat())
  ride(polite, [11_200], until: 70_000)

  // By now, one has heard more from Mr. Pomfret, and the other more from Teo.
  expect reader.count(css(".voice-pomfret .phrase")) == 4
  expect reader.count(css(".voice-teo .phrase")) == 6
}

test "what another tab overwrites, as it may in a race, is put back" {
  tab = take_seat()
  wait(6s)
  older = tab.stored(:local, "edgewise.notebook")
  wait(6s)
  tab.press("p")
  tab.store(:local, "edgewise.notebook", older)
  tab.close()
  expect noted(open_tab("/")) == ([3, 0, 0, 0, 0], 0)
}
