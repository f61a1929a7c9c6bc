// "Back to your seat".
import test_tabs { BrowserTab, css, open_tab, wait }
import ./driver {
  Noted, Silent, caption, clock, night_time, noted, ride, ride_to_the_end, take_seat,
}
import ./rules/caption as captions { as_heard }
import ./rules/journey { replay }
import ./rules/nights { best_night, end_of_night }
import ./sound/loudspeaker { Loudspeaker }

with test_tabs, Loudspeaker = Silent {}

fn come_back() -> BrowserTab {
  tab = open_tab("/")
  tab.set_frame_rate(10)
  tab.click("Back to your seat")
  tab
}

test "there's no seat to go back to until you've taken one" {
  tab = open_tab("/")
  wait(5s)
  tab.reload()
  expect not tab.is_visible("Back to your seat") and tab.is_focused("Take your seat")
  _ = take_seat()
  tab.reload()
  expect tab.is_focused("Back to your seat") and tab.is_visible("You last left Marlow Cross")
}

test "the welcome doesn't say that you left a station until the train has pulled out of it" {
  tab = take_seat(frame_rate: 5)
  wait(58s)
  tab.press("p")
  tab.reload()
  expect tab.is_visible("You last left Marlow Cross")
  tab.click("Back to your seat")
  wait(2s)
  tab.press("p")
  tab.reload()
  expect tab.is_visible("You last left Brack")
}

test "a press that's waiting for a last word outlasts a reload" {
  tab = take_seat(switches: ["By ear: hide the pitch"])
  ride(tab, [11_200], until: 11_400)
  tab.press("p")
  tab.reload()
  expect noted(tab) == Noted { pomfret: 2 } and tab.is_checked("By ear: hide the pitch")

  tab.click("Back to your seat")
  said = Loudspeaker.say.calls.last()?.args else panic("he goes on")
  expect said.said.start + said.elapsed == 11_400 and tab.has_text("Speak", "Next…")
  wait(300ms)
  expect noted(open_tab("/")) == Noted { pomfret: 2 }
  wait(100ms)
  expect noted(open_tab("/")) == Noted { pomfret: 3 }
  wait(1800ms)
  expect caption(tab) == "Everyone gets it wrong the first time."
}

// The first tab is left riding, so it has no chance to save as it goes.
test "with no warning, at most a second is lost, and never a press" {
  set_time_limit(120s)
  (is_slower, time) = (each(false, true), 9000 + 300 * each(0..5))
  tab = take_seat(switches: if is_slower { ["Slower talk"] } else { [] })
  wait(Duration.from_ms(time))
  lost = night_time(tab) - night_time(come_back())
  expect 0.0 <= lost <= (if is_slower { 700.0 } else { 1000.0 })
  tab.press("space")
  expect come_back().texts(css(".current .who")) == ["You"]
}

test "a night that was over opens at its ending" {
  set_time_limit(120s)
  tab = ride_to_the_end([])
  ending = tab.texts(css(".ending"))
  tab.reload()
  expect tab.is_visible("You left Coldharbor, and got to Skerry")
  tab.click("Back to your seat")
  expect tab.texts(css(".ending")) == ending
    and noted(tab) == Noted { pomfret: 15, captain: 9, adair: 6, connections: 2 }
}

test "a night with a reload after every press is the same night" {
  set_time_limit(120s)
  tab = take_seat(frame_rate: 5)
  var now = 0
  for press in best_night {
    ride(tab, [press], from: now, until: press)
    tab.press("p")
    tab.reload()
    tab.click("Back to your seat")
    now = press
  }

  ride(tab, [], from: now)
  tab.click("Every word")
  expect tab.texts(css(".every-word p span"))
    == replay(best_night, end_of_night).record.said.map(it => as_heard(it))
}

test "only the night last ridden is kept, however it began" {
  tab = take_seat(frame_rate: 4)
  wait(70s)
  tab.press("p")
  expect open_tab("/").is_visible("You last left Brack")
  (steps, time) = each<(List<Text>, Text)>(
    (["Start over"], "0.0"),
    (["Your timing", "Try again: Everyone gets it wrong the first time."], "3.1"),
    (["Notebook", "Pick it up: The Green Piano"], "62.8"),
  )
  for step in steps { tab.click(step) }
  expect clock(come_back()) == time
}

test "a tab that was left paused doesn't take the seat back" {
  idle = take_seat()
  wait(20s)
  idle.press("p")
  tab = take_seat()
  wait(4200ms)
  tab.press("p")
  idle.hide()
  wait(5s)
  idle.close()
  expect clock(come_back()) == "4.2"
}
