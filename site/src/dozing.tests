// Dozing until the next station.
import test_tabs { css, open_tab, role, wait }
import ./driver {
  Silent, clock, night_time, ride, ride_to_the_end, take_seat, take_seat_on_a_phone, verdict,
  wait_with_no_last_frame, whole_ending,
}
import ./sound/loudspeaker { Loudspeaker }

with test_tabs, Loudspeaker = Silent {}

test "a doze stops the voice, and the next is the captain's, after the station" {
  tab = take_seat()
  wait(4s)
  (hushes, voices) = (Loudspeaker.hush.calls.size, Loudspeaker.say.calls.size)
  tab.press("d")
  expect clock(tab) == "54.7" and Loudspeaker.hush.calls.size == hushes + 1
  expect tab.texts(css("[role=log]")) == ["Brack, 00:15. Captain Ruane gets on."]
  wait(7600ms)
  expect Loudspeaker.say.calls.size == voices
  expect Loudspeaker.play.calls.map(call => call.args.tune) == [:chime]
  wait(200ms)
  expect Loudspeaker.say.calls[voices..].map(
    call => (call.args.said.speaker().title, (call.args.said.start + 50) / 100)
  ) == [("Captain Ruane", 624)]
}

test "with slower talk, you wake from a doze at the same moment and ride on at the slower pace" {
  tab = take_seat(switches: ["Slower talk"])
  wait(4s)
  tab.press("d")
  expect clock(tab) == "54.7"
  wait(10s)
  expect clock(tab) == "61.7"
}

test "thoughts go stale while you doze, and Try again goes back to one" {
  tab = take_seat()
  wait(4s)
  tab.press("d")
  tab.press("p")
  tab.click("Your timing")
  expect tab.texts(css(".moments strong")) == ["It went stale.", "It went stale."]
  tab.click("Try again: You get what you pay for.")
  expect clock(tab) == "28.4"
}

test "you wake with the thought that you'd be holding, no fresher, and the night goes on as it would" {
  set_time_limit(120s)
  tab = take_seat()
  wait(70s)
  tab.press("d")
  expect clock(tab) == "130.0"
  expect tab.texts(css(".announcement")) == ["Tarn Junction, 02:05. Mrs. Adair gets on."]
  wait(12_400ms)
  expect tab.texts(css(".thought q")) == ["There's a song in that somewhere."]
  wait(200ms)
  expect verdict(tab) == "It went stale. You never said “There's a song in that somewhere.”"
  ride(tab, [208_800], from: 142_600, until: 211_000)
  expect verdict(tab).starts_with("An answer to Mrs. Adair.")
  expect Loudspeaker.say.calls.last()?.args.said.text() == "Never trust a salesman."
  wait(5600ms)
  expect tab.count(css(".announcement")) == 0
  wait(200ms)
  expect tab.texts(css(".announcement")) == ["Coldharbor, 04:10. Teo gets off."]
}

test "a press that's waiting for a last word still stands if you doze" {
  tab = take_seat()
  ride(tab, [11_200], until: 11_400)
  tab.press("d")
  expect clock(tab) == "57.3"
  expect tab.texts(css(".thought q")) == ["It runs in families, that sort of thing."]
  tab.press("p")
  tab.click("Your timing")
  expect tab.texts(css(".moments strong"))[0] == "A change of subject, toward Teo."
}

test "four dozes reach Skerry, a fifth does nothing, and the ending is that of sitting through" {
  set_time_limit(120s)
  tab = ride_to_the_end([])
  sat_through = whole_ending(tab)
  tab.click("Ride again")
  ride(tab, [11_200])
  tab.click("Ride again")
  wait(1s)
  for time in ["54.7", "130.0", "212.9", "329.5", "329.5"] {
    tab.press("d")
    expect clock(tab) == time
  }

  tab.press("p")
  tab.press("d")
  expect tab.is_disabled("Doze")
  tab.click("Ride on")
  wait(4s)
  tab.press("d")
  expect whole_ending(tab) == sat_through
}

// The brakes go on for Brack at 54.743.
test "a doze between two frames takes you no further if the brakes have gone on since the first" {
  (press, wakes_at) = each((54_720, 54_743.0), (54_800, 54_800.0))
  tab = take_seat()
  wait(54_700ms)
  tab.set_frame_rate(1)
  wait_with_no_last_frame(press - 54_700)
  tab.press("d")
  expect night_time(tab) == wakes_at
}

test "the pause lists D, which dozes from there too, and the ride has no button for it" {
  tab = take_seat()
  wait(20s)
  expect not tab.is_visible("Doze")
  tab.press("p")
  expect tab.has_text(css("dialog dl:not(.readings)"), "Doze until the next station")
  wait(1m)
  tab.press("d")
  wait(1s)
  expect tab.count(css("dialog")) == 0 and clock(tab) == "55.7"
}

test "on a phone, Doze closes the pause and rides on, and your seat is kept" {
  set_time_limit(480s)
  (width, height) = each((390, 800), (568, 320))
  tab = take_seat_on_a_phone(width, height, 10)
  wait(20s)
  tab.tap("Pause")
  button = tab.bounding_box("Doze")
  expect button.y >= 0.0 and button.y + button.height <= F64(height)
  expect not tab.overflows_horizontally(css("html, dialog"))
  tab.tap("Doze")
  expect not tab.is_visible(role(:dialog, "Paused")) and clock(tab) == "54.7"
  wait(1300ms)
  tab.tap("Pause")
  tab.reload()
  tab.tap("Back to your seat")
  expect clock(tab) == "56.0"
}

test "holding D down dozes once" {
  tab = take_seat()
  wait(4s)
  tab.key_down("d")
  for _ in 0..30 {
    wait(100ms)
    tab.key_repeat("d")
  }

  tab.key_up("d")
  expect clock(tab) == "57.7"
}

test "D does nothing while something is open over the pause" {
  tab = take_seat()
  wait(4s)
  tab.press("p")
  steps = each<List<Text>>(["Your timing"], ["Notebook"], ["Notebook", "Forget everything"])
  for step in steps { tab.click(step) }
  tab.press("d")
  wait(1s)
  expect clock(tab) == "4.0" and tab.count(css("dialog[open]")) == steps.size + 1
}

test "D does nothing on the welcome" {
  tab = open_tab("/")
  tab.press("d")
  expect tab.is_visible("Take your seat") and tab.stored_keys(:local).is_empty()
}
