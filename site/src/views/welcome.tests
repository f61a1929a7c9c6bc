import test_tabs { css, open_tab, role, wait }
import ../driver { Silent, caption, take_seat, verdict }
import ../sound/loudspeaker { Loudspeaker }

with test_tabs, Loudspeaker = Silent {}

test "Space takes your seat, and doesn't also spend a thought" {
  tab = open_tab("/")
  tab.set_frame_rate(10)
  tab.press("space")
  wait(7s)
  expect tab.is_focused("Speak") and tab.count(css(".thought")) == 1
}

test "a pause holds the words and the thought, and the voice goes on from where it was" {
  tab = take_seat()
  wait(10_100ms)
  hushes = Loudspeaker.hush.calls.size
  tab.press("p")
  wait(1m)
  expect tab.is_visible(role(:dialog, "Paused")) and Loudspeaker.hush.calls.size == hushes + 1
  expect Loudspeaker.roll.calls.last()?.args.speed == 0.0

  tab.press(each("p", "escape", "space"))
  expect not tab.is_visible(role(:dialog, "Paused"))
  expect caption(tab) == "which was a green" and tab.count(css(".thought")) == 1
  expect 900 < (Loudspeaker.say.calls.last()?.args.elapsed else 0) < 1200
}

test "Space still speaks after the pause button has had the focus" {
  tab = take_seat()
  wait(7s)
  tab.click("Pause")
  tab.click("Ride on")
  tab.press("space")
  expect verdict(tab).starts_with("An interruption") and not tab.is_visible("Ride on")
}

test "hiding the tab pauses the night" {
  tab = take_seat()
  wait(7s)
  tab.hide()
  wait(1m)
  tab.show()
  expect tab.is_visible("Ride on")
}

test "starting over forgets the night so far" {
  tab = take_seat()
  wait(20s)
  tab.press("p")
  tab.click("Start over")
  wait(5500ms)
  expect caption(tab) == "All my life I have travelled in pianos,"
  expect verdict(tab) == "" and tab.is_visible("Nothing comes to mind yet. Listen.")
}

test "the sound goes off and on, by the key or the button" {
  tab = open_tab("/")
  tab.press("m")
  tab.click("Take your seat")
  expect Loudspeaker.set_muted.calls.last()?.args.is_muted == true
  tab.click("Turn the sound on")
  expect Loudspeaker.set_muted.calls.last()?.args.is_muted == false
  tab.press("p")
  tab.press("m")
  expect Loudspeaker.set_muted.calls.last()?.args.is_muted == true
}

test "slower talk slows the captions and the voices alike, and playing by ear hides the pitch" {
  tab = take_seat(switches: ["Slower talk", "By ear: hide the pitch"])
  wait(14_400ms)
  expect caption(tab) == "which was a green"
  expect Loudspeaker.say.calls.last()?.args.pace == 0.7
  expect tab.count(css(".pitch-line")) == 0
}
