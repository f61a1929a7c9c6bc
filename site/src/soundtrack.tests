import test_tabs { open_tab, wait }
import ./driver { Silent, speak_after, take_seat, verdict }

with test_tabs, Loudspeaker = Silent {}

fn voiced() -> List<Text> { Loudspeaker.say.calls.map(call => call.args.said.text()) }

test "there's no sound until you take your seat" {
  tab = open_tab("/")
  wait(5s)
  expect Loudspeaker.switch_on.calls.is_empty() and voiced().is_empty()
  tab.click("Take your seat")
  expect Loudspeaker.switch_on.calls.size == 1
}

test "each phrase is voiced once, and your interruption comes in at once" {
  _ = speak_after(7s)
  expect voiced() == [
    "All my life I have travelled in pianos,",
    "and I only ever lost sleep over one sale,",
    "Everyone gets it wrong the first time.",
  ]
}

test "the rails fall silent at a station, which chimes once" {
  _ = take_seat()
  wait(10s)
  expect Loudspeaker.roll.calls.last()?.args.speed == 1.0
  expect Loudspeaker.play.calls.is_empty()
  wait(55s)
  expect Loudspeaker.roll.calls[20..].any(call => call.args.speed == 0.0)
  expect Loudspeaker.play.calls.map(call => call.args.tune) == [:chime]
}

test "if the page stalls while a voice plays on, a press as it falls is still no interruption" {
  tab = take_seat()
  wait(9100ms)

  // His voice has been playing since 9.0 seconds, and falls from 10.8 to 11.7.
  tab.set_frame_rate(1)
  wait(2200ms)
  tab.press("space")
  tab.set_frame_rate(10)
  wait(2s)
  expect verdict(tab).starts_with("A change of subject")
}
