import test_tabs { open_tab, wait }
import ./driver { Silent, take_seat }
import ./sound/loudspeaker { Loudspeaker }

with test_tabs, Loudspeaker = Silent {}

test "each setting is remembered, on and then off again" {
  control = each("Turn the sound off", "Slower talk", "By ear: hide the pitch")
  tab = open_tab("/")
  tab.click(control)
  tab.reload()
  is_off = tab.is_visible("Turn the sound on")
  expect is_off == (control == "Turn the sound off")
  for switch in ["Slower talk", "By ear: hide the pitch"] {
    expect tab.is_checked(switch) == (switch == control)
  }

  tab.click(if is_off { "Turn the sound on" } else { control })
  tab.reload()
  expect tab.is_visible("Turn the sound off")
  expect not tab.is_checked("Slower talk") and not tab.is_checked("By ear: hide the pitch")
}

test "a remembered silence is silent from the start" {
  open_tab("/").press("m")
  _ = take_seat()
  expect Loudspeaker.set_muted.calls.last()?.args.is_muted == true
}

test "if another tab slows the talk, the voice slows with the captions" {
  _ = take_seat()
  wait(4s)
  open_tab("/").click("Slower talk")
  expect Loudspeaker.say.calls.map(call => call.args.pace) == [1.0, 0.7]
}
