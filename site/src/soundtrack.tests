import test_tabs { open_tab, wait }
import ./driver { Silent, night_time, speak_after, take_seat, verdict, wait_with_no_last_frame }
import ./rules/journey { replay }

with test_tabs, Loudspeaker = Silent {}

fn voiced() -> List<Text> { Loudspeaker.say.calls.map(call => call.args.said.text()) }

test "there's no sound until you take your seat" {
  tab = open_tab("/")
  wait(5s)
  expect Loudspeaker.switch_on.calls.is_empty() and voiced().is_empty()
  tab.click("Take your seat")
  expect Loudspeaker.switch_on.calls.size == 1
}

test "each phrase is voiced once, and your interruption comes in at once" {
  _ = speak_after(7s)
  expect voiced() == [
    "All my life I have travelled in pianos,",
    "and I only ever lost sleep over one sale,",
    "Everyone gets it wrong the first time.",
  ]
}

test "the rails fall silent at a station, which chimes once" {
  _ = take_seat()
  wait(10s)
  expect Loudspeaker.roll.calls.last()?.args.speed == 1.0
  expect Loudspeaker.play.calls.is_empty()
  wait(55s)
  expect Loudspeaker.roll.calls[20..].any(call => call.args.speed == 0.0)
  expect Loudspeaker.play.calls.map(call => call.args.tune) == [:chime]
}

test "if the page stalls while a voice plays on, a press as it falls is still no interruption" {
  tab = take_seat()
  wait(9100ms)

  // His voice has been playing since 9.0 seconds, and falls from 10.8 to 11.7.
  tab.set_frame_rate(1)
  wait(2200ms)
  tab.press("space")
  tab.set_frame_rate(10)
  wait(2s)
  expect verdict(tab).starts_with("A change of subject")
}

table FrameRate | per_second: Int {
  frozen        | 1
  stalling      | 2
  slow          | 4
}

test "however frames are dropped, the night keeps time with the voice, and skips no phrase" (
  seconds: [FrameRate; 12],
  is_unhurried: Bool,
) {
  set_time_limit(120s)
  tab = take_seat(frame_rate: 4, switches: if is_unhurried { ["Slower talk"] } else { [] })
  wait(3s)
  var begun = 0, played = 0
  for rate in seconds {
    tab.set_frame_rate(rate.per_second)
    for _ in 0..rate.per_second {
      wait(1s / rate.per_second)
      played += 1000 / rate.per_second
      if voiced().size > begun { played = 0 }
      begun = voiced().size
      voice = Loudspeaker.say.calls.last()?.args else continue
      reached = F64(voice.said.start + voice.elapsed) + F64(played) * voice.pace
      if reached < F64(voice.said.end) { expect (night_time(tab) - reached).abs() <= 1.0 }
    }
  }

  expect begun > 0 and Loudspeaker.say.calls.all(call => call.args.elapsed <= 250)
  expect voiced() == replay([], 60_000).record.said[..begun].map(it => it.text())
}

test "a press on or between late frames is taken by what the voice was doing just then" {
  set_time_limit(120s)
  press = 9200 + 200 * each(0..13)
  tab = take_seat()
  wait(9100ms)
  tab.set_frame_rate(1)
  if each(true, false) {
    wait(Duration.from_ms(press - 9100))
  } else {
    wait_with_no_last_frame(press - 9100)

    // The night is still at the last frame, and those now come on each whole second.
    expect night_time(tab) == F64(max(9100, press - press % 1000))
  }

  tab.press("space")
  tab.set_frame_rate(10)
  wait(2s)
  mine = Loudspeaker.say.calls.first_where(call => call.args.said.speaker() == :you)?.args.said
  expect mine == replay([press], 20_000).record.said[3]
}
