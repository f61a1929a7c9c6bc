import test_tabs { BrowserTab, becomes_true, css, open_blank_tab, wait }
import ../driver { Silent, caption, ride, take_seat, verdict }
import ../rules/journey { replay }
import ../rules/utterance { Part, Utterance }
import ../sound/loudspeaker { Loudspeaker }

with test_tabs, Loudspeaker = Silent {}

test "a thought stays as fresh as it was while the train is in a station" {
  tab = take_seat(frame_rate: 4)
  expect becomes_true(3m, () => tab.has_text(css(".captions"), "Mrs. Adair gets on"))
  before = tab.attribute(css(".freshness"), "style")
  wait(5s)
  expect tab.attribute(css(".freshness"), "style") == before
  expect tab.attribute("Speak", "aria-disabled") == "true"
  wait(5s)
  expect tab.attribute(css(".freshness"), "style") != before
}

test "a thought says whom it might set off" {
  tab = take_seat(frame_rate: 4)
  wait(7s)
  expect tab.texts(css(".thought small"))
    == ["It might set off Teo · Speak when you hear a voice fall."]
}

test "a thought says when the story of whoever it might set off has been told" {
  tab = take_seat(frame_rate: 5)
  ride(tab, [187_700], until: 198_000)
  expect tab.texts(css(".thought q")) == ["Never trust a salesman."]
  expect tab.texts(css(".thought small")) == ["It might set off Mr. Pomfret"]
  wait(3s)
  expect tab.texts(css(".thought small")) == ["It might set off Mr. Pomfret, whose story is told"]
}

test "once all fifteen thoughts are said, a press does nothing and the last verdict stays" {
  set_time_limit(120s)
  tab = take_seat(frame_rate: 5)
  prompt_presses: List<Int> = [
    10_900, 25_400, 38_600, 51_500, 74_700, 89_700, 102_800, 116_500, 129_200, 152_100, 165_700,
    182_600, 193_100, 225_400, 237_800,
  ]
  ride(tab, prompt_presses + [300_000], until: 301_000)
  expect verdict(tab)
    == "A change of subject, toward the quiet one. It followed “and I landed forty-two.”"
  ride(tab, [], from: 301_000)
  tab.click("Your timing")
  expect tab.count(css(".moments li")) == 15 and tab.count(css(".moments .unsaid")) == 0
}

test "letting go of the Speak button doesn't blurt out a thought that came while it was down" {
  tab = take_seat()
  wait(5s)
  tab.hover("Speak")
  tab.pointer_down()
  wait(1s)
  tab.pointer_up()
  expect verdict(tab) == ""
  expect tab.texts(css(".thought q")) == ["Everyone gets it wrong the first time."]
}

type Control = mouse | finger | space | enter

fn push(tab: BrowserTab, control: Control) {
  match control {
    :mouse => {
      tab.hover("Speak")
      tab.pointer_down()
    }
    :finger => tab.finger_down("Speak", 20.0, 20.0)
    :space | :enter => tab.key_down(control.name)
  }
}

fn let_go(tab: BrowserTab, control: Control) {
  match control {
    :mouse => tab.pointer_up()
    :finger => tab.finger_up()
    :space | :enter => {
      tab.key_repeat(control.name)
      tab.key_up(control.name)
    }
  }
}

// Which thoughts you said, and how each was taken.
fn remarks(said: [Utterance]) -> List<Part> {
  said.filter(it => it.speaker() == :you).map(it => it.line.part)
}

test "however you press and however long you hold it, that's one press, made as it goes down" {
  set_time_limit(120s)
  control = each(Control.mouse, :finger, :space, :enter)

  // Held until the first thought comes, until the pitch falls, and until the next thought comes.
  (down, up) = each((5250, 6250), (10_250, 11_250), (7250, 17_250))
  tab = open_blank_tab()
  if control == :finger { tab.add_touch_screen() }
  tab.visit("/")
  tab.set_frame_rate(4)
  tab.click("Take your seat")
  wait(Duration.from_ms(down))
  push(tab, control)
  wait(Duration.from_ms(up - down))
  let_go(tab, control)
  wait(2s)
  expect remarks(Loudspeaker.say.calls.map(call => call.args.said))
    == remarks(replay([down], up + 10_000).record.said)
}

test "a click with no press before it speaks too, as a screen reader's may be" {
  tab = take_seat()
  wait(7s)
  tab.fire_event("Speak", "click")
  expect verdict(tab).starts_with("An interruption")
}

const advice =
  "She drew breath, but Mr. Pomfret got in first. Try when he's cut off, or has finished his story."

test "you're told that Mr. Pomfret got in first, from his first word and in the review" {
  tab = take_seat(frame_rate: 5)
  wait(7s)
  tab.press("space")
  wait(238_700ms)
  tab.press("space")
  wait(2300ms)
  taken = "A change of subject, toward the quiet one. It followed “a man should know where his blanket ends.”"
  expect verdict(tab) == taken
  wait(600ms)
  expect caption(tab).starts_with("My") and verdict(tab) == "{taken} {advice}"
  expect tab.has_text(css("[role=status]"), advice)
  expect tab.texts(css(".tag.voice-quiet")) == ["The quiet one"]

  // The next thought comes as he finishes a phrase, at 252.7.
  wait(4s)
  expect verdict(tab) == "{taken} {advice}"
  wait(400ms)
  expect not tab.screen().contains("drew breath")

  wait(100s)
  tab.click("Your timing")
  expect tab.texts(css(".moments li:has(.advice) q")) == ["It's the quiet ones who know."]
  expect tab.texts(css(".moments .advice")) == [advice]
}

test "you aren't told that Mr. Pomfret got in first if he holds back" {
  tab = take_seat(frame_rate: 5)
  wait(261_600ms)
  tab.press("space")
  wait(5400ms)
  expect verdict(tab).starts_with("A change of subject, toward the quiet one.")
  expect tab.texts(css(".current .who")) == ["The quiet one"] and not verdict(tab).contains(advice)
  wait(100s)
  tab.click("Your timing")
  expect tab.count(css(".moments li")) > 0 and not tab.screen().contains("drew breath")
}
