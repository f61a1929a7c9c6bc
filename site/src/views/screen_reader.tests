import test_tabs { BrowserTab, css, open_tab, wait }
import ../driver { Silent }
import ../sound/loudspeaker { Loudspeaker }

with test_tabs, Loudspeaker = Silent {}

// A screen reader speaks whenever the log gets a new text.
data Reader { showing: Text = "", given: List<Text> = [] }

fn Reader.look(edit self, tab: BrowserTab) {
  text = tab.texts(css("[role=log]")).join("")
  if text != @showing and not text.is_empty() { @given.push(text) }
  @showing = text
}

// All that it's given, in order. The presses have to fall on a look, which is every half second.
fn given_until(end: Int, presses: [Int]) -> List<Text> {
  tab = open_tab("/")
  tab.set_frame_rate(4)
  tab.click("Take your seat")
  var reader = Reader {}
  for now in 0..end by 500 {
    reader.look(tab)
    if presses.has(now) {
      tab.press("space")
      reader.look(tab)
    }

    wait(500ms)
  }

  reader.given
}

test "a screen reader is told who was cut off and at which words, and then gets your remark" {
  given = given_until(9000, [7000])
  expect given[given.size - 2..] == [
    "Mr. Pomfret: and I only ever lost sleep over one sale,",
    "Mr. Pomfret was cut off at “and I only eve—” You: Everyone gets it wrong the first time.",
  ]
}

test "a screen reader is given the first stop once" {
  set_time_limit(120s)
  given = given_until(70_000, [7000])
  expect given.filter(it => it.contains("Brack")) == ["Brack, 00:15. Captain Ruane gets on."]
}

test "the log is there and empty before you board, and has the last station before the ending" {
  tab = open_tab("/")
  expect tab.texts(css("[role=log]")) == [""]
  tab.set_frame_rate(4)
  tab.click("Take your seat")
  expect tab.texts(css("[role=log]")) == ["Marlow Cross, 22:40."]
  wait(330s)
  expect tab.texts(css("[role=log]")) == ["Skerry. All change."]
  wait(5s)
  expect tab.texts(css("[role=log]")) == [""] and tab.count(css(".ending")) == 1
}
