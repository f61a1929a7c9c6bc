import test_tabs { BrowserTab, css, open_tab, wait }
import ../driver { Silent, ride, take_seat, verdict }
import ../sound/loudspeaker { Loudspeaker }

with test_tabs, Loudspeaker = Silent {}

// A screen reader speaks whenever the log gets a new text.
data Reader { showing: Text = "", given: List<Text> = [] }

fn Reader.look(edit self, tab: BrowserTab) {
  text = tab.texts(css("[role=log]")).join("")
  if text != @showing and not text.is_empty() { @given.push(text) }
  @showing = text
}

// All that it's given, in order. The presses have to fall on a look, which is every half second.
fn given_until(end: Int, presses: [Int]) -> List<Text> {
  tab = take_seat(frame_rate: 4)
  var reader = Reader {}
  for now in 0..end by 500 {
    reader.look(tab)
    if presses.has(now) {
      tab.press("space")
      reader.look(tab)
    }

    wait(500ms)
  }

  reader.given
}

test "a screen reader is told who was cut off and at which words, and then gets your remark" {
  given = given_until(9000, [7000])
  expect given[given.size - 2..] == [
    "Mr. Pomfret: and I only ever lost sleep over one sale,",
    "Mr. Pomfret was cut off at “and I only eve—” You: Everyone gets it wrong the first time.",
  ]
}

test "a screen reader is given the first stop once" {
  set_time_limit(120s)
  given = given_until(70_000, [7000])
  expect given.filter(it => it.contains("Brack")) == ["Brack, 00:15. Captain Ruane gets on."]
}

test "the log is there and empty before you board, and has the last station before the ending" {
  tab = open_tab("/")
  expect tab.texts(css("[role=log]")) == [""]
  tab.set_frame_rate(4)
  tab.click("Take your seat")
  expect tab.texts(css("[role=log]")) == ["Marlow Cross, 22:40."]
  wait(330s)
  expect tab.texts(css("[role=log]")) == ["Skerry. All change."]
  wait(5s)
  expect tab.texts(css("[role=log]")) == [""] and tab.count(css(".ending")) == 1
}

// All that could be announced now, in the page's order.
fn live_texts(tab: BrowserTab) -> List<Text> {
  tab.texts(css("[role=log], [role=status], [role=alert], [aria-live]"))
    .filter(it => not it.is_empty())
}

test "after a doze a screen reader is given the station, and not what became of a thought meanwhile" {
  tab = take_seat()
  wait(4s)
  if each(false, true) { tab.press("p") }
  tab.press("d")
  expect live_texts(tab) == ["Brack, 00:15. Captain Ruane gets on."]
  expect verdict(tab) == "It went stale. You never said “You get what you pay for.”"
  wait(7400ms)
  expect live_texts(tab) == []

  // What happens once you're awake is given as usual.
  wait(10s)
  expect tab.count(css("[role=status] .thought")) == 1
  tab.press("space")
  wait(1s)
  expect tab.has_text(css("[role=status]"), "It followed “")
}

test "a screen reader isn't given a dozed verdict when you come back to your seat or into the doze" {
  tab = take_seat()
  wait(4s)
  tab.press("d")
  tab.press("p")
  if each(false, true) {
    tab.reload()
    tab.click("Back to your seat")
  } else {
    tab.click("Your timing")
    tab.click("Try again: You get what you pay for.")
  }

  expect verdict(tab).starts_with("It went stale.") and tab.texts(css("[role=status]")) == [""]
}

test "a screen reader gets the thought that you wake with, but no dozed phrase that a remark follows" {
  tab = take_seat()
  wait(1s)
  tab.press("d")
  tab.press("d")
  expect live_texts(tab)[0] == "Tarn Junction, 02:05. Mrs. Adair gets on."
  expect tab.texts(css("[role=status] q")) == ["There's a song in that somewhere."]
  dozed_through = tab.texts(css(".before .words"))[0]
  ride(tab, [137_100], from: 130_000, until: 137_500)
  expect tab.has_text(css("[role=status]"), "It followed something that you dozed through.")
  expect not live_texts(tab).any(it => it.contains(dozed_through))
  tab.press("p")
  tab.click("Your timing")
  expect tab.texts(css(".moments .verdict span")).last() == "It followed “{dozed_through}”"
}
