import ./journey { replay }
import ./nights { drawn_night }

test "words appear as they're spoken, and only the last ones fall" {
  said = replay([], 12_000).record.said[2]
  shown = words_spoken(said, Melody(said), 10_000)
  expect shown.map(word => word.text) == ["which", "was", "a", "green"]
  expect shown.all(word => not word.is_falling)
  falling = words_spoken(said, Melody(said), 12_000).filter(word => word.is_falling)
  expect falling.map(word => word.text) == ["for", "a", "lighthouse."]
}

test "a phrase that's cut off stops in the middle of a word, or before its first" {
  expect as_heard(replay([10_400], 12_000).record.said[2]) == "which was a green upr—"
  expect as_heard(replay([9_100], 12_000).record.said[2]) == "—"
}

test "however long you wait, no more appears of a phrase that was cut off" (seed: u32) {
  for said in drawn_night(seed).record.said {
    shown = words_spoken(said, Melody(said), said.end + 10_000).map(word => word.text).join(" ")
    expect shown == as_heard(said)
    expect shown.ends_with("—") == said.is_cut
    expect said.text().starts_with(shown.replace("—", ""))
  }
}
