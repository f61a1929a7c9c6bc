import ../journey { replay }

test "a phrase goes in the notebook as its last word ends, and one that's cut off doesn't" {
  expect places(notes_of(replay([], 5586))) == [0, 0, 0, 0, 0]
  expect places(notes_of(replay([], 5587))) == [1, 0, 0, 0, 0]
  expect phrases(notes_of(replay([7000], 12_000)), :pomfret).map(it => it.text)
    == ["All my life I have travelled in pianos,"]
}

test "the phrase that you doze off in stays out of the notebook, unless it had just ended" {
  (from, heard) = each((5586, 0), (5587, 1))
  notes = notes_of(replay([], 50_000), dozes: [Doze { from, until: 50_000 }])
  expect places(notes) == [heard, 0, 0, 0, 0] and notes.gaps.is_empty()
}
