import ../journey { replay }
import ../nights { best_night, end_of_night }

test "a worse night takes nothing out of the notebook" {
  notebook = notebook_of([replay(best_night, end_of_night), replay([], end_of_night)])
  expect places(notebook) == [15, 15, 15, 15, 8] and notebook.connections.size == 7
}

test "a story is picked up on the night that got furthest, or else got there earliest" {
  nights = [replay([], end_of_night), replay([7000], end_of_night)]
  notebook = notebook_of(if each(true, false) { nights.reversed() } else { nights })
  expect places(notebook) == [15, 3, 9, 6, 0]
  letter = seat_of(notebook, :adair)
  expect letter.presses == [7000] and (letter.at + 50) / 100 == 1794
  fog = seat_of(notebook, :captain)
  expect fog.presses == [] and (fog.at + 50) / 100 == 3030
}

test "when two nights tie exactly, the bookmark that's already kept stays" {
  // Both presses wait for the same last word, so the nights differ in nothing else.
  (first, second) = each((11_000, 11_500), (11_500, 11_000))
  notebook = notebook_of([replay([first], end_of_night), replay([second], end_of_night)])
  expect seat_of(notebook, :captain).presses == [first]
}

test "a story whose end you heard isn't finished until another night fills its gap" {
  dozed = notes_of(replay([], end_of_night), dozes: [Doze { from: 6000, until: 20_000 }])
  expect phrases(dozed, :pomfret) == story(:pomfret)[..1] + story(:pomfret)[3..]
  expect not dozed.is_finished(:pomfret)

  opening = notes_of(replay([], 12_000))
  var notebook = Notebook()
  for notes in each([dozed, opening], [opening, dozed]) { notebook.add(notes) }
  expect notebook.is_finished(:pomfret) and notebook.gaps.is_empty()
}
