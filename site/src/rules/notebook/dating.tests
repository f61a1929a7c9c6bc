import ../journey { replay }
import ../nights { best_night, end_of_night }

test "a night from before you forgot everything adds nothing, whichever is added to which" {
  forgotten = notes_of(replay(best_night, end_of_night), date: 10)
  var fresh = copy forgotten
  fresh.forget_everything(each(20, 5))
  fresh.add(notes_of(replay([], 6000), date: fresh.date_of_a_new_night(each(30, 6))))
  var notebook = Notebook()
  for notes in each([forgotten, fresh], [fresh, forgotten]) { notebook.add(notes) }
  expect places(notebook) == [1, 0, 0, 0, 0] and notebook.connections.is_empty()
}

test "forgetting up to a date takes a notebook of that date, and leaves a later one whole" {
  (date, heard) = each((9, 1), (10, 0))
  var notebook = notes_of(replay([], 6000), date: 10)
  notebook.forget_up_to(date)
  expect places(notebook) == [heard, 0, 0, 0, 0]
  expect notebook.has_forgotten(date) and not notebook.has_forgotten(date + 1)
}
