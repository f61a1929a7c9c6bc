// What outlasts a night, kept in this browser.
import storage
import ./rules/journey { Journey }
import ./rules/notebook { Notebook, notes_on }
import ./rules/seat { Seat }

live saved_notebook =
  storage.slot("edgewise.notebook", Notebook(), on.outside_change: hear_from_another_tab())

live saved_seat = storage.slot("edgewise.seat", Seat { presses: [], at: 0 })

// Where you were in the night last ridden, in any tab.
pub live seat: Seat? = @saved_seat.found

// The tab has its own copy, so that nothing is lost if what's saved is overwritten or spoiled.
pub var notebook = @saved_notebook.value

pub fn keep(journey: Journey) {
  @notebook.add(notes_on(journey))
  save_notebook()
  @saved_seat.set(Seat { presses: journey.presses, at: journey.now })
}

// Afterward, this tab and what's saved both have all that either had.
fn save_notebook() {
  @saved_notebook.read_again()
  var both = copy @saved_notebook.value
  both.add(@notebook)
  if both != @saved_notebook.found { @saved_notebook.change(saved => saved.add(both)) }
  @notebook = @saved_notebook.value
}

// Storage has no lock, so the other tab may have written over what this one had just added.
fn hear_from_another_tab() {
  if @saved_notebook.found is not none { save_notebook() }
}
