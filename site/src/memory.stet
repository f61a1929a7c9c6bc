// What outlasts a night, kept in this browser.
import json { Json }
import storage
import ./rules/doze { Doze }
import ./rules/journey { Journey }
import ./rules/notebook { Notebook, notes_on }
import ./rules/seat { Seat }
import ./unreadable { set_aside }

const notebook_key = "edgewise.notebook"
const night_key = "edgewise.night"

// `edition` is the notebook's, as it was when the night began.
data LastNight { edition: Int, seat: Seat }
LastNight is Json

live saved_notebook = storage.slot(
  notebook_key,
  Notebook(),
  shows_notice: false,
  on.outside_change: hear_from_another_tab(),
)

live saved_night = storage.slot<LastNight?>(night_key, none, shows_notice: false)

pub live has_failed = @saved_notebook.has_failed or @saved_night.has_failed
pub live is_unreadable = @saved_notebook.is_unreadable or @saved_night.is_unreadable

// The tab has its own copy, so that nothing is lost if what's saved is overwritten or spoiled.
pub var notebook = @saved_notebook.value

// Where you were in the night last ridden, in any tab, unless you've forgotten everything since.
pub live seat: Seat? = if @saved_night.value is some(night) and night.edition >= @notebook.edition {
  night.seat
} else {
  none
}

// A tab that was asleep may not have heard that another forgot everything, so this looks again.
pub fn latest_edition() -> Int {
  @saved_notebook.read_again()
  max(@saved_notebook.value.edition, @notebook.edition)
}

pub fn keep(journey: Journey, dozes: [Doze], edition: Int) {
  @notebook.add(notes_on(journey, dozes: dozes, edition: edition))
  save_notebook()
  if edition < @notebook.edition { return }
  latest = Seat { presses: journey.presses, at: journey.now, dozes }
  @saved_night.set(LastNight { edition, seat: latest })
}

pub fn forget_everything() {
  @notebook = Notebook(edition: latest_edition() + 1)

  // Removing works even when storage is full, and takes the copies that a slot keeps of spoiled
  // text.
  for key in Storage.keys(:local) {
    if key.starts_with(notebook_key) or key.starts_with(night_key) {
      _ = Storage.set(:local, key, none)
    }
  }

  save_notebook()
}

// Afterward, this tab and what's saved both have all that either had.
fn save_notebook() {
  if @saved_notebook.is_unreadable { set_aside(notebook_key) }
  @saved_notebook.read_again()
  var both = copy @saved_notebook.value
  both.add(@notebook)
  if both != @saved_notebook.found or @saved_notebook.has_failed {
    @saved_notebook.change(saved => saved.add(both))
  }

  @notebook = @saved_notebook.value
}

// Storage has no lock, so the other tab may have written over what this one had just added.
fn hear_from_another_tab() {
  if @saved_notebook.found is not none and not @saved_notebook.is_unreadable { save_notebook() }
}
