// What outlasts a night, kept in this browser.
import json { Json }
import storage
import ./rules/night { Night }
import ./rules/notebook { Notebook, notes_on }
import ./rules/seat { Seat }
import ./unreadable { set_aside, was_set_aside }

const notebook_key = "edgewise.notebook"
const night_key = "edgewise.night"

// A `Night`, made small enough to save.
pub data LastNight { notebook_date: Int, seat: Seat }

// "edition" is the name in people's browsers, from when notebooks were told apart by a count of
// forgettings, and a night kept its notebook's. Such a count reads as a date long ago.
pub LastNight is Json { notebook_date as "edition" }

live saved_notebook = storage.slot(
  notebook_key,
  Notebook(),
  shows_notice: false,
  on.outside_change: hear_from_another_tab(),
)

live saved_night = storage.slot<LastNight?>(night_key, none, shows_notice: false)

pub live has_failed = @saved_notebook.has_failed or @saved_night.has_failed
pub live is_unreadable = @saved_notebook.is_unreadable or @saved_night.is_unreadable

// The tab has its own copy, so that nothing is lost if what's saved is overwritten or spoiled.
pub var notebook = @saved_notebook.value

// The date of the notebook that this tab last saw in storage, by which it notices a clearing.
var date_seen_in_storage = @saved_notebook.value.date_if_begun()

// The night last ridden, in any tab, unless you've forgotten everything since.
pub live last_night: LastNight? = if @saved_night.value is some(night)
    and not @notebook.has_forgotten(night.notebook_date) {
  night
} else {
  none
}

// A tab that was asleep may not have heard that another forgot everything, so this looks again.
pub fn date_of_a_new_night() -> Int {
  sync_notebook()
  @notebook.date_of_a_new_night(Clock.now().ms())
}

pub fn keep(night: Night) {
  @notebook.add(notes_on(night))
  sync_notebook()
  if @notebook.has_forgotten(night.notebook_date) { return }
  @saved_night.set(LastNight { notebook_date: night.notebook_date, seat: night.seat() })
}

pub fn forget_everything() {
  @saved_notebook.read_again()
  @notebook.add(@saved_notebook.value)
  @notebook.forget_everything(Clock.now().ms())

  // Removing works even when storage is full, and takes the copies that a slot keeps of spoiled
  // text.
  for key in Storage.keys(:local) {
    if key.starts_with(notebook_key) or key.starts_with(night_key) {
      _ = Storage.set(:local, key, none)
    }
  }

  sync_notebook()
}

// Storage has no lock, so the other tab may have written over what this one had just added.
fn hear_from_another_tab() {
  if @saved_notebook.found is none or @saved_notebook.is_unreadable {
    forget_what_was_cleared()
  } else {
    sync_notebook()
  }
}

// Brings this tab's notebook and the saved one into agreement.
fn sync_notebook() {
  @saved_notebook.read_again()
  forget_what_was_cleared()
  set_damage_aside()
  merge_with_saved()
}

// If the saved notebook has gone, or a later one has its place, this tab may have slept through a
// forgetting of which no trace is left. So it forgets that notebook, and nothing that's later.
fn forget_what_was_cleared() {
  // One that went because it was damaged wasn't cleared, and this tab can put it back.
  if @saved_notebook.is_unreadable or was_set_aside(notebook_key) { @date_seen_in_storage = none }
  seen = @date_seen_in_storage else return

  // A slot whose save has failed doesn't see that its key has gone.
  has_gone = Storage.get(:local, notebook_key) is none
  if has_gone or @saved_notebook.value.date() > seen { @notebook.forget_up_to(seen) }
}

fn set_damage_aside() {
  if not @saved_notebook.is_unreadable { return }
  set_aside(notebook_key)
  @saved_notebook.read_again()
}

// Afterward, this tab and what's saved both have all that either had and neither has forgotten.
fn merge_with_saved() {
  var both = copy @saved_notebook.value
  both.add(@notebook)
  if both != @saved_notebook.found or @saved_notebook.has_failed {
    @saved_notebook.change(saved => saved.add(both))
  }

  @notebook = @saved_notebook.value
  if not @saved_notebook.has_failed { @date_seen_in_storage = @notebook.date_if_begun() }
}
