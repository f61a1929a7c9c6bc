// What you've heard, over all your nights. A journey knows nothing of it.
import json { Json }
import ../script/asides { asides }
import ../script/connections { Connection }
import ../script/stories { story }
import ./cast { Person, passengers }
import ./doze { Doze, was_awake }
import ./night { Night }
import ./outcome
import ./seat { Seat, is_last_thought, seat_at, seat_before_last_thought }
import ./transcript { may_follow }
import ./utterance { Utterance }

part notebook/dating, notebook/merging, notebook/notes, notebook/pick_it_up

// The furthest that a story has got, and the night on which it got there.
pub data Bookmark {
  phrases: Int,
  reached_at: Int,
  // Where to go to take the story further.
  before_last_thought: Seat,
  // That night as far as `reached_at`, in which to find a gap. Older notebooks don't have it.
  after_last_phrase: Seat? = none,
}

// These are the names in people's browsers.
pub Bookmark is Json {
  before_last_thought as "seat"
  after_last_phrase as "night"
}

// A phrase that you've only ever dozed through, though you've heard a later one.
pub data Gap { teller: Person, place: Int }
pub Gap is Json

// A story is told in order, so you've heard every phrase up to its bookmark, apart from the gaps.
pub type Notebook {
  // When you last forgot everything, as far as this copy knows.
  forgotten_at: Int,
  // When you first rode after that, if you have.
  begun_at: Int? = 0,
  pub readonly bookmarks: Map<Person, Bookmark>,
  pub readonly gaps: List<Gap> = [],
  pub readonly connections: List<Connection>,
}
  claim every person, mark in @bookmarks { 1 <= mark.phrases <= story(person).size }

// "edition" is the name in people's browsers, from when that field was a count of forgettings. Such
// a count reads as a time long ago, and so does a `begun_at` that's missing.
pub Notebook is Json { forgotten_at as "edition" }

pub fn Notebook.new() -> Notebook {
  claim result.forgotten_at == 0 and result.begun_at is none
  claim result.bookmarks.is_empty() and result.connections.is_empty()

  Notebook { forgotten_at: 0, begun_at: none, bookmarks: Map(), connections: [] }
}

pub fn Notebook.place(self, person: Person) -> Int { @bookmarks.get(person)?.phrases else 0 }

pub fn Notebook.has_phrase(self, person: Person, place: Int) -> Bool {
  place < @place(person) and not @gaps.has(Gap { teller: person, place })
}

pub fn Notebook.is_finished(self, person: Person) -> Bool {
  claim result == every place in 0..story(person).size { @has_phrase(person, place) }

  @first_lacking(person) is none
}

fn Notebook.first_lacking(self, person: Person) -> Int? {
  claim every place in 0..(result else story(person).size) { @has_phrase(person, place) }
  claim if result is some(place) {
    0 <= place < story(person).size and not @has_phrase(person, place)
  }

  for place in 0..story(person).size {
    if not @has_phrase(person, place) { return place }
  }

  none
}
