// What you've heard, over all your nights. A journey knows nothing of it.
import json { Json }
import ../script/asides { asides }
import ../script/connections { Connection }
import ../script/stories { story }
import ./cast { Person, passengers }
import ./journey { Journey }
import ./outcome
import ./phrase { Phrase }
import ./seat { Seat, is_last_thought, seat_before_last_thought }
import ./transcript { may_follow }
import ./utterance { Utterance }

// The furthest that a story has got, when in its night it got there, and where to pick it up.
pub data Bookmark { phrases: Int, reached_at: Int, seat: Seat }
pub Bookmark is Json

// A story is heard in order, so a count of its phrases says which they were. `edition` counts the
// times that you've forgotten everything, by which a tab can tell that its own copy is out of date.
pub type Notebook {
  pub readonly edition: Int,
  pub readonly bookmarks: Map<Person, Bookmark>,
  pub readonly connections: List<Connection>,
}
  claim every person, mark in @bookmarks { 1 <= mark.phrases <= story(person).size }

pub Notebook is Json

pub fn Notebook.new(edition: Int = 0) -> Notebook {
  claim result.edition == edition and result.bookmarks.is_empty() and result.connections.is_empty()

  Notebook { edition, bookmarks: Map(), connections: [] }
}

pub fn Notebook.place(self, person: Person) -> Int { @bookmarks.get(person)?.phrases else 0 }

pub fn Notebook.heard(self, person: Person) -> [Phrase] { story(person)[..@place(person)] }

pub fn Notebook.is_finished(self, person: Person) -> Bool { @place(person) == story(person).size }

// What one night has given you so far, for the edition in which it began.
pub fn notes_on(journey: Journey, edition: Int = 0) -> Notebook {
  claim result.edition == edition
  claim every person in passengers { result.place(person) == journey.record.place(person) }

  // A phrase is in just when it was said to its end, so nothing cut off or still to come is.
  claim every person in passengers {
    every place in 0..story(person).size {
      (place < result.place(person)) == was_heard_out(journey.record.said, person, place)
    }
  }

  claim every person, mark in result.bookmarks { marks_the_last_phrase(mark, journey, person) }
  claim every connection: Connection {
    result.connections.has(connection) == any said in journey.record.said {
      not said.is_cut
        and said.line.part is :aside(number)
        and asides[number].connection == connection
    }
  }

  var bookmarks = Map<Person, Bookmark>()
  for at, person in passengers {
    invariant every teller, mark in bookmarks { marks_the_last_phrase(mark, journey, teller) }
    invariant every teller in passengers[..at] {
      bookmarks.has(teller) == (journey.record.place(teller) > 0)
    }

    if bookmark(journey, person) is some(mark) { bookmarks[person] = mark }
  }

  prove every person: Person { is_heard_in_order(journey.record.said, person) } by {
    heard_in_order(journey.record.said, person)
  }

  Notebook { edition, bookmarks, connections: outcome.connections(journey.record) }
}

fn bookmark(journey: Journey, person: Person) -> Bookmark? {
  claim (result is none) == (journey.record.place(person) == 0)
  claim if result is some(mark) { marks_the_last_phrase(mark, journey, person) }

  last = try journey.record.said.last_where(it => it.advances(person))
  Bookmark {
    phrases: journey.record.place(person),
    reached_at: last.end,
    seat: seat_before_last_thought(journey, last.end),
  }
}

// Of two bookmarks, it keeps the further, or else the earlier in its night, or else its own.
pub fn Notebook.add(edit self, other: Notebook) {
  // What was heard before you forgot everything never comes back.
  claim if other.edition < old @edition { identical(self, old self) }
  claim if other.edition > old @edition { self == other }

  claim if other.edition == old @edition {
    @edition == old @edition
      and (every person: Person {
        @place(person) == max(old @place(person), other.place(person))
          and @bookmarks.get(person)
            == better_of(old @bookmarks.get(person), other.bookmarks.get(person))
      })
      and every connection: Connection {
        @connections.has(connection)
          == (old @connections.has(connection) or other.connections.has(connection))
      }
  }

  if other.edition < @edition { return }
  if other.edition > @edition {
    self = other
    return
  }

  for person, mark in other.bookmarks {
    if @bookmarks.get(person) is some(kept) and not mark.beats(kept) { continue }
    @bookmarks[person] = mark
  }

  for connection in other.connections {
    if not @connections.has(connection) { @connections.push(connection) }
  }
}

fn Bookmark.beats(self, kept: Bookmark) -> Bool {
  @phrases > kept.phrases or (@phrases == kept.phrases and @reached_at < kept.reached_at)
}

pub spec fn better_of(kept: Bookmark?, offered: Bookmark?) -> Bookmark? {
  mine = kept else return offered
  theirs = offered else return kept
  if mine.phrases != theirs.phrases {
    return if mine.phrases > theirs.phrases { kept } else { offered }
  }

  if mine.reached_at <= theirs.reached_at { kept } else { offered }
}

pub spec fn was_heard_out(past: [Utterance], person: Person, place: Int) -> Bool {
  any said in past {
    not said.is_cut and said.line.speaker == person and said.line.part == :story(place)
  }
}

// It has how far the story got and when. Its seat is 2.5 seconds before the last thought that had
// come by then, with the presses before that and no others.
pub spec fn marks_the_last_phrase(mark: Bookmark, journey: Journey, person: Person) -> Bool {
  mark.phrases == journey.record.place(person)
    and mark.phrases >= 1
    and journey.record.said.last_where(it => it.advances(person))?.end == mark.reached_at
    and is_last_thought(journey.mind, mark.seat.at + 2500, mark.reached_at)
    and mark.seat.presses == journey.presses.filter(press => press < mark.seat.at)
}

spec fn is_heard_in_order(past: [Utterance], person: Person) -> Bool {
  count = past.count(it => it.advances(person))
  count <= story(person).size and every place in 0..story(person).size {
    (place < count) == was_heard_out(past, person, place)
  }
}

proof fn heard_in_order(past: [Utterance], person: Person) {
  require every at in 0..past.size { may_follow(past[..at], past[at]) }
  claim is_heard_in_order(past, person)

  if past.size > 0 { heard_in_order(past[..past.size - 1], person) }
}
