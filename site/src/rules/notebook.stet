// What you've heard, over all your nights. A journey knows nothing of it.
import json { Json }
import ../script/asides { asides }
import ../script/connections { Connection }
import ../script/stories { story }
import ./cast { Person, passengers }
import ./doze { Doze, was_awake }
import ./night { Night }
import ./outcome
import ./seat { Seat, is_last_thought, seat_at, seat_before_last_thought }
import ./transcript { may_follow }
import ./utterance { Utterance }

// The furthest that a story has got, and the night on which it got there.
pub data Bookmark {
  phrases: Int,
  reached_at: Int,
  // Where to go to take the story further.
  before_last_thought: Seat,
  // That night as far as `reached_at`, in which to find a gap. Older notebooks don't have it.
  after_last_phrase: Seat? = none,
}

// These are the names in people's browsers.
pub Bookmark is Json {
  before_last_thought as "seat"
  after_last_phrase as "night"
}

// A phrase that you've only ever dozed through, though you've heard a later one.
pub data Gap { teller: Person, place: Int }
pub Gap is Json

// A story is told in order, so you've heard every phrase up to its bookmark, apart from the gaps.
pub type Notebook {
  // When you last forgot everything, as far as this copy knows.
  forgotten_at: Int,
  // When you first rode after that, if you have.
  begun_at: Int? = 0,
  pub readonly bookmarks: Map<Person, Bookmark>,
  pub readonly gaps: List<Gap> = [],
  pub readonly connections: List<Connection>,
}
  claim every person, mark in @bookmarks { 1 <= mark.phrases <= story(person).size }

// "edition" is the name in people's browsers, from when that field was a count of forgettings. Such
// a count reads as a time long ago, and so does a `begun_at` that's missing.
pub Notebook is Json { forgotten_at as "edition" }

pub fn Notebook.new() -> Notebook {
  claim result.forgotten_at == 0 and result.begun_at is none
  claim result.bookmarks.is_empty() and result.connections.is_empty()

  Notebook { forgotten_at: 0, begun_at: none, bookmarks: Map(), connections: [] }
}

// Forgetting goes by dates, since a tab may sleep through it and wake with the old notebook. A
// notebook's date is when you first rode with it, or until then when you last forgot, in
// milliseconds by the device's clock. Whatever is dated before a forgetting goes whole.
pub fn Notebook.date(self) -> Int { max(@forgotten_at, @begun_at else @forgotten_at) }

pub fn Notebook.date_if_begun(self) -> Int? {
  if @begun_at is none { none } else { @date() }
}

// Whether a notebook with this date, and each night that adds to it, is one that you've forgotten.
pub fn Notebook.has_forgotten(self, date: Int) -> Bool { date < @forgotten_at }

pub fn Notebook.date_of_a_new_night(self, now: Int) -> Int {
  // No forgetting that's already past takes it, even if the clock has been put back.
  claim result >= @forgotten_at
  claim if @begun_at is none { result >= now } else { result == @date() }

  max(@forgotten_at, @begun_at else now)
}

pub fn Notebook.forget_everything(edit self, now: Int) {
  claim @bookmarks.is_empty() and @connections.is_empty() and @begun_at is none

  // It takes this notebook even if the clock has been put back, and otherwise nothing from later.
  claim @forgotten_at > old @date() and @forgotten_at >= now
  claim if now > old @date() { @forgotten_at == now }

  @forget_up_to(max(now - 1, @date()))
}

// Forgets any notebook with this date or an earlier one, which may or may not include this one.
pub fn Notebook.forget_up_to(edit self, date: Int) {
  claim @forgotten_at == max(old @forgotten_at, date + 1)
  claim if old @date() <= date {
    @bookmarks.is_empty() and @gaps.is_empty() and @connections.is_empty() and @begun_at is none
  } else {
    identical(self, Notebook { ..old self, forgotten_at: @forgotten_at })
  }

  forgotten_at = max(@forgotten_at, date + 1)
  if @date() <= date { self = Notebook() }
  @forgotten_at = forgotten_at
}

pub fn Notebook.place(self, person: Person) -> Int { @bookmarks.get(person)?.phrases else 0 }

pub fn Notebook.has_phrase(self, person: Person, place: Int) -> Bool {
  place < @place(person) and not @gaps.has(Gap { teller: person, place })
}

pub fn Notebook.is_finished(self, person: Person) -> Bool {
  claim result == every place in 0..story(person).size { @has_phrase(person, place) }

  @first_lacking(person) is none
}

fn Notebook.first_lacking(self, person: Person) -> Int? {
  claim every place in 0..(result else story(person).size) { @has_phrase(person, place) }
  claim if result is some(place) {
    0 <= place < story(person).size and not @has_phrase(person, place)
  }

  for place in 0..story(person).size {
    if not @has_phrase(person, place) { return place }
  }

  none
}

// Where Pick it up goes, if the story has been begun.
pub fn Notebook.way_back(self, person: Person) -> Seat? {
  claim (result is none) == not @bookmarks.has(person)
  claim if @bookmarks.get(person) is some(mark) and mark.phrases < story(person).size {
    result == mark.before_last_thought
  }

  claim if @bookmarks.get(person) is some(mark) and mark.phrases == story(person).size {
    latest = mark.after_last_phrase else mark.before_last_thought
    past = latest.journey().record.said
    if @first_lacking(person) is some(place) and was_heard_out(past, [], person, place) {
      result is some(seat) and any said in past {
        said.advances(person)
          and said.line.part == :story(place)
          and seat.leads_to(said.start, latest)
      }
    }
  }

  mark = try @bookmarks.get(person)
  @way_to_first_gap(person, mark) else mark.before_last_thought
}

// There's one only once you've heard the story's end, and if the bookmark has kept enough of its
// night to find the phrase that you lack.
fn Notebook.way_to_first_gap(self, person: Person, mark: Bookmark) -> Seat? {
  if mark.phrases < story(person).size { return none }
  place = try @first_lacking(person)
  latest = mark.latest_seat()
  past = latest.journey().record.said
  lacking = try past.first_where(it => it.advances(person) and it.line.part == :story(place))
  latest.leading_to(lacking.start)
}

fn Bookmark.latest_seat(self) -> Seat { @after_last_phrase else @before_last_thought }

// What the night has given you so far.
pub fn notes_on(night: Night) -> Notebook {
  claim result.forgotten_at == 0 and result.begun_at == night.notebook_date

  // A phrase is in just when you were awake as it was said to its end, so nothing is that was cut
  // off, dozed through or still to come.
  claim every person in passengers {
    every place in 0..story(person).size {
      result.has_phrase(person, place)
        == was_heard_out(night.journey.record.said, night.dozes, person, place)
    }
  }

  claim every person, mark in result.bookmarks { marks_the_last_phrase(mark, night, person) }

  claim every connection: Connection {
    result.connections.has(connection) == any said in night.journey.record.said {
      not said.is_cut
        and not was_dozed_through(said, night.dozes)
        and said.line.part is :aside(number)
        and asides[number].connection == connection
    }
  }

  var bookmarks = Map<Person, Bookmark>(), gaps = List<Gap>()
  for at, person in passengers {
    invariant every teller, mark in bookmarks { marks_the_last_phrase(mark, night, teller) }

    invariant every gap in gaps {
      not was_heard_out(night.journey.record.said, night.dozes, gap.teller, gap.place)
    }

    invariant every teller in passengers[..at] {
      every place in 0..story(teller).size {
        was_heard_out(night.journey.record.said, night.dozes, teller, place)
          == (place < (bookmarks.get(teller)?.phrases else 0)
            and not gaps.has(Gap { teller, place }))
      }
    }

    mark = bookmark(night, person) else continue
    gaps.extend(gaps_before(mark.phrases, night.journey.record.said, night.dozes, person))
    bookmarks[person] = mark
  }

  heard = night.journey.record.said.filter(it => was_awake(night.dozes, it.end))
  connections = heard.filter_map(outcome.connection_made)
  Notebook { forgotten_at: 0, begun_at: night.notebook_date, bookmarks, gaps, connections }
}

fn bookmark(night: Night, person: Person) -> Bookmark? {
  claim if result is some(mark) {
    marks_the_last_phrase(mark, night, person)
  } else {
    every place in 0..story(person).size {
      not was_heard_out(night.journey.record.said, night.dozes, person, place)
    }
  }

  said = night.journey.record.said
  at = try said.find_last_where(it => it.advances(person) and was_awake(night.dozes, it.end))
  last = said[at]

  // Whatever you heard before it came earlier in the story.
  prove may_follow(said[..at], last)
  proof heard_in_order(said[..at], person)
  proof heard_in_order(said, person)
  :story(place) = last.line.part else panic("only a phrase of a story advances it")
  Bookmark {
    phrases: place + 1,
    reached_at: last.end,
    before_last_thought: seat_before_last_thought(night.journey, night.dozes, last.end),
    after_last_phrase: seat_at(last.end, night.journey.presses, night.dozes),
  }
}

fn gaps_before(end: Int, said: [Utterance], dozes: [Doze], teller: Person) -> List<Gap> {
  claim every gap: Gap {
    result.has(gap)
      == (gap.teller == teller
        and 0 <= gap.place < end
        and not was_heard_out(said, dozes, teller, gap.place))
  }

  var gaps = List<Gap>()
  for place in 0..end {
    is_heard = said.any(
      it => it.advances(teller) and it.line.part == :story(place) and was_awake(dozes, it.end)
    )
    if not is_heard { gaps.push(Gap { teller, place }) }
  }

  gaps
}

// Of two bookmarks, it keeps the further, or else the earlier in its night, or else its own.
pub fn Notebook.add(edit self, other: Notebook) {
  // What was heard before you forgot everything never comes back.
  claim if other.date() < old @forgotten_at { identical(self, old self) }
  claim if old @date() < other.forgotten_at { self == other }

  // What was heard afterward is never lost, whether or not its tab knew of the forgetting.
  claim if other.date() >= old @forgotten_at and old @date() >= other.forgotten_at {
    @forgotten_at == max(old @forgotten_at, other.forgotten_at)
      and (if old @begun_at is not none { @begun_at is not none and @date() <= old @date() })
      and (if other.begun_at is not none { @begun_at is not none and @date() <= other.date() })
      and (@date() == old @date() or @date() == other.date())
      and (every person: Person {
        @place(person) == max(old @place(person), other.place(person))
          and @bookmarks.get(person)
            == better_of(old @bookmarks.get(person), other.bookmarks.get(person))
      })
      and (every person: Person {
        every place: Int {
          @has_phrase(person, place)
            == (old @has_phrase(person, place) or other.has_phrase(person, place))
        }
      })
      and every connection: Connection {
        @connections.has(connection)
          == (old @connections.has(connection) or other.connections.has(connection))
      }
  }

  if @has_forgotten(other.date()) { return }
  if other.has_forgotten(@date()) {
    self = other
    return
  }

  @forgotten_at = max(@forgotten_at, other.forgotten_at)
  if other.begun_at is some(begun) { @begun_at = min(@begun_at else begun, begun) }

  // A gap stays unless the other fills it. Of the other's, only those past our bookmark are new.
  mine = @gaps.filter(gap => not other.has_phrase(gap.teller, gap.place))
  theirs = other.gaps.filter(gap => gap.place >= @place(gap.teller))
  @gaps = mine + theirs

  for person, mark in other.bookmarks {
    invariant every teller: Person {
      @bookmarks.get(teller)
        == if _rest.has(teller) {
          old @bookmarks.get(teller)
        } else {
          better_of(old @bookmarks.get(teller), other.bookmarks.get(teller))
        }
    }

    if @bookmarks.get(person) is some(kept) and not mark.beats(kept) { continue }
    @bookmarks[person] = mark
  }

  for connection in other.connections {
    if not @connections.has(connection) { @connections.push(connection) }
  }
}

fn Bookmark.beats(self, kept: Bookmark) -> Bool {
  @phrases > kept.phrases or (@phrases == kept.phrases and @reached_at < kept.reached_at)
}

pub spec fn better_of(kept: Bookmark?, offered: Bookmark?) -> Bookmark? {
  mine = kept else return offered
  theirs = offered else return kept
  if mine.phrases != theirs.phrases {
    return if mine.phrases > theirs.phrases { kept } else { offered }
  }

  if mine.reached_at <= theirs.reached_at { kept } else { offered }
}

pub spec fn was_dozed_through(said: Utterance, dozes: [Doze]) -> Bool {
  any doze in dozes { doze.from < said.end <= doze.until }
}

pub spec fn was_heard_out(past: [Utterance], dozes: [Doze], person: Person, place: Int) -> Bool {
  any said in past {
    not said.is_cut
      and not was_dozed_through(said, dozes)
      and said.line.speaker == person
      and said.line.part == :story(place)
  }
}

// It has the furthest phrase that you heard, and when. One seat is 2.5 seconds before the last
// thought that had come by then, and the other is as the phrase ended. Each has the presses before
// it and no others.
pub spec fn marks_the_last_phrase(mark: Bookmark, night: Night, person: Person) -> Bool {
  Night { journey, dozes, .. } = night
  past = journey.record.said
  before = mark.before_last_thought
  1 <= mark.phrases <= story(person).size
    and (any said in past {
      said.advances(person)
        and said.line.part == :story(mark.phrases - 1)
        and said.end == mark.reached_at
        and not was_dozed_through(said, dozes)
    })
    and (every place in mark.phrases..story(person).size {
      not was_heard_out(past, dozes, person, place)
    })
    and is_last_thought(journey.mind, before.at + 2500, mark.reached_at)
    and before.presses == journey.presses.filter(press => press < before.at)
    and before.keeps_the_dozes(dozes)
    and mark.after_last_phrase is some(after)
    and after.at == mark.reached_at
    and after.presses == journey.presses.filter(press => press < after.at)
    and after.keeps_the_dozes(dozes)
}

spec fn is_heard_in_order(past: [Utterance], person: Person) -> Bool {
  count = past.count(it => it.advances(person))
  count <= story(person).size and every place in 0..story(person).size {
    (place < count) == was_heard_out(past, [], person, place)
  }
}

proof fn heard_in_order(past: [Utterance], person: Person) {
  require every at in 0..past.size { may_follow(past[..at], past[at]) }
  claim is_heard_in_order(past, person)

  if past.size > 0 { heard_in_order(past[..past.size - 1], person) }
}
