// Adding a night's notes, or another tab's notebook, to this one.
part of notebook

// Of two bookmarks, it keeps the further, or else the earlier in its night, or else its own.
pub fn Notebook.add(edit self, other: Notebook) {
  // What was heard before you forgot everything never comes back.
  claim if other.date() < old @forgotten_at { identical(self, old self) }
  claim if old @date() < other.forgotten_at { self == other }

  // What was heard afterward is never lost, whether or not its tab knew of the forgetting.
  claim if other.date() >= old @forgotten_at and old @date() >= other.forgotten_at {
    @forgotten_at == max(old @forgotten_at, other.forgotten_at)
      and (if old @begun_at is not none { @begun_at is not none and @date() <= old @date() })
      and (if other.begun_at is not none { @begun_at is not none and @date() <= other.date() })
      and (@date() == old @date() or @date() == other.date())
      and (every person: Person {
        @place(person) == max(old @place(person), other.place(person))
          and @bookmarks.get(person)
            == better_of(old @bookmarks.get(person), other.bookmarks.get(person))
      })
      and (every person: Person {
        every place: Int {
          @has_phrase(person, place)
            == (old @has_phrase(person, place) or other.has_phrase(person, place))
        }
      })
      and every connection: Connection {
        @connections.has(connection)
          == (old @connections.has(connection) or other.connections.has(connection))
      }
  }

  if @has_forgotten(other.date()) { return }
  if other.has_forgotten(@date()) {
    self = other
    return
  }

  @forgotten_at = max(@forgotten_at, other.forgotten_at)
  if other.begun_at is some(begun) { @begun_at = min(@begun_at else begun, begun) }

  // A gap stays unless the other fills it. Of the other's, only those past our bookmark are new.
  mine = @gaps.filter(gap => not other.has_phrase(gap.teller, gap.place))
  theirs = other.gaps.filter(gap => gap.place >= @place(gap.teller))
  @gaps = mine + theirs

  for person, mark in other.bookmarks {
    invariant every teller: Person {
      @bookmarks.get(teller)
        == if _rest.has(teller) {
          old @bookmarks.get(teller)
        } else {
          better_of(old @bookmarks.get(teller), other.bookmarks.get(teller))
        }
    }

    if @bookmarks.get(person) is some(kept) and not mark.beats(kept) { continue }
    @bookmarks[person] = mark
  }

  for connection in other.connections {
    if not @connections.has(connection) { @connections.push(connection) }
  }
}

fn Bookmark.beats(self, kept: Bookmark) -> Bool {
  @phrases > kept.phrases or (@phrases == kept.phrases and @reached_at < kept.reached_at)
}

pub spec fn better_of(kept: Bookmark?, offered: Bookmark?) -> Bookmark? {
  mine = kept else return offered
  theirs = offered else return kept
  if mine.phrases != theirs.phrases {
    return if mine.phrases > theirs.phrases { kept } else { offered }
  }

  if mine.reached_at <= theirs.reached_at { kept } else { offered }
}
