// Reading a night, for what you heard of it.
part of notebook

// What the night has given you so far.
pub fn notes_on(night: Night) -> Notebook {
  claim result.forgotten_at == 0 and result.begun_at == night.notebook_date

  // A phrase is in just when you were awake as it was said to its end, so nothing is that was cut
  // off, dozed through or still to come.
  claim every person in passengers {
    every place in 0..story(person).size {
      result.has_phrase(person, place)
        == was_heard_out(night.journey.record.said, night.dozes, person, place)
    }
  }

  claim every person, mark in result.bookmarks { marks_the_last_phrase(mark, night, person) }

  claim every connection: Connection {
    result.connections.has(connection) == any said in night.journey.record.said {
      not said.is_cut
        and not was_dozed_through(said, night.dozes)
        and said.line.part is :aside(number)
        and asides[number].connection == connection
    }
  }

  var bookmarks = Map<Person, Bookmark>(), gaps = List<Gap>()
  for at, person in passengers {
    invariant every teller, mark in bookmarks { marks_the_last_phrase(mark, night, teller) }

    invariant every gap in gaps {
      not was_heard_out(night.journey.record.said, night.dozes, gap.teller, gap.place)
    }

    invariant every teller in passengers[..at] {
      every place in 0..story(teller).size {
        was_heard_out(night.journey.record.said, night.dozes, teller, place)
          == (place < (bookmarks.get(teller)?.phrases else 0)
            and not gaps.has(Gap { teller, place }))
      }
    }

    mark = bookmark(night, person) else continue
    gaps.extend(gaps_before(mark.phrases, night.journey.record.said, night.dozes, person))
    bookmarks[person] = mark
  }

  heard = night.journey.record.said.filter(it => was_awake(night.dozes, it.end))
  connections = heard.filter_map(outcome.connection_made)
  Notebook { forgotten_at: 0, begun_at: night.notebook_date, bookmarks, gaps, connections }
}

fn bookmark(night: Night, person: Person) -> Bookmark? {
  claim if result is some(mark) {
    marks_the_last_phrase(mark, night, person)
  } else {
    every place in 0..story(person).size {
      not was_heard_out(night.journey.record.said, night.dozes, person, place)
    }
  }

  said = night.journey.record.said
  at = try said.find_last_where(it => it.advances(person) and was_awake(night.dozes, it.end))
  last = said[at]

  // Whatever you heard before it came earlier in the story.
  prove may_follow(said[..at], last)
  proof heard_in_order(said[..at], person)
  proof heard_in_order(said, person)
  :story(place) = last.line.part else panic("only a phrase of a story advances it")
  Bookmark {
    phrases: place + 1,
    reached_at: last.end,
    before_last_thought: seat_before_last_thought(night.journey, night.dozes, last.end),
    after_last_phrase: seat_at(last.end, night.journey.presses, night.dozes),
  }
}

fn gaps_before(end: Int, said: [Utterance], dozes: [Doze], teller: Person) -> List<Gap> {
  claim every gap: Gap {
    result.has(gap)
      == (gap.teller == teller
        and 0 <= gap.place < end
        and not was_heard_out(said, dozes, teller, gap.place))
  }

  var gaps = List<Gap>()
  for place in 0..end {
    is_heard = said.any(
      it => it.advances(teller) and it.line.part == :story(place) and was_awake(dozes, it.end)
    )
    if not is_heard { gaps.push(Gap { teller, place }) }
  }

  gaps
}

pub spec fn was_dozed_through(said: Utterance, dozes: [Doze]) -> Bool {
  any doze in dozes { doze.from < said.end <= doze.until }
}

pub spec fn was_heard_out(past: [Utterance], dozes: [Doze], person: Person, place: Int) -> Bool {
  any said in past {
    not said.is_cut
      and not was_dozed_through(said, dozes)
      and said.line.speaker == person
      and said.line.part == :story(place)
  }
}

// It has the furthest phrase that you heard, and when. One seat is 2.5 seconds before the last
// thought that had come by then, and the other is as the phrase ended. Each has the presses before
// it and no others.
pub spec fn marks_the_last_phrase(mark: Bookmark, night: Night, person: Person) -> Bool {
  Night { journey, dozes, .. } = night
  past = journey.record.said
  before = mark.before_last_thought
  1 <= mark.phrases <= story(person).size
    and (any said in past {
      said.advances(person)
        and said.line.part == :story(mark.phrases - 1)
        and said.end == mark.reached_at
        and not was_dozed_through(said, dozes)
    })
    and (every place in mark.phrases..story(person).size {
      not was_heard_out(past, dozes, person, place)
    })
    and is_last_thought(journey.mind, before.at + 2500, mark.reached_at)
    and before.presses == journey.presses.filter(press => press < before.at)
    and before.keeps_the_dozes(dozes)
    and mark.after_last_phrase is some(after)
    and after.at == mark.reached_at
    and after.presses == journey.presses.filter(press => press < after.at)
    and after.keeps_the_dozes(dozes)
}

spec fn is_heard_in_order(past: [Utterance], person: Person) -> Bool {
  count = past.count(it => it.advances(person))
  count <= story(person).size and every place in 0..story(person).size {
    (place < count) == was_heard_out(past, [], person, place)
  }
}

proof fn heard_in_order(past: [Utterance], person: Person) {
  require every at in 0..past.size { may_follow(past[..at], past[at]) }
  claim is_heard_in_order(past, person)

  if past.size > 0 { heard_in_order(past[..past.size - 1], person) }
}
