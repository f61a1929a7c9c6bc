import ../journey { Journey, replay }
import ../nights { end_of_night }

test "a thought that comes as the last phrase ends is the one to go back to" {
  expect seat_of(notes_of(replay([7000], 12_000)), :pomfret) == Seat { presses: [], at: 3087 }
}

// This finds the place by watching the bookmark's night go by, and knows nothing of what's stored.
test "once you've heard a story's end, each Pick it up brings the first phrase that you lack" (
  seeds: [u32; 2],
) {
  var notebook = Notebook(), heard = List<Utterance>(), nights = List<Journey>()
  for seed in seeds {
    (night, dozes) = ride_and_doze(seed, edit heard)
    notebook.add(notes_of(night, dozes: dozes))
    nights.push(night)
  }

  for person in passengers {
    mark = copy notebook.bookmarks.get(person) else continue
    if mark.phrases < story(person).size {
      expect seat_of(notebook, person) == mark.before_last_thought
      continue
    }

    var filled = copy notebook
    for place in 0..story(person).size {
      if filled.has_phrase(person, place) { continue }
      seat = seat_of(filled, person)
      expect nights.any(night => {
        told = night.record.said.filter(it => it.advances(person))
        lacking = told.get(place) else return false
        earlier = night.presses.filter(press => press < lacking.start)
        told.last()?.end == mark.reached_at
          and seat.presses == earlier
          and seat.at == max(lacking.start - 2500, (earlier.last() else 0) + 1)
      })

      // Going there adds nothing, and sitting still until the phrase ends adds that phrase.
      var night = seat.journey(), before = copy filled
      filled.add(notes_of(night, dozes: seat.dozes))
      expect passengers.all(it => phrases(filled, it) == phrases(before, it))
      expect filled.connections == before.connections
      while night.record.place(person) <= place and not night.is_over() {
        night.advance_to(night.now + 100)
      }

      filled.add(notes_of(night, dozes: seat.dozes))
      expect filled.has_phrase(person, place) and night.now < seat.at + 9000
    }

    expect filled.is_finished(person)
  }
}

test "a gap's phrase that was cut off is picked up where it was resumed" {
  notes = notes_of(replay([7000], end_of_night), dozes: [Doze { from: 8000, until: 50_000 }])
  expect seat_of(notes, :pomfret)
    == Seat { presses: [7000], at: 27_745, dozes: [Doze { from: 8000, until: 27_745 }] }
}

// Mr. Pomfret's thirteenth phrase begins at 244.737, and is the only one that's dozed through.
const presses_close_to_a_gap: List<Int> = [
  11_443, 29_380, 85_957, 112_357, 146_984, 161_055, 187_265, 213_295, 242_367,
]

fn close_to_a_gap() -> Notebook {
  night = replay(presses_close_to_a_gap, end_of_night)
  notes_of(night, dozes: [Doze { from: 245_000, until: 247_100 }])
}

test "a press less than 2.5 seconds before the gap is kept, and you come back just after it" {
  expect seat_of(close_to_a_gap(), :pomfret)
    == Seat { presses: presses_close_to_a_gap, at: 242_368 }
}

test "a bookmark that was saved without its night keeps its old place if the gap comes after that" {
  var notebook = close_to_a_gap()
  if edit notebook.bookmarks.get(:pomfret) is some(mark) { mark.after_last_phrase = none }
  expect seat_of(notebook, :pomfret) == notebook.bookmarks.get(:pomfret)?.before_last_thought
}
