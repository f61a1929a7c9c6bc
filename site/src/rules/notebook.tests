import random
import ./doze { dozes_before }
import ./journey { Journey, replay }
import ./nights { best_night, drawn_night, end_of_night, rewound, ridden }
import ./phrase { Phrase }

fn notes_of(journey: Journey, dozes: [Doze] = [], date: Int = 0) -> Notebook {
  notes_on(ridden(journey, dozes: dozes, notebook_date: date))
}

fn notebook_of(nights: [Journey]) -> Notebook {
  var notebook = Notebook()
  for night in nights { notebook.add(notes_of(night)) }
  notebook
}

fn places(notebook: Notebook) -> List<Int> { passengers.map(person => notebook.place(person)) }

fn phrases(notebook: Notebook, person: Person) -> List<Phrase> {
  var found = List<Phrase>()
  for place, phrase in story(person) {
    if notebook.has_phrase(person, place) { found.push(phrase) }
  }

  found
}

fn seat_of(notebook: Notebook, person: Person) -> Seat {
  notebook.way_back(person) else panic("that story wasn't begun")
}

test "a phrase goes in as its last word ends, and one that's cut off doesn't" {
  expect places(notes_of(replay([], 5586))) == [0, 0, 0, 0, 0]
  expect places(notes_of(replay([], 5587))) == [1, 0, 0, 0, 0]
  expect phrases(notes_of(replay([7000], 12_000)), :pomfret).map(it => it.text)
    == ["All my life I have travelled in pianos,"]
}

test "a thought that comes as the last phrase ends is the one to go back to" {
  expect seat_of(notes_of(replay([7000], 12_000)), :pomfret) == Seat { presses: [], at: 3087 }
}

test "a worse night takes nothing out" {
  notebook = notebook_of([replay(best_night, end_of_night), replay([], end_of_night)])
  expect places(notebook) == [15, 15, 15, 15, 8] and notebook.connections.size == 7
}

test "a story is picked up on the night that got furthest, or else got there earliest" {
  nights = [replay([], end_of_night), replay([7000], end_of_night)]
  notebook = notebook_of(if each(true, false) { nights.reversed() } else { nights })
  expect places(notebook) == [15, 3, 9, 6, 0]
  letter = seat_of(notebook, :adair)
  expect letter.presses == [7000] and (letter.at + 50) / 100 == 1794
  fog = seat_of(notebook, :captain)
  expect fog.presses == [] and (fog.at + 50) / 100 == 3030
}

test "on an exact tie, the night that's already kept stays" {
  // Both presses wait for the same last word, so the nights differ in nothing else.
  (first, second) = each((11_000, 11_500), (11_500, 11_000))
  notebook = notebook_of([replay([first], end_of_night), replay([second], end_of_night)])
  expect seat_of(notebook, :captain).presses == [first]
}

// This goes by the words that were spoken, and by going back in each night, and not by counts.
test "over several abandoned nights, it has just what was heard out, and knows the way back" (
  seeds: [u32; 3],
) {
  nights = seeds.map(seed => rewound(drawn_night(seed), Int(seed) % end_of_night))
  notebook = notebook_of(nights)
  heard = nights.flat_map(night => night.record.said.filter(it => not it.is_cut))
  texts = Set.of(heard.map(it => (it.speaker(), it.line.phrase.text)))
  for aside in asides {
    connection = aside.connection else continue
    expect notebook.connections.has(connection) == texts.has((aside.speaker, aside.phrase.text))
  }

  for person in passengers {
    expect phrases(notebook, person) == story(person).filter(it => texts.has((person, it.text)))
    last = phrases(notebook, person).last() else continue
    earliest = heard
        .filter(it => it.speaker() == person and it.line.phrase == last)
        .min_by(it => it.end)
      else panic("it was heard")
    night = nights.first_where(it => it.record.said.has(earliest)) else panic("on some night")
    mind = rewound(night, earliest.end).mind
    since = mind.held?.since else (mind.spent.last()?.since else panic("a thought had come"))
    expect seat_of(notebook, person).journey() == rewound(night, since - 2500)
  }
}

test "a night from before you forgot everything adds nothing, whichever is added to which" {
  forgotten = notes_of(replay(best_night, end_of_night), date: 10)
  var fresh = copy forgotten
  fresh.forget_everything(each(20, 5))
  fresh.add(notes_of(replay([], 6000), date: fresh.date_of_a_new_night(each(30, 6))))
  var notebook = Notebook()
  for notes in each([forgotten, fresh], [fresh, forgotten]) { notebook.add(notes) }
  expect places(notebook) == [1, 0, 0, 0, 0] and notebook.connections.is_empty()
}

test "forgetting up to a date takes a notebook of that date, and leaves a later one whole" {
  (date, heard) = each((9, 1), (10, 0))
  var notebook = notes_of(replay([], 6000), date: 10)
  notebook.forget_up_to(date)
  expect places(notebook) == [heard, 0, 0, 0, 0]
  expect notebook.has_forgotten(date) and not notebook.has_forgotten(date + 1)
}

test "the phrase that you doze off in stays out, unless it had just ended" {
  (from, heard) = each((5586, 0), (5587, 1))
  notes = notes_of(replay([], 50_000), dozes: [Doze { from, until: 50_000 }])
  expect places(notes) == [heard, 0, 0, 0, 0] and notes.gaps.is_empty()
}

test "a story whose end you heard isn't finished until another night fills its gap" {
  dozed = notes_of(replay([], end_of_night), dozes: [Doze { from: 6000, until: 20_000 }])
  expect phrases(dozed, :pomfret) == story(:pomfret)[..1] + story(:pomfret)[3..]
  expect not dozed.is_finished(:pomfret)

  opening = notes_of(replay([], 12_000))
  var notebook = Notebook()
  for notes in each([dozed, opening], [opening, dozed]) { notebook.add(notes) }
  expect notebook.is_finished(:pomfret) and notebook.gaps.is_empty()
}

// Rides a night a moment at a time, now and then dozing, and collects what ends while you're awake.
fn ride_and_doze(seed: u32, edit heard: List<Utterance>) -> (Journey, List<Doze>) {
  presses = drawn_night(seed).presses
  var rng = random.new(seed), night = Journey(), dozes = List<Doze>()
  while not night.is_over() {
    (from, said) = (night.now, night.record.said.size)
    if rng.below(80) == 0 {
      night.advance_to_next_station()
      dozes.push(Doze { from, until: night.now })
      continue
    }

    night.advance_to(min(from + 1000, presses.first_where(it => it > from) else end_of_night))
    if presses.has(night.now) { night.speak() }
    heard.extend(night.record.said[said..].filter(it => not it.is_cut))
  }

  (night, dozes)
}

test "over several nights with dozes, it has just what you were awake for, however you go back" (
  seeds: [u32; 3],
) {
  var notebook = Notebook(), heard = List<Utterance>()
  for seed in seeds {
    (night, dozes) = ride_and_doze(seed, edit heard)
    notebook.add(notes_of(night, dozes: dozes))
    time = Int(seed) % night.now
    notebook.add(notes_of(rewound(night, time), dozes: dozes_before(dozes, time)))
    for _, mark in copy notebook.bookmarks {
      notebook.add(notes_on(Night(mark.before_last_thought, 0)))
    }
  }

  texts = Set.of(heard.map(it => (it.speaker(), it.line.phrase.text)))
  for aside in asides {
    connection = aside.connection else continue
    expect notebook.connections.has(connection) == texts.has((aside.speaker, aside.phrase.text))
  }

  for person in passengers {
    expect phrases(notebook, person) == story(person).filter(it => texts.has((person, it.text)))
    last = phrases(notebook, person).last() else continue
    expect notebook.bookmarks.get(person)?.reached_at
      == heard
        .filter(it => it.speaker() == person and it.line.phrase == last)
        .map(it => it.end)
        .min()
  }
}

// This finds the place by watching the bookmark's night go by, and knows nothing of what's stored.
test "once you've heard a story's end, each Pick it up brings the first phrase that you lack" (
  seeds: [u32; 2],
) {
  var notebook = Notebook(), heard = List<Utterance>(), nights = List<Journey>()
  for seed in seeds {
    (night, dozes) = ride_and_doze(seed, edit heard)
    notebook.add(notes_of(night, dozes: dozes))
    nights.push(night)
  }

  for person in passengers {
    mark = copy notebook.bookmarks.get(person) else continue
    if mark.phrases < story(person).size {
      expect seat_of(notebook, person) == mark.before_last_thought
      continue
    }

    var filled = copy notebook
    for place in 0..story(person).size {
      if filled.has_phrase(person, place) { continue }
      seat = seat_of(filled, person)
      expect nights.any(night => {
        told = night.record.said.filter(it => it.advances(person))
        lacking = told.get(place) else return false
        earlier = night.presses.filter(press => press < lacking.start)
        told.last()?.end == mark.reached_at
          and seat.presses == earlier
          and seat.at == max(lacking.start - 2500, (earlier.last() else 0) + 1)
      })

      // Going there adds nothing, and sitting still until the phrase ends adds that phrase.
      var night = seat.journey(), before = copy filled
      filled.add(notes_of(night, dozes: seat.dozes))
      expect passengers.all(it => phrases(filled, it) == phrases(before, it))
      expect filled.connections == before.connections
      while night.record.place(person) <= place and not night.is_over() {
        night.advance_to(night.now + 100)
      }

      filled.add(notes_of(night, dozes: seat.dozes))
      expect filled.has_phrase(person, place) and night.now < seat.at + 9000
    }

    expect filled.is_finished(person)
  }
}

test "a gap's phrase that was cut off is picked up where it was resumed" {
  notes = notes_of(replay([7000], end_of_night), dozes: [Doze { from: 8000, until: 50_000 }])
  expect seat_of(notes, :pomfret)
    == Seat { presses: [7000], at: 27_745, dozes: [Doze { from: 8000, until: 27_745 }] }
}

// Mr. Pomfret's thirteenth phrase begins at 244.737, and is the only one that's dozed through.
const presses_close_to_a_gap: List<Int> = [
  11_443, 29_380, 85_957, 112_357, 146_984, 161_055, 187_265, 213_295, 242_367,
]

fn close_to_a_gap() -> Notebook {
  night = replay(presses_close_to_a_gap, end_of_night)
  notes_of(night, dozes: [Doze { from: 245_000, until: 247_100 }])
}

test "a press less than 2.5 seconds before the gap is kept, and you come back just after it" {
  expect seat_of(close_to_a_gap(), :pomfret)
    == Seat { presses: presses_close_to_a_gap, at: 242_368 }
}

test "a bookmark that was saved without its night keeps its old place if the gap comes after that" {
  var notebook = close_to_a_gap()
  if edit notebook.bookmarks.get(:pomfret) is some(mark) { mark.after_last_phrase = none }
  expect seat_of(notebook, :pomfret) == notebook.bookmarks.get(:pomfret)?.before_last_thought
}
