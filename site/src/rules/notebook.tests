// What the parts' tests share, and tests that take whole nights through all of the parts.
import random
import ./doze { dozes_before }
import ./journey { Journey, replay }
import ./nights { best_night, drawn_night, end_of_night, rewound, ridden }
import ./phrase { Phrase }

fn notes_of(journey: Journey, dozes: [Doze] = [], date: Int = 0) -> Notebook {
  notes_on(ridden(journey, dozes: dozes, notebook_date: date))
}

fn notebook_of(nights: [Journey]) -> Notebook {
  var notebook = Notebook()
  for night in nights { notebook.add(notes_of(night)) }
  notebook
}

fn places(notebook: Notebook) -> List<Int> { passengers.map(person => notebook.place(person)) }

fn phrases(notebook: Notebook, person: Person) -> List<Phrase> {
  var found = List<Phrase>()
  for place, phrase in story(person) {
    if notebook.has_phrase(person, place) { found.push(phrase) }
  }

  found
}

fn seat_of(notebook: Notebook, person: Person) -> Seat {
  notebook.way_back(person) else panic("that story wasn't begun")
}

// This goes by the words that were spoken, and by going back in each night, and not by counts.
test "over abandoned nights, the notebook has just what was heard out, and knows the way back" (
  seeds: [u32; 3],
) {
  nights = seeds.map(seed => rewound(drawn_night(seed), Int(seed) % end_of_night))
  notebook = notebook_of(nights)
  heard = nights.flat_map(night => night.record.said.filter(it => not it.is_cut))
  texts = Set.of(heard.map(it => (it.speaker(), it.line.phrase.text)))
  for aside in asides {
    connection = aside.connection else continue
    expect notebook.connections.has(connection) == texts.has((aside.speaker, aside.phrase.text))
  }

  for person in passengers {
    expect phrases(notebook, person) == story(person).filter(it => texts.has((person, it.text)))
    last = phrases(notebook, person).last() else continue
    earliest = heard
        .filter(it => it.speaker() == person and it.line.phrase == last)
        .min_by(it => it.end)
      else panic("it was heard")
    night = nights.first_where(it => it.record.said.has(earliest)) else panic("on some night")
    mind = rewound(night, earliest.end).mind
    since = mind.held?.since else (mind.spent.last()?.since else panic("a thought had come"))
    expect seat_of(notebook, person).journey() == rewound(night, since - 2500)
  }
}

// Rides a night a moment at a time, now and then dozing, and collects what ends while you're awake.
fn ride_and_doze(seed: u32, edit heard: List<Utterance>) -> (Journey, List<Doze>) {
  presses = drawn_night(seed).presses
  var rng = random.new(seed), night = Journey(), dozes = List<Doze>()
  while not night.is_over() {
    (from, said) = (night.now, night.record.said.size)
    if rng.below(80) == 0 {
      night.advance_to_next_station()
      dozes.push(Doze { from, until: night.now })
      continue
    }

    night.advance_to(min(from + 1000, presses.first_where(it => it > from) else end_of_night))
    if presses.has(night.now) { night.speak() }
    heard.extend(night.record.said[said..].filter(it => not it.is_cut))
  }

  (night, dozes)
}

test "over nights with dozes, the notebook has just what you were awake for, however you go back" (
  seeds: [u32; 3],
) {
  var notebook = Notebook(), heard = List<Utterance>()
  for seed in seeds {
    (night, dozes) = ride_and_doze(seed, edit heard)
    notebook.add(notes_of(night, dozes: dozes))
    time = Int(seed) % night.now
    notebook.add(notes_of(rewound(night, time), dozes: dozes_before(dozes, time)))
    for _, mark in copy notebook.bookmarks {
      notebook.add(notes_on(Night(mark.before_last_thought, 0)))
    }
  }

  texts = Set.of(heard.map(it => (it.speaker(), it.line.phrase.text)))
  for aside in asides {
    connection = aside.connection else continue
    expect notebook.connections.has(connection) == texts.has((aside.speaker, aside.phrase.text))
  }

  for person in passengers {
    expect phrases(notebook, person) == story(person).filter(it => texts.has((person, it.text)))
    last = phrases(notebook, person).last() else continue
    expect notebook.bookmarks.get(person)?.reached_at
      == heard
        .filter(it => it.speaker() == person and it.line.phrase == last)
        .map(it => it.end)
        .min()
  }
}
