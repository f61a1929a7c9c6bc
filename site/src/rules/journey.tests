// The opening, if you say nothing, with times in seconds. Your first thought comes at 5.6.
//   3.3 to 5.6    Pomfret: All my life I have travelled in pianos,
//   5.6 to 9.0    and I only ever lost sleep over one sale,
//   9.0 to 11.7   which was a green upright, for a lighthouse.
//   13.0 to 17.7  Teo, about his cello
import ../script/stories { story }
import ./cast { passengers }
import ./mind { Spent }
import ./nights {
  Delay, best_night, drawn_night, end_of_night, late_thought_night, press_times, rewound, ridden,
}
import ./seat { seat_at }

fn texts(journey: Journey) -> List<Text> {
  journey.record.said.map(
    it => "{it.speaker().name}{if it.is_cut { " (cut)" } else { "" }}: {it.text()}"
  )
}

fn places(journey: Journey) -> List<Int> { passengers.map(person => journey.record.place(person)) }

test "pressing as the pitch falls lets the speaker finish, and then you come in at once" {
  night = replay([11_743 - 900], 20_000)
  expect texts(night)[2..5] == [
    "pomfret: which was a green upright, for a lighthouse.",
    "you: Everyone gets it wrong the first time.",
    "teo: Leaving a green upright aside… I did, this morning.",
  ]
  expect night.record.said[3].start == 11_743
}

test "pressing just before the pitch falls cuts the speaker off, and they resume later" {
  said = texts(replay([11_743 - 901], 50_000))
  expect said[2..5] == [
    "pomfret (cut): which was a green upright, for a lighthouse.",
    "you: Everyone gets it wrong the first time.",
    "teo: Sorry, is that about one sale? I'm lost.",
  ]
  expect said[5..].first_where(it => it.starts_with("pomfret"))
    == "pomfret: As I was saying… which was a green upright, for a lighthouse."
}

test "the end of a rising phrase is no opening" {
  expect replay([8_990], 10_000).record.said[1].is_cut
}

test "a silence belongs to whoever speaks first" {
  night = replay([12_900], 20_000)
  expect night.record.said[3].speaker() == :you and night.record.said[3].start == 12_900
  expect night.record.said.all(it => not it.is_cut)
}

test "pressing does nothing with no thought, a stale one, or one that you're already saying" {
  expect replay([0, 4000, 25_587], 30_000) == replay([], 30_000)
  expect replay([11_000, 11_100, 12_000], 15_000) == replay([11_000], 15_000)
}

test "a thought that you've pressed to say is said, even if it goes stale while you wait" {
  var night = replay([], 11_000)
  night.speak()
  if edit night.mind.held is some(held) { held.stale_at = 11_001 }
  night.advance_to(15_000)
  expect night.mind.spent.map(it => it.ending) == [:said]
}

test "a thought can be said until its last millisecond, and is then heard a little after that" {
  // On a silent night this one goes stale at 249.642, while a voice is falling.
  expect replay([249_642], 260_000) == replay([], 260_000)
  mine = replay([249_641], 260_000).record.said.filter(it => it.speaker() == :you)
  expect mine.map(it => (it.start, it.text())) == [(250_205, "Better late than never.")]
}

test "you can't speak in a station, and your thought keeps" {
  var night = Journey()
  while night.train.leg < 2 { night.advance_to(night.now + 100) }
  held = night.mind.held else panic("this test needs a thought")
  expect not night.can_speak() and held.stale_at == held.since + 27_000
  night.advance_to(night.train.under_way)
  expect night.can_speak()
}

test "a thought that's still fresh at the last station is overtaken, and isn't stale" {
  last = replay(late_thought_night, end_of_night).mind.spent.last()
  expect last == Spent { id: 12, leg: 3, since: 310_979, until: 314_773, ending: :overtaken }
}

test "if you never speak, only Mr. Pomfret finishes, and the quiet passenger stays quiet" {
  expect places(replay([], end_of_night)) == [15, 0, 9, 6, 0]
}

test "there's a night on which every story is finished" {
  expect places(replay(best_night, end_of_night)) == [15, 15, 15, 15, 8]
}

test "every night reaches the last station, and each story is heard word for word" (
  delays: [Delay; 24],
  jitter: u8,
) {
  presses = press_times(delays, jitter)
  night = replay(presses, max(end_of_night, presses[23]))
  expect night.is_over() and night.next is none and night.mind.held is none
  for person in passengers {
    heard = night.record.said.filter(it => it.advances(person)).map(it => it.line.phrase)
    expect heard == story(person)[..heard.size]
  }

  // No thought comes twice, and those that count as said are the ones in the transcript.
  expect Set.of(night.mind.spent.map(it => it.id)).size == night.mind.spent.size
  expect night.mind.spent.filter(it => it.ending == :said).map(it => it.until)
    == night.record.said.filter(it => it.speaker() == :you).map(it => it.end)
}

test "the frame rate makes no difference, and a rewound night is as it was" (
  delays: [Delay; 6],
  jitter: u8,
  frame: u8,
) {
  var night = Journey(), earlier = Journey()
  for at, press in press_times(delays, jitter) {
    while night.now < press { night.advance_to(min(night.now + 16 + Int(frame), press)) }
    if at == 3 and not night.presses.has(press) { earlier = night }
    night.speak()
  }

  expect night == replay(night.presses, night.now)
  expect seat_at(earlier.now, night.presses, []).journey() == earlier
}

// The silence after which someone who was cut off goes on, unless the floor is somebody else's.
fn room_for(person: Person) -> Int {
  if person == :quiet { 3200 } else { 2000 }
}

test "whenever there's room, someone who was cut off takes it" (seed: u32) {
  night = drawn_night(seed)
  said = night.record.said
  for at in 1..said.size {
    (last, next) = (said[at - 1], said[at])
    silence = next.start - last.end - (next.leg - last.leg) * 7000
    for person in passengers {
      latest = said[..at].last_where(it => it.speaker() == person) else continue
      if not latest.is_cut or not person.is_aboard(next.leg) { continue }
      if next.speaker() == person {
        expect silence >= 2000
        expect next.text() == "{person.resuming} {latest.line.phrase.text}"
      }

      if silence < room_for(person) { continue }
      if rewound(night, next.start - 1).favorite is some(other) and other != person {
        expect silence <= 3200
      } else {
        // If several were cut off, only one of them can have it.
        expect silence == room_for(person) and (next.is_resumed or next.speaker() == :you)
      }
    }
  }
}

test "whoever you answer or set off is the next to speak, unless they're shy or were cut off" (
  seed: u32,
) {
  said = drawn_night(seed).record.said
  for at, mine in said {
    :remark(_, reading) = mine.line.part else continue
    person = match reading {
      :answer(asker) => asker
      :change_of_subject(reminded) if reminded != :quiet => reminded
      else => continue
    }

    was_cut_off = said[..at].last_where(it => it.speaker() == person)?.is_cut == true
    if was_cut_off or not person.is_aboard(mine.leg) { continue }
    expect said[at + 1].speaker() == person and said[at + 1].line.part == :reply
  }
}

test "a night that gets well into the stories also ends, and going back restores it" (seed: u32) {
  night = drawn_night(seed)
  expect night.is_over() and night.now <= end_of_night
  expect ridden(night).seat().journey() == night and rewound(night, night.now) == night

  // Going back to a thought and pressing as you did before gives the same night.
  thought = night.mind.spent[Int(seed) % night.mind.spent.size]
  var again = ridden(night).seat_before(thought).journey()
  expect again == rewound(night, thought.since - 2500)
  expect again.mind.spent.all(it => it.id != thought.id)
  for press in night.presses[again.presses.size..] {
    again.advance_to(press)
    again.speak()
  }

  again.advance_to(night.now)
  expect again == night
}

test "time can pass a station at a time, as far as the last" {
  var night = replay([], 1000), stops = List<(Text, Int)>()
  for _ in 0..5 {
    night.advance_to_next_station()
    stops.push((night.train.station().title, (night.now + 50) / 100))
  }

  expect stops == [
    ("Brack", 547), ("Tarn Junction", 1300), ("Coldharbor", 2129), ("Skerry", 3295),
    ("Skerry", 3295),
  ]
}

test "a millisecond before the brakes, the next station is still that one" {
  var braking = Journey()
  for _ in 0..each(1..=4) { braking.advance_to_next_station() }
  var night = replay([], braking.now - 1)
  night.advance_to_next_station()
  expect night == braking
}

test "going straight to the next station gives the night that sitting there would" (seed: u32) {
  whole = drawn_night(seed)

  // Just after a press, it may be waiting for a last word.
  for time in [Int(seed) % whole.now] + whole.presses.map(press => press + 1) {
    var skipped = rewound(whole, time), sat = copy skipped
    skipped.advance_to_next_station()
    station = sat.train.station()
    if station == :skerry { continue }
    while sat.now < skipped.now - 1 { sat.advance_to(min(sat.now + 250, skipped.now - 1)) }
    expect sat.train.station() == station
    sat.advance_to(skipped.now)
    expect sat == skipped and Int(sat.train.station()) == Int(station) + 1
  }
}
