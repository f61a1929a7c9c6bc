// A moment in a night, small enough to keep. Nothing is random, so the presses give back the rest.
// The dozes say which of that you didn't hear.
import json { Json }
import ./doze { Doze, dozes_before, was_awake }
import ./journey { Journey, replay }
import ./mind { Mind }

// Going back to a thought or a phrase gives you this long to find your bearings.
pub const run_up = 2500

pub data Seat { presses: List<Int>, at: Int, dozes: List<Doze> = [] }
pub Seat is Json

pub const start_of_night = Seat { presses: [], at: 0 }

pub fn Seat.journey(self) -> Journey { replay(@presses, @at) }

// The night as it was at that time.
pub fn seat_at(at: Int, presses: [Int], dozes: [Doze]) -> Seat {
  claim result.at == at and result.presses == presses.filter(press => press < at)
  claim result.keeps_the_dozes(dozes)

  Seat { presses: presses.filter(press => press < at), at, dozes: dozes_before(dozes, at) }
}

// Just before a phrase that began at `start`. It drops no press that the phrase could depend on.
pub fn Seat.leading_to(self, start: Int) -> Seat {
  claim result.leads_to(start, self)

  presses = @presses.filter(press => press < start)
  at = if presses.max() is some(last) { max(start - run_up, last + 1) } else { start - run_up }
  Seat { presses, at, dozes: dozes_before(@dozes, at) }
}

// It's 2.5 seconds before `start`, or just after the last press before that if that's later. It has
// every press that the later seat had before `start`, and no others.
pub spec fn Seat.leads_to(self, start: Int, later: Seat) -> Bool {
  start - 2500 <= @at <= start
    and (@at == start - 2500 or @presses.has(@at - 1))
    and (every press in @presses { press < @at })
    and @presses == later.presses.filter(press => press < start)
    and @keeps_the_dozes(later.dozes)
}

// Just before the last thought that had come by that time, with only the presses before then.
pub fn seat_before_last_thought(journey: Journey, dozes: [Doze], by_time: Int) -> Seat {
  claim is_last_thought(journey.mind, result.at + 2500, by_time)
  claim result.presses == journey.presses.filter(press => press < result.at)
  claim result.keeps_the_dozes(dozes)

  var times = journey.mind.spent.map(gone => gone.since)
  if journey.mind.held is some(held) { times.push(held.since) }
  since = times.filter(time => time <= by_time).max()
    else panic("a thought comes as the night's first phrase ends")
  seat_at(since - run_up, journey.presses, dozes)
}

// Up to this seat you were asleep just when you had been, and after it you're awake.
pub spec fn Seat.keeps_the_dozes(self, dozes: [Doze]) -> Bool {
  every time: Int {
    was_awake(@dozes, time) == (time > @at or was_awake(dozes, time))
  }
}

// Whether a thought came at `since`, and no later one had by `by_time`.
pub spec fn is_last_thought(mind: Mind, since: Int, by_time: Int) -> Bool {
  since <= by_time
    and (mind.held?.since == since or any gone in mind.spent { gone.since == since })
    and (if mind.held is some(held) { held.since <= since or held.since > by_time })
    and every gone in mind.spent { gone.since <= since or gone.since > by_time }
}
