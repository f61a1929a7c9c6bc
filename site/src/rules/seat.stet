// A moment in a night, small enough to keep. Nothing is random, so the presses give back the rest.
import json { Json }
import ./journey { Journey, replay }
import ./mind { Mind }

// Going back to a thought gives you this long to find your bearings.
pub const run_up = 2500

pub data Seat { presses: List<Int>, at: Int }
pub Seat is Json

pub fn Seat.night(self) -> Journey { replay(@presses, @at) }

// Just before the last thought that had come by that time, with only the presses before then.
pub fn seat_before_last_thought(journey: Journey, by_time: Int) -> Seat {
  claim is_last_thought(journey.mind, result.at + 2500, by_time)
  claim result.presses == journey.presses.filter(press => press < result.at)

  var times = journey.mind.spent.map(gone => gone.since)
  if journey.mind.held is some(held) { times.push(held.since) }
  since = times.filter(time => time <= by_time).max()
    else panic("a thought comes as the night's first phrase ends")
  at = since - run_up
  Seat { presses: journey.presses.filter(press => press < at), at }
}

// Whether a thought came at `since`, and no later one had by `by_time`.
pub spec fn is_last_thought(mind: Mind, since: Int, by_time: Int) -> Bool {
  since <= by_time
    and (mind.held?.since == since or any gone in mind.spent { gone.since == since })
    and (if mind.held is some(held) { held.since <= since or held.since > by_time })
    and every gone in mind.spent { gone.since <= since or gone.since > by_time }
}
