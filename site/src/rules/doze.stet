// The parts of a night that you slept through. A journey knows nothing of them, so they can't
// change what happens in it.
import json { Json }
import ./journey { Journey }
import ./route { Station }

// What ended just as you dozed off was heard, and what ended just as you woke wasn't.
pub data Doze { from: Int, until: Int }
pub Doze is Json

// `shown` is the last station that the page had shown the train reaching. If the brakes have gone
// on since, you're already where you meant to wake.
pub fn doze_off(edit night: Journey, shown: Station) -> Doze {
  claim result == Doze { from: old night.now, until: night.now }
  claim night.follows_from(old night)
  claim if old night.train.station() == shown and shown != :skerry {
    night.train.is_braking_after(old night.train, night.now) and night.has_heard_out(old night)
  } else {
    identical(night, old night)
  }

  // It never carries you past the station after the one that you saw.
  claim night.now == old night.now or Int(night.train.station()) == Int(shown) + 1

  from = night.now
  if night.train.station() == shown { night.advance_to_next_station() }
  Doze { from, until: night.now }
}

pub fn was_awake(dozes: [Doze], time: Int) -> Bool {
  dozes.all(doze => time <= doze.from or doze.until < time)
}

// Going back into a doze wakes you there. What you had missed by then stays missed.
pub fn dozes_before(dozes: [Doze], time: Int) -> List<Doze> {
  claim every moment: Int {
    was_awake(result, moment) == (moment > time or was_awake(dozes, moment))
  }

  dozes.filter(doze => doze.from < time).map(doze => Doze { ..doze, until: min(doze.until, time) })
}

test "if the brakes went on just before the press, a doze goes on only if you'd been shown that" {
  (shown, until) = each((Station.marlow_cross, 54_750), (Station.brack, 129_993))
  var night = journey.replay([], 54_750)
  expect doze_off(edit night, shown) == Doze { from: 54_750, until }
}

test "you're awake as you doze off, and not until after you wake" {
  expect [10, 11, 20, 21].map(time => was_awake([Doze { from: 10, until: 20 }], time))
    == [true, false, false, true]
}

test "going back keeps an earlier doze, cuts one short and drops a later one" {
  dozes = [Doze { from: 1, until: 5 }, Doze { from: 10, until: 20 }, Doze { from: 20, until: 30 }]
  expect dozes_before(dozes, 15) == [Doze { from: 1, until: 5 }, Doze { from: 10, until: 15 }]
}
