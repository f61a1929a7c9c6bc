// The parts of a night that you slept through. A journey knows nothing of them, so they can't
// change what happens in it.
import json { Json }

// What ended just as you dozed off was heard, and what ended just as you woke wasn't.
pub data Doze { from: Int, until: Int }
pub Doze is Json

pub fn was_awake(dozes: [Doze], time: Int) -> Bool {
  dozes.all(doze => time <= doze.from or doze.until < time)
}

// Going back into a doze wakes you there. What you had missed by then stays missed.
pub fn dozes_before(dozes: [Doze], time: Int) -> List<Doze> {
  claim every moment: Int {
    was_awake(result, moment) == (moment > time or was_awake(dozes, moment))
  }

  dozes.filter(doze => doze.from < time).map(doze => Doze { ..doze, until: min(doze.until, time) })
}

test "you're awake as you doze off, and not until after you wake" {
  expect [10, 11, 20, 21].map(time => was_awake([Doze { from: 10, until: 20 }], time))
    == [true, false, false, true]
}

test "going back keeps an earlier doze, cuts one short and drops a later one" {
  dozes = [Doze { from: 1, until: 5 }, Doze { from: 10, until: 20 }, Doze { from: 20, until: 30 }]
  expect dozes_before(dozes, 15) == [Doze { from: 1, until: 5 }, Doze { from: 10, until: 15 }]
}
