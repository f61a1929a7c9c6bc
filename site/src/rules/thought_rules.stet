// What a journey promises about your thoughts. These are only for its claims, and have their own
// numbers, so that a slip in the code's constants is caught.
import ./mind { Held, Mind, Spent }
import ./train { Train }
import ./utterance { Utterance }

// When a thought goes stale: after twenty seconds, and seven more for each stop since it came.
pub spec fn deadline(since: Int, came_on: Int, leg: Int) -> Int {
  since + 20_000 + 7000 * (leg - came_on)
}

pub spec fn repeats_no_thought(mind: Mind) -> Bool {
  (if mind.held is some(held) {
    every gone in mind.spent { gone.id != held.id }
  })
    and every later in 0..mind.spent.size {
      every earlier in 0..later { mind.spent[earlier].id != mind.spent[later].id }
    }
}

// You pressed while the thought was fresh, and the phrase that you're waiting for is about to end.
pub spec fn awaits_the_last_word(held: Held, presses: [Int], next: Utterance?, now: Int) -> Bool {
  presses.last() is some(press)
    and held.since <= press < held.stale_at
    and next is some(current)
    and current.start <= press <= now
    and current.end <= press + 900
}

// A remark begins within 0.9 seconds of a press that you made while its thought was fresh.
pub spec fn was_meant(said: Utterance, spent: [Spent], presses: [Int]) -> Bool {
  if said.line.part is :remark(thought, _) {
    any gone in spent {
      gone.id == thought and gone.ending == :said and any press in presses {
        gone.since <= press < deadline(gone.since, gone.leg, said.leg)
          and press <= said.start <= press + 900
      }
    }
  }
}

pub spec fn ended_as_it_says(
  gone: Spent,
  past: [Utterance],
  next: Utterance?,
  train: Train,
) -> Bool {
  match gone.ending {
    :said =>
      (any said in past { said.says(gone.id) }) or (next is some(mine) and mine.says(gone.id))
    :stale => gone.until >= gone.since + 20_000
    :overtaken =>
      gone.until == train.arrival and gone.until < deadline(gone.since, gone.leg, train.leg)
  }
}
