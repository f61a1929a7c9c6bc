// Your own head, which has room for one thought at a time.
import ../script/thoughts { thoughts }
import ./lines { has_story_left }
import ./remark { ThoughtId }
import ./route { Leg }
import ./transcript { Transcript }

// How long a thought keeps.
pub const shelf_life = 20_000

// How long after losing one thought you can have another.
const recovery = 4000

// It occurred to you on `leg`, at the time `since`. A thought is ready once you've pressed to say
// it, and are only letting someone finish.
pub data Held { id: ThoughtId, leg: Leg, since: Int, stale_at: Int, is_ready: Bool = false }

// What became of a thought. One is overtaken if it's still fresh at the last station.
pub type Ending = said | stale | overtaken

pub data Spent { id: ThoughtId, leg: Leg, since: Int, until: Int, ending: Ending }

pub data Mind { held: Held? = none, spent: List<Spent> = [] }

// From 1 when it occurs to you, down to 0.
pub fn Held.freshness(self, now: Int) -> F64 {
  (F64(@stale_at - now) / F64(shelf_life)).clamp(0.0, 1.0)
}

pub fn Mind.forget_if_stale(edit self, now: Int) {
  claim if @held is some(held) { held.is_ready or now < held.stale_at }

  if @held is some(held) and not held.is_ready and now >= held.stale_at {
    @spend(held.stale_at, :stale)
  }
}

pub fn Mind.spend(edit self, until: Int, ending: Ending) {
  claim @held is none

  held = @held.take() else return
  @spent.push(Spent { id: held.id, leg: held.leg, since: held.since, until, ending })
}

// Whether four seconds have passed since your last thought, and there's another that you could
// have.
pub spec fn Mind.is_due_a_thought(self, leg: Leg, now: Int) -> Bool {
  @held is none
    and (if @spent.last() is some(last) { now >= last.until + 4000 })
    and any id in 0..thoughts.size { @could_think(id, leg) }
}

pub spec fn Mind.could_think(self, id: Int, leg: Leg) -> Bool {
  thoughts[id].from_leg <= leg
    and thoughts[id].reminds.is_aboard(leg)
    and every gone in @spent { gone.id != id }
}

// Gives you a new thought, if you have none and have had time to recover.
pub fn Mind.wander(edit self, record: Transcript, leg: Leg, now: Int) {
  claim @held == old @held or (@held is some(held) and now < held.stale_at)
  claim if old @is_due_a_thought(leg, now) { @held?.since == now } else { @held == old @held }

  if @held is not none or (@spent.last() is some(last) and now < last.until + recovery) { return }
  id = @next_thought(record, leg) else return
  @held = Held { id, leg, since: now, stale_at: now + shelf_life }
}

// Thoughts that could still get a story told come first.
fn Mind.next_thought(self, record: Transcript, leg: Leg) -> ThoughtId? {
  claim if result is some(id) { @could_think(id, leg) }
  claim if result is none {
    every id in 0..thoughts.size { not @could_think(id, leg) }
  }

  var spare: ThoughtId? = none
  for id, thought in thoughts {
    if @spent.any(it => it.id == id) { continue }
    if leg < thought.from_leg or not thought.reminds.is_aboard(leg) { continue }
    if has_story_left(record, thought.reminds) { return id }
    if spare is none { spare = id }
  }

  spare
}

test "a thought goes stale after twenty seconds, and the next takes four more to come" {
  var mind = Mind {}
  mind.wander(Transcript(), 0, 1000)
  mind.forget_if_stale(20_999)
  expect mind.held?.id == 0
  mind.forget_if_stale(23_000)
  expect mind
    == Mind { spent: [Spent { id: 0, leg: 0, since: 1000, until: 21_000, ending: :stale }] }
  mind.wander(Transcript(), 0, 24_999)
  expect mind.held is none
  mind.wander(Transcript(), 0, 25_000)
  expect mind.held?.id == 1
}

test "you have no thoughts about people who aren't on the train" {
  var mind = Mind {}
  for minute in 0..10 {
    mind.forget_if_stale(minute * 60_000)
    mind.wander(Transcript(), 0, minute * 60_000)
  }

  expect mind.spent.map(it => it.id) == [0, 1, 2, 4, 7, 13]
}
