// One night on the train. Only two things change it: time passes, or you press to speak. Nothing
// is random, so the times of your presses decide all that happens.
import ./cast { Person }
import ./lines { has_story_left }
import ./mind { Held, Mind }
import ./remark { ThoughtId, remark }
import ./route { Leg, stop_length }
import ./thought_rules {
  awaits_the_last_word, deadline, ended_as_it_says, repeats_no_thought, was_meant,
}
import ./train { Train }
import ./transcript { Transcript, may_follow }
import ./turns { Lull }
import ./utterance { Reading, Utterance, speaking_time }

// `next` is being spoken if it has started, and otherwise it's what will break the silence.
pub type Journey {
  pub readonly now: Int = 0,
  pub readonly train: Train = Train {},
  pub readonly record: Transcript = Transcript(),
  pub readonly next: Utterance? = none,
  pub readonly favorite: Person? = none,
  pub readonly mind: Mind = Mind {},
  pub readonly presses: List<Int> = [],
}
  claim if @next is some(next) {
    may_follow(@record.said, next)
      and next.leg == @train.leg
      and not next.is_cut
      and @now <= next.end
  }
  claim if @record.said.last() is some(last) { last.end <= @now and last.leg <= @train.leg }

  // Nobody talks in a station.
  claim if @next is some(next) { @train.arrival is none and next.start >= @train.under_way }

  // Whoever you've just answered or set off has the floor.
  claim if @record.said.last() is some(last) and last.leg == @train.leg {
    if last.line.part is :remark(_, reading) {
      @favorite == turns.floor_after(@record, reading, @train.leg)
    }
  }

  // The company waits only for someone who's here with more to tell, and for 3.2 seconds at most.
  // Meanwhile the others leave the floor to them.
  claim if @train.arrival is none and @favorite is some(person) {
    person.is_aboard(@train.leg)
      and has_story_left(@record, person)
      and @record.said.last() is some(last)
      and @next is some(next)
      and next.start <= max(last.end, @train.under_way) + 3200
      and turns.leaves_the_floor(@record, next.line, person)
  }

  // Until the last station, no silence is long enough for an interrupted speaker and goes unused.
  claim if @train.arrival is none and @record.said.last() is some(last) {
    turns.uses_the_room(@record, @train.leg, max(last.end, @train.under_way), @favorite, @next)
  }

  // Nor does one go on any sooner. Time in a station isn't room.
  claim if @next is some(next) and @record.said.last() is some(last) {
    turns.waits_for_room(next, max(last.end, @train.under_way), @favorite)
  }

  // The thought that you hold is fresh, or was when you pressed to say it.
  claim if @mind.held is some(held) {
    held.since <= @now
      and held.leg <= @train.leg
      and held.stale_at == deadline(held.since, held.leg, @train.leg)
      and @train.arrival is none
      and @record.last_heard() is not none
      and @next?.line.speaker != :you
      and if held.is_ready {
        awaits_the_last_word(held, @presses, @next, @now)
      } else {
        @now < held.stale_at
      }
  }

  // Each remark is a thought that you pressed to say while it was fresh.
  claim every said in @record.said { was_meant(said, @mind.spent, @presses) }
  claim if @next is some(next) { was_meant(next, @mind.spent, @presses) }

  // No thought comes twice, and what you're told became of each is true.
  claim repeats_no_thought(@mind)
  claim every gone in @mind.spent {
    ended_as_it_says(gone, @record.said, @next, @train)
      and (gone.ending == :said or gone.until <= @now)
  }

pub fn Journey.new() -> Journey {
  var journey = Journey {}
  journey.next = turns.next_utterance(journey.record, lull_at(0, journey.train, none))
  journey
}

pub fn Journey.is_over(self) -> Bool { @train.has_arrived(@now) }

pub fn Journey.speaking(self) -> read Utterance? {
  if @next is some(next) and next.start <= @now { next } else { none }
}

// A press counts if you have a fresh thought that you haven't yet pressed to say, and the train is
// running. This goes by when the thought came, and not by the time that `can_speak` has stored.
pub spec fn Journey.press_counts(self) -> Bool {
  @mind.held is some(held)
    and not held.is_ready
    and @now < deadline(held.since, held.leg, @train.leg)
    and @train.under_way <= @now
    and @train.arrival is none
}

pub fn Journey.can_speak(self) -> Bool {
  claim result == @press_counts()

  @mind.held is some(held)
    and not held.is_ready
    and @now < held.stale_at
    and not @train.is_in_station(@now)
    and @speaking()?.line.speaker != :you
}

// How the thought was taken if you've said it, and the phrase that it followed.
pub fn Journey.remark_of(self, thought: ThoughtId) -> (Reading, Utterance)? {
  claim every gone in @mind.spent {
    if gone.id == thought { (result is not none) == (gone.ending == :said) }
  }

  said = @record.said.first_where(it => it.says(thought)) else try @next
  :remark(number, reading) = said.line.part else return none
  if number == thought { (reading, @record.said[said.line.refers_to[0]]) } else { none }
}

// Time makes no presses, takes back no words, and loses no thought without a trace, which would let
// it come again.
pub spec fn Journey.follows_from(self, earlier: Journey) -> Bool {
  @presses == earlier.presses
    and @record.said.starts_with(earlier.record.said)
    and @mind.spent.starts_with(earlier.mind.spent)
    and if earlier.mind.held is some(held) {
      (@mind.held?.id == held.id and @mind.spent.size == earlier.mind.spent.size)
        or @mind.spent.get(earlier.mind.spent.size)?.id == held.id
    }
}

// What was going to be said has been. If you were waiting for it to end, you came in as it did.
pub spec fn Journey.has_heard_out(self, earlier: Journey) -> Bool {
  at = earlier.record.said.size
  if earlier.next is some(finished) {
    @record.said.get(at) == finished
      and if earlier.mind.held is some(held) and held.is_ready {
        (@record.said.get(at + 1) else @next) is some(mine)
          and mine.says(held.id)
          and mine.start == finished.end
      }
  }
}

// Short of the last station, a thought is yours until it goes stale.
pub spec fn Journey.keeps_its_thought(self, earlier: Journey, time: Int) -> Bool {
  if earlier.mind.held is some(held) and not held.is_ready and time < held.stale_at {
    @train.arrival is not none
      or (@mind.held is some(kept)
        and kept == Held { ..held, stale_at: kept.stale_at }
        and kept.stale_at >= held.stale_at)
  }
}

// Lets time pass. The night is the same however it's cut into steps.
pub fn Journey.advance_to(edit self, time: Int) {
  claim @now == max(old @now, time) and @follows_from(old self)
  claim if old @next is some(next) and time < next.end {
    @next == next
      and @record.said == old @record.said
      and (if old @mind.held?.is_ready == true { @mind == old @mind })
  }

  claim if old @next is some(next) and next.end <= time { @has_heard_out(old self) }
  claim @keeps_its_thought(old self, time)

  while @next_event() is some(at) and at <= time {
    invariant identical(self, old self)
      or (old @now <= @now <= time
        and @has_heard_out(old self)
        and if old @next is some(next) { next.end <= time })

    @move_on(at)
  }

  @now = max(@now, time)
  @mind.forget_if_stale(@now)
}

// Lets time pass until the brakes next go on.
pub fn Journey.advance_to_next_station(edit self) {
  claim if old @train.arrival is none {
    @train.is_braking_after(old @train, @now)
  } else {
    identical(self, old self)
  }

  // You miss no station, and nothing that's said after it.
  claim Int(@train.station()) <= Int(old @train.station()) + 1
  claim @train.is_in_station(@now) and @speaking() is none

  claim @now >= old @now and @follows_from(old self) and @has_heard_out(old self)

  train = @train
  while @train == train and @next_event() is some(at) {
    invariant identical(self, old self) or (old @now <= @now and @has_heard_out(old self))

    @move_on(at)
  }
}

// If someone's pitch is falling, you let them finish. At any other point you cut them off.
pub fn Journey.speak(edit self) {
  spec is_falling = old @next is some(heard)
    and heard.start <= old @now
    and heard.line.phrase.cadence != :more_to_come
    and heard.end - old @now <= 900
  claim if not old @press_counts() { identical(self, old self) }
  claim if old @press_counts() { @presses == old @presses + [old @now] and @now == old @now }
  claim if old @press_counts() and old @next is some(current) and current.start <= old @now {
    if is_falling {
      @record.said == old @record.said and @next == old @next
    } else {
      @record.said == old @record.said + [Utterance { ..current, end: old @now, is_cut: true }]
    }
  }

  // Unless you're letting someone finish, you're heard at once.
  claim if old @press_counts() and old @mind.held is some(thought) {
    if is_falling {
      @mind.held == Held { ..thought, is_ready: true }
    } else {
      @next is some(mine)
        and mine.line.speaker == :you
        and mine.says(thought.id)
        and mine.start == old @now
    }
  }

  // Speaking into a silence cuts nobody off.
  claim if old @speaking() is none { @record.said == old @record.said }

  if not @can_speak() { return }
  @presses.push(@now)
  if @next is some(current) and current.start <= @now {
    if current.is_finishing(@now) {
      if edit @mind.held is some(held) { held.is_ready = true }
      return
    }

    @record.add(Utterance { ..current, end: @now, is_cut: true })
  }

  @next = begin_remark(edit @mind, @record, @train.leg, @now)
}

pub fn replay(presses: [Int], until: Int) -> Journey {
  var journey = Journey()
  for press in presses {
    journey.advance_to(press)
    journey.speak()
  }

  journey.advance_to(until)
  journey
}

// When the next phrase ends. If nobody has anything left to say, it's when the train is due.
fn Journey.next_event(self) -> Int? {
  if @next is some(next) { return next.end }
  if @train.arrival is none { max(@now, @train.due()) } else { none }
}

fn lull_at(now: Int, train: Train, favorite: Person?) -> Lull {
  Lull { leg: train.leg, since: max(now, train.under_way), favorite }
}

// Until this has chosen what comes next, the journey's claims don't hold, so its helpers take only
// the parts that they need.
fn Journey.move_on(edit self, now: Int) {
  proved require @next_event() == now

  claim @now == now and @follows_from(old self) and @has_heard_out(old self)
  claim @keeps_its_thought(old self, now)

  // If you're due a thought, it comes as someone finishes a phrase, unless the train then stops.
  claim if old @next is some(finished) and finished.line.speaker != :you and @train == old @train {
    not @mind.is_due_a_thought(@train.leg, now)
  }

  @now = now
  @mind.forget_if_stale(now)
  if @next.take() is some(finished) {
    @record.add(finished)
    @favorite = turns.next_favorite(@record, @favorite, @train.leg)
  }

  if @mind.held?.is_ready == true {
    @next = begin_remark(edit @mind, @record, @train.leg, now)
    return
  }

  // A station waits for the end of a turn, so the train may be a few seconds late.
  lull = lull_at(now, @train, @favorite)
  @next = turns.next_utterance(@record, lull)
  if now < @train.due() or (@next is some(next) and turns.is_pressing(next, lull)) {
    if @record.last_heard() == @record.said.size - 1 { @mind.wander(@record, @train.leg, now) }
    return
  }

  @next = none
  @train.stop(now)
  if @train.arrival is not none { return @mind.spend(now, :overtaken) }

  // You can't speak over the doors, so a thought keeps until they're shut.
  if edit @mind.held is some(held) { held.stale_at += stop_length }
  if @favorite is some(person) and not person.is_aboard(@train.leg) { @favorite = none }
  @next = turns.next_utterance(@record, lull_at(now, @train, @favorite))
}

fn begin_remark(edit mind: Mind, record: Transcript, leg: Leg, now: Int) -> Utterance {
  proved require record.last_heard() is not none
  proved require record.said.last() is some(last) and last.end <= now and last.leg <= leg
  proved require mind.held is some(mine) and every said in record.said { not said.says(mine.id) }
  claim may_follow(record.said, result) and result.line.speaker == :you and result.start == now

  held = mind.held else panic("you speak only when you have a thought")
  line = remark(record, held.id, leg) else panic("a thought comes only after a phrase")
  end = now + speaking_time(line, false)
  mind.spend(end, :said)
  Utterance { line, leg, start: now, end }
}
