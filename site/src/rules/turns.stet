// Who speaks next. Everyone with something to say waits for a silence of a certain length, and
// whoever needs the shortest gets the floor.
import ./cast { Person, passengers }
import ./lines { has_story_left, is_sayable }
import ./route { Leg }
import ./transcript { Transcript, is_waiting, may_follow, room }
import ./utterance { Line, Reading, Utterance, breath_length, speaking_time }

// `wait` is the silence that someone needs to begin their story unasked, and `rest` is how long
// they then leave it before they offer more. Likewise for their small talk.
table Manner | wait: Int | rest: Int | chat_wait: Int | chat_rest: Int {
  pushy      | 750       | 45_000    | 1000           | 0
  brisk      | 850       | 40_000    | 1200           | 30_000
  nervous    | 1500      | 10_000    | 1250           | 35_000
  shy        | 3200      | 0         | 3200           | 0
}

table manner(person: Person) -> Manner {
  :pomfret           => :pushy
  :captain or :adair => :brisk
  :teo               => :nervous
  :quiet or :you     => :shy
}

const reply_wait = 300
const aside_wait = 650
const favorite_wait = 900

// Once she has begun, the quiet passenger needs less of a silence to go on.
const emboldened_wait = 1900

// A talker who meant to rest can bear a silence this long, which is not quite enough for her.
const reluctant_wait = 2500

// One whose question went unanswered goes on only when the small talk has run out.
const discouraged_wait = 2900

// Whoever made the last small talk gives the others this much of a chance.
const winded_wait = 400

// How much longer everyone waits while the floor is somebody else's.
const holding_back = 3000

// A silence begins at `since`. The favorite is whoever the company is waiting to hear from.
pub data Lull { leg: Leg, since: Int, favorite: Person? }

data Bid { line: Line, wait: Int, is_resumed: Bool = false }

pub spec fn is_in_order(record: Transcript, lull: Lull, next: Utterance) -> Bool {
  may_follow(record.said, next)
    and next.line.speaker != :you
    and next.leg == lull.leg
    and next.start >= lull.since
    and not next.is_cut
}

// The silence after which someone who was cut off goes on.
pub spec fn patience(person: Person, favorite: Person?) -> Int {
  (if person == :quiet { 3200 } else { 2000 })
    + (if favorite is some(other) and other != person { 3000 } else { 0 })
}

// If anyone aboard was cut off, the silence that began at `since` lasts no longer than their
// patience. If it lasts that long, it's broken by someone who was cut off, or by you.
pub spec fn uses_the_room(
  record: Transcript,
  leg: Leg,
  since: Int,
  favorite: Person?,
  planned: Utterance?,
) -> Bool {
  every person: Person {
    if person.is_aboard(leg) and is_waiting(record.said, person) {
      planned is some(next) and comes_in_by(next, since + patience(person, favorite))
    }
  }
}

pub spec fn comes_in_by(next: Utterance, time: Int) -> Bool {
  next.start < time or (next.start == time and (next.is_resumed or next.line.speaker == :you))
}

// Nobody who was cut off goes on until the silence that began at `since` has lasted their patience.
pub spec fn waits_for_room(next: Utterance, since: Int, favorite: Person?) -> Bool {
  if next.is_resumed { next.start >= since + patience(next.line.speaker, favorite) }
}

// While the company waits for someone, another passenger may only reply to you, make an aside or
// finish a turn. But Mr. Pomfret may get in ahead of the quiet passenger, if she has yet to begin
// her story and he to finish his.
pub spec fn leaves_the_floor(record: Transcript, line: Line, awaited: Person) -> Bool {
  if line.speaker == awaited or line.speaker == :you { return true }
  if is_waiting(record.said, line.speaker) { return false }
  line.part is :reply | :aside(_)
    or (record.said.last() is some(last)
      and last.line.speaker == line.speaker
      and last.line.phrase.cadence == :more_to_come)
    or (line.speaker == :pomfret
      and awaited == :quiet
      and record.place(:quiet) == 0
      and has_story_left(record, :pomfret))
}

// What will be said next, unless you speak first.
pub fn next_utterance(record: Transcript, lull: Lull) -> Utterance? {
  proved require if record.said.last() is some(last) {
    last.end <= lull.since and last.leg <= lull.leg
  }

  claim if result is some(next) { is_in_order(record, lull, next) }
  claim uses_the_room(record, lull.leg, lull.since, lull.favorite, result)
  claim if result is some(next) { waits_for_room(next, lull.since, lull.favorite) }
  claim if lull.favorite is some(person)
      and person.is_aboard(lull.leg)
      and has_story_left(record, person) {
    result is some(next)
      and next.start <= lull.since + 3200
      and leaves_the_floor(record, next.line, person)
  }

  var first: Utterance? = none
  for person in passengers {
    if not person.is_aboard(lull.leg) { continue }
    next = scheduled(bid(record, person, lull) else continue, lull)
    if first is none or next.start < (first?.start else 0) { first = next }
  }

  first
}

// Whether it follows on so closely that even a station has to wait for it.
pub fn is_pressing(next: Utterance, lull: Lull) -> Bool { next.start - lull.since <= aside_wait }

fn scheduled(offer: Bid, lull: Lull) -> Utterance {
  start = lull.since + offer.wait
  breath = if offer.wait == 0 { breath_length } else { 0 }
  end = start + breath + speaking_time(offer.line, offer.is_resumed)
  Utterance { line: offer.line, leg: lull.leg, start, end, breath, is_resumed: offer.is_resumed }
}

fn bid(record: Transcript, person: Person, lull: Lull) -> Bid? {
  proved require person != :you
  claim if result is some(offer) { is_sayable(record, person, offer.line) and offer.wait >= 0 }
  claim if record.unfinished_line(person) is some(line) {
    result is some(offer) and offer.line == line and offer.wait >= room
  }

  claim if result is some(offer) { offer.is_resumed == is_waiting(record.said, person) }
  claim if is_waiting(record.said, person) { result?.wait == patience(person, lull.favorite) }

  claim if lull.favorite == person and has_story_left(record, person) {
    result is some(offer) and offer.wait <= 3200
  }

  claim if lull.favorite is some(awaited) and result is some(offer) and offer.wait <= 3200 {
    leaves_the_floor(record, offer.line, awaited)
  }

  // No new line ties with one that's being resumed, since it might win.
  claim if result is some(offer) and not offer.is_resumed {
    every other in passengers {
      other == person or offer.wait != patience(other, lull.favorite)
    }
  }

  deference = if holds_back(record, person, lull.favorite) { holding_back } else { 0 }
  if record.unfinished_line(person) is some(line) {
    return Bid { line, wait: max(room, manner(person).wait) + deference, is_resumed: true }
  }

  if continuation(record, person) is some(line) { return Bid { line, wait: 0 } }
  if lines.reply(record, person) is some(line) {
    // The talkers take it in turns to be the quickest.
    return Bid { line, wait: reply_wait + 10 * ((record.said.size + Int(person)) % 4) }
  }

  if lines.next_aside(record, person) is some(line) { return Bid { line, wait: aside_wait } }
  offer = try new_turn(record, person, lull)
  Bid { ..offer, wait: offer.wait + deference }
}

// The rest of a turn that the person is in the middle of.
fn continuation(record: Transcript, person: Person) -> Line? {
  last = try record.said.last()
  if last.speaker() != person or last.line.phrase.falls() { return none }
  if last.line.part is :story(_) { return lines.next_of_story(record, person) }
  lines.next_small_talk(record, person)
}

// More of the person's story or some small talk, whichever they'd come out with sooner.
fn new_turn(record: Transcript, person: Person, lull: Lull) -> Bid? {
  telling = lines.next_of_story(record, person)
    .map(line => Bid { line, wait: story_wait(record, person, lull) })
  chat = lines.next_small_talk(record, person) else return telling
  wait = small_talk_wait(record, person, lull)
  if telling is some(offer) and offer.wait <= wait { offer } else { Bid { line: chat, wait } }
}

fn story_wait(record: Transcript, person: Person, lull: Lull) -> Int {
  if person == :quiet {
    return if record.place(person) > 0 and lull.favorite == person {
      emboldened_wait
    } else {
      manner(person).wait
    }
  }

  if lull.favorite == person { return favorite_wait }
  if is_discouraged(record, person) { return discouraged_wait }
  last = record.said.last_where(it => it.advances(person))?.end
  if has_rested(last, manner(person).rest, lull) { manner(person).wait } else { reluctant_wait }
}

// A story that has stopped at a question needs someone to show an interest. Mr. Pomfret's doesn't.
pub fn is_discouraged(record: Transcript, person: Person) -> Bool {
  person != :pomfret
    and record.said.last_where(it => it.advances(person))?.line.phrase.cadence == :question
}

fn small_talk_wait(record: Transcript, person: Person, lull: Lull) -> Int {
  last =
    record.said.last_where(it => it.speaker() == person and it.line.part is :small_talk(_))?.end
  if not has_rested(last, manner(person).chat_rest, lull) { return reluctant_wait }
  is_winded = record.said.last()?.line.speaker == person
  manner(person).chat_wait + (if is_winded { winded_wait } else { 0 })
}

fn has_rested(last: Int?, rest: Int, lull: Lull) -> Bool {
  stopped_at = last else return true
  lull.since - stopped_at >= rest
}

// Everyone waits for the favorite, except that Mr. Pomfret doesn't notice the quiet passenger
// drawing breath unless he has told his own story, or is waiting for room himself.
fn holds_back(record: Transcript, person: Person, favorite: Person?) -> Bool {
  awaited = favorite else return false
  is_oblivious = person == :pomfret
    and awaited == :quiet
    and record.place(:quiet) == 0
    and has_story_left(record, person)
    and record.unfinished_line(person) is none
  awaited != person and not is_oblivious
}

// A remark gives the floor to whoever you answered or set off, if they're here with more to tell.
pub spec fn floor_after(record: Transcript, reading: Reading, leg: Leg) -> Person? {
  match reading {
    :answer(person) | :change_of_subject(person) => if person.is_aboard(leg)
        and has_story_left(record, person) {
      person
    } else {
      none
    }
    :interruption(_) => none
  }
}

// Whom the company is waiting for, once the last thing in the transcript has been said. You can
// give someone the floor, and they keep it until they ask a question or finish their story.
pub fn next_favorite(record: Transcript, favorite: Person?, leg: Leg) -> Person? {
  claim if result is some(person) { person.is_aboard(leg) and has_story_left(record, person) }
  claim if record.said.last()?.line.part is some(:remark(_, reading)) {
    result == floor_after(record, reading, leg)
  }

  // Only the quiet passenger gets the floor without a remark of yours.
  claim if result is some(person)
      and record.said.last() is some(latest)
      and latest.line.part is not :remark(_, _) {
    person == favorite or (person == :quiet and latest.line.speaker == :quiet)
  }

  last = try record.said.last()
  awaited = match last.line.part {
    :remark(_, :answer(person)) | :remark(_, :change_of_subject(person)) => person
    :story(_) if last.speaker() == :quiet => Person.quiet
    :story(_) if last.speaker() == favorite and last.line.phrase.cadence != :question =>
      last.speaker()
    :small_talk(_) if last.speaker() == favorite => last.speaker()
    :reply | :aside(_) => try favorite
    else => return none
  }

  if awaited.is_aboard(leg) and has_story_left(record, awaited) { awaited } else { none }
}
