import ../rules/journey { replay }
import ../rules/nights { drawn_night, end_of_night }
import ../rules/utterance { Line, Part }
import ./stories { story }

// Your last remark, the phrase that it followed, and the two lines that came next.
data Exchange { heard: Line, remark: Line, reply: Line, next: Line }

fn last_exchange(presses: [Int]) -> Exchange {
  said = replay(presses, end_of_night).record.said.map(it => it.line)
  at = said.find_last_where(line => line.speaker == :you) else panic("you never spoke")
  heard = said[said[at].refers_to[0]]
  Exchange { heard, remark: said[at], reply: said[at + 1], next: said[at + 2] }
}

fn Exchange.is_an_answer_to(self, person: Person) -> Bool {
  @remark.part is :remark(_, :answer(asker))
    and asker == person
    and @reply.speaker == person
    and @reply.part == :reply
}

fn begins_story(line: Line, person: Person) -> Bool {
  line.speaker == person and line.part == Part.story(0)
}

test "answered after his small talk, Teo doesn't reply as if you'd heard about the audition" {
  exchange = last_exchange([17_500])
  expect exchange.heard.phrase.text == "it's got a ticket and everything, honest."
  expect exchange.is_an_answer_to(:teo) and begins_story(exchange.next, :teo)
  expect exchange.reply.phrase.text != "This was more like the four hundredth."
}

test "answered after her greeting, the captain doesn't reply as if you'd heard about the fog" {
  exchange = last_exchange([12_300, 28_900, 68_800])
  expect exchange.heard.phrase.text == "Evening. Shift those feet, somebody."
  expect exchange.remark.phrase.text == "Worse things happen at sea."
  expect exchange.is_an_answer_to(:captain) and begins_story(exchange.next, :captain)
  expect exchange.reply.phrase.text != "This was at sea. Do keep up."
}

test "answered with the same thought in the middle of her story, she does" {
  exchange = last_exchange([9300, 76_000])
  expect exchange.heard.phrase.text == "when the fog came down and the foghorn died."
  expect exchange.remark.phrase.text == "Worse things happen at sea."
  expect exchange.is_an_answer_to(:captain)
  expect exchange.reply.phrase.text == "This was at sea. Do keep up."
}

test "answered after her greeting, Mrs. Adair doesn't reply as if you'd heard about the letter" {
  exchange = last_exchange([6800, 81_500, 145_500])
  expect exchange.heard.phrase.text == "Is this seat free? Oh, lovely, it's warm."
  expect exchange.remark.phrase.text == "I'd want it in writing."
  expect exchange.is_an_answer_to(:adair)
  expect exchange.reply.phrase.text != "It is in writing, dear. That's the difficulty."
}

test "a reply leans on the speaker's story just when you answered a phrase of it" (seed: u32) {
  said = drawn_night(seed).record.said.map(it => it.line)
  for reply in said.filter(line => line.part == :reply) {
    remark = said[reply.refers_to[0]]
    :remark(number, reading) = remark.part else panic("a reply lists the remark first")
    heard = said[remark.refers_to[0]].phrase
    is_in_story = reading == :answer(reply.speaker) and story(reply.speaker).has(heard)
    leaning = thoughts[number].story_reply_by(reply.speaker) else continue
    expect reply.phrase.text.contains(leaning) == is_in_story
  }
}
