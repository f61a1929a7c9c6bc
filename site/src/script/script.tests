// These proofread the script for the slips that would spoil a conversation without breaking it.
import ../rules/cast { passengers }
import ./asides { asides }
import ./connections { Connection }
import ./epilogues { epilogue, lead }
import ./small_talk { small_talk }
import ./stories { story }
import ./thoughts { thoughts }

test "nobody runs out of words with the pitch still rising" {
  for person in passengers {
    expect story(person).last()?.cadence == :statement
    expect small_talk(person).last()?.cadence != :more_to_come
  }

  expect asides.all(aside => aside.phrase.cadence == :statement)
}

test "the words that an aside needs are in exactly one phrase" {
  var texts = asides.map(aside => aside.phrase.text)
  for person in passengers {
    texts.append(story(person).map(phrase => phrase.text))
    texts.append(small_talk(person).map(phrase => phrase.text))
  }

  for aside in asides {
    for words in aside.needs {
      expect (words, texts.count(it => it.contains(words))) == (words, 1)
    }
  }
}

test "every thought has a reply from each talker, and from whoever it reminds" {
  for thought in thoughts {
    for person in passengers {
      if person == :quiet and thought.reminds != :quiet { continue }
      expect thought.reply_by(person)?.ends_with(".") == true
      expect thought.story_reply_by(person)?.ends_with(".") != false
    }

    expect (thought.pickup is none) == (thought.reminds == :quiet)
  }
}

test "the quiet passenger asks no questions, since she has no replies to most answers" {
  expect story(:quiet).all(phrase => phrase.cadence != :question)
}

test "each connection is made by one aside, which one of its two people says" {
  for connection in Connection.all {
    speakers = asides.filter(aside => aside.connection == connection).map(aside => aside.speaker)
    expect speakers == [connection.one] or speakers == [connection.other]
  }
}

test "the notebook's hints have no story's title, and none of its gists" {
  hints = passengers.map(person => lead(person)).join(" ").lower_ascii()
  for person in passengers {
    telling = story(person).filter_map(phrase => phrase.gist) + [epilogue(person).title]
    expect telling.filter(words => hints.contains(words.lower_ascii())) == []
  }
}
