// A connection's sentence may use only words that had been said by the time that it was made.
import ../rules/cast { passengers }
import ../rules/nights { drawn_night }
import ../rules/outcome { connection_made }
import ../rules/wording { words_in }
import ./asides { Aside, asides }
import ./stories { story }

// The narrator's own words, which tell nothing of any story.
const plain: List<Text> = [
  "a", "at", "back", "became", "brought", "found", "got", "had", "her", "his", "in", "last",
  "learned", "met", "of", "out", "person", "plays", "recognized", "she", "that", "the", "was",
  "what", "who",
]

const names: List<Text> = ["mr", "pomfret", "teo", "captain", "quiet", "passenger"]

// The narrator's word for something, and the words from which it can be gathered.
const paraphrases: List<(Text, Text)> = [
  ("ashore", "I landed"),
  ("daughter", "his little girl"),
  ("father's", "Father"),
  ("keeper's", "the keeper"),
  ("mother", "my mum"),
  ("stamped", "I licked that stamp"),
]

fn unsaid_words(connection: Connection, said: [Text]) -> List<Text> {
  all = said.join(" ")
  known =
    plain + names + words_in(all) + paraphrases.filter(it => all.contains(it.1)).map(it => it.0)
  words_in(finding(connection)).filter(word => not known.has(word))
}

// A story is heard in order, so a phrase that an aside needs comes with all those before it.
fn surely_said(aside: Aside) -> List<Text> {
  var said: List<Text> = [aside.phrase.text]
  for person in passengers {
    texts = story(person).map(it => it.text)
    last =
      texts.find_last_where(text => aside.needs.any(words => text.contains(words))) else continue
    said.extend(texts[..last + 1])
  }

  said
}

test "each connection's sentence has only words that must have been said before its aside ends" {
  var found = List<(Connection, List<Text>)>()
  for aside in asides {
    connection = aside.connection else continue
    found.push((connection, unsaid_words(connection, surely_said(aside))))
  }

  expect found.size == Connection.all.size and found.filter(it => not it.1.is_empty()) == []
}

test "on any night, a connection's sentence has only words that were said to their end" (
  seed: u32,
) {
  var said = List<Text>()
  for it in drawn_night(seed).record.said {
    if not it.is_cut { said.push(it.text()) }
    if connection_made(it) is some(connection) { expect unsaid_words(connection, said) == [] }
  }
}
