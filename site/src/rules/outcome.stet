// What the night came to.
import ../script/asides { asides }
import ../script/connections { Connection }
import ../script/stories { story }
import ./cast { Person, passengers }
import ./transcript { Transcript }
import ./utterance { Utterance }

// A story that broke off has the last thing that it told, if any. A question tells nothing.
pub type Fate = finished | broken_off(last_words: Text?) | untold

pub fn fate(record: Transcript, person: Person) -> Fate {
  claim (result == :finished) == (record.place(person) >= story(person).size)
  claim if person != :you {
    (result == :finished) == any said in record.said {
      said.line.speaker == person
        and not said.is_cut
        and said.line.part == :story(story(person).size - 1)
    }
  }

  claim if person != :you {
    (result == :untold) == every said in record.said {
      said.line.speaker != person or said.line.part is not :story(_)
    }
  }

  // The ending never quotes words that were cut off.
  claim if result is :broken_off(some(words)) {
    any said in record.said { said.advances(person) and said.line.phrase.text == words }
  }

  if record.place(person) >= story(person).size { return :finished }
  if not record.said.any(it => it.speaker() == person and it.line.part is :story(_)) {
    return :untold
  }

  last = record.said.last_where(
    it => it.advances(person) and it.line.phrase.cadence != :question
  )?.line.phrase.text
  :broken_off(last)
}

pub fn headline(record: Transcript) -> Text {
  claim result.ends_with("the quiet passenger never spoke.")
    == every said in record.said { said.line.speaker != :quiet }
  claim result.ends_with("the quiet passenger told hers.") == (fate(record, :quiet) == :finished)

  count = passengers.count(person => person != :quiet and fate(record, person) == :finished)
  talkers = match count {
    0 => "No talker got to the end"
    1 => "One talker of four got to the end"
    2 => "Two talkers of four got to the end"
    3 => "Three talkers of four got to the end"
    else => "All four talkers got to the end"
  }

  quiet = if fate(record, :quiet) == :finished {
    "the quiet passenger told hers"
  } else if record.said.any(it => it.speaker() == :quiet) {
    "the quiet passenger began to speak"
  } else {
    "the quiet passenger never spoke"
  }

  text = "{talkers} of a story, and {quiet}."

  // The last letter tells the three endings apart.
  prove text[text.size - 2] == quiet[quiet.size - 1]
  prove if text.ends_with("the quiet passenger never spoke.") { text[text.size - 2] == 'e' }
  prove if text.ends_with("the quiet passenger told hers.") { text[text.size - 2] == 's' }
  text
}

pub const possible_connections = Connection.all.size

// What the passengers found out from each other, in the order that they did.
pub fn connections(record: Transcript) -> List<Connection> {
  record.said.filter_map(connection_made)
}

pub fn connection_made(said: Utterance) -> Connection? {
  :aside(number) = said.line.part else return none
  if said.is_cut { none } else { asides[number].connection }
}
