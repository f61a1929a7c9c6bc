// What the night came to.
import ../script/asides { asides }
import ../script/stories { story }
import ./cast { Person, passengers }
import ./transcript { Transcript }

// A story that broke off has the last thing that it told, if any. A question tells nothing.
pub type Fate = finished | broken_off(last_words: Text?) | untold

pub fn fate(record: Transcript, person: Person) -> Fate {
  claim (result == :finished) == (record.place(person) >= story(person).size)

  if record.place(person) >= story(person).size { return :finished }
  if not record.said.any(it => it.speaker() == person and it.line.part is :story(_)) {
    return :untold
  }

  last = record.said.last_where(
    it => it.advances(person) and it.line.phrase.cadence != :question
  )?.line.phrase.text
  :broken_off(last)
}

pub fn headline(record: Transcript) -> Text {
  count = passengers.count(person => person != :quiet and fate(record, person) == :finished)
  talkers = match count {
    0 => "No talker got to the end"
    1 => "One talker of four got to the end"
    2 => "Two talkers of four got to the end"
    3 => "Three talkers of four got to the end"
    else => "All four talkers got to the end"
  }

  quiet = match fate(record, :quiet) {
    :finished => "the quiet passenger told hers"
    :broken_off(_) => "the quiet passenger began to speak"
    :untold => "the quiet passenger never spoke"
  }

  "{talkers} of a story, and {quiet}."
}

pub const possible_connections = asides.count(aside => aside.connection is not none)

// What the passengers found out from each other, in the order that they did.
pub fn connections(record: Transcript) -> List<Text> {
  record.said.filter_map(said => {
    :aside(number) = said.line.part else return none
    if said.is_cut { none } else { asides[number].connection }
  })
}
