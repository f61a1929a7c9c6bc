// A phrase is what's said in one breath. It's either heard whole, or cut off.

// The pitch rises on a phrase that has more to follow. It falls on the last phrase of a turn,
// whether that tells the company something or asks them.
pub type Cadence = more_to_come | statement | question

// The gist is the few words that a listener would repeat, if the phrase has any.
pub data Phrase { text: Text, gist: Text?, cadence: Cadence }

pub fn Phrase.falls(self) -> Bool { @cadence != :more_to_come }

// Reads a phrase of the script, where brackets mark the gist and the last mark gives the cadence.
pub fn Phrase.new(marked: Str) -> Phrase {
  text = marked.replace("[", "").replace("]", "")
  Phrase { text, gist: gist_of(marked), cadence: cadence_of(text) }
}

fn gist_of(marked: Str) -> Text? {
  (_, some(rest)) = marked.cut('[') else return none
  rest.cut(']').0
}

fn cadence_of(text: Str) -> Cadence {
  if text.ends_with(",") { return :more_to_come }
  if text.ends_with("?") { :question } else { :statement }
}

pub fn phrases(script: [Str]) -> List<Phrase> { script.map(marked => Phrase(marked)) }

expect Phrase("I sold [a piano] once,")
  == Phrase { text: "I sold a piano once,", gist: "a piano", cadence: :more_to_come }

expect Phrase("Who to?") == Phrase { text: "Who to?", gist: none, cadence: :question }
expect Phrase("Who to? A lighthouse.").cadence == :statement
