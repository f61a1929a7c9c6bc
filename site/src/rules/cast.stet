// The six people in the compartment.
import json { Json }
import ./route { Leg }

// `boards` and `leaves` are stations' numbers, and `beat` is how long a syllable takes.
pub table Person | title: Str      | boards: Int | leaves: Int | beat: Int | resuming: Str {
  pomfret        | "Mr. Pomfret"   | 0           | 4           | 205       | "As I was saying…"
  teo            | "Teo"           | 0           | 3           | 195       | "Um, so, anyway…"
  captain        | "Captain Ruane" | 1           | 4           | 220       | "If I may…"
  adair          | "Mrs. Adair"    | 2           | 4           | 200       | "Where was I?"
  quiet          | "The quiet one" | 0           | 4           | 240       | "I was only saying…"
  you            | "You"           | 0           | 4           | 200       | ""
}

pub Person is Json

pub const passengers: List<Person> = [:pomfret, :teo, :captain, :adair, :quiet]

// What they're called in the middle of a sentence.
pub fn Person.mention(self) -> Str {
  if self == :quiet { "the quiet one" } else { @title }
}

pub fn Person.is_aboard(self, leg: Leg) -> Bool { @boards <= leg < @leaves }

expect passengers.filter(person => person.is_aboard(0)) == [:pomfret, :teo, :quiet]
expect passengers.all(person => person.is_aboard(2))
expect not Person.teo.is_aboard(3)
