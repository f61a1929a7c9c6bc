// What the passengers can find out from each other. An aside shows each of these to be true.
import json { Json }
import ../rules/cast { Person }

pub table Connection | one: Person | other: Person {
  sour_note          | :pomfret    | :captain
  mother_ashore      | :teo        | :captain
  letter_traced      | :captain    | :adair
  money_back         | :quiet      | :pomfret
  wrong_note         | :quiet      | :teo
  steered_by         | :quiet      | :captain
  letter_delivered   | :quiet      | :adair
}

pub Connection is Json

// A story may get no further than the aside needs, so its sentence tells nothing from after that.
pub table finding(connection: Connection) -> Str {
  :sour_note        => "Mr. Pomfret recognized the sour note in the fog."
  :mother_ashore    => "Teo found out who brought his mother ashore."
  :letter_traced    => "The captain learned what became of a letter that she had stamped."
  :money_back       => "The keeper's daughter got her father's money back."
  :wrong_note       => "The quiet passenger learned that Teo still plays her wrong note."
  :steered_by       => "The captain met the person she had steered by."
  :letter_delivered => "The letter was delivered at last."
}

// All that you're told of one that you have yet to hear.
pub fn Connection.hint(self) -> Text {
  "Something between {@one.mention()} and {@other.mention()}."
}

expect Connection.mother_ashore.hint() == "Something between Teo and Captain Ruane."
