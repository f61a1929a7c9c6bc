// Why a good remark toward the quiet passenger can come to nothing.
import ./journey { Journey }
import ./remark { ThoughtId }
import ./utterance { Line, Part }

// Whether the thought gave her the floor before she had begun her story, and Mr. Pomfret has since
// got in ahead of her. She keeps the floor through an aside, even one of his.
pub fn was_thwarted(journey: Journey, thought: ThoughtId) -> Bool {
  said = journey.record.said
  toward_her = Part.remark(thought, :change_of_subject(:quiet))
  at = said.find_where(it => it.line.part == toward_her) else return false
  if said[..at].any(it => it.advances(:quiet)) { return false }
  if said[at + 1..].first_where(it => it.line.part is not :aside(_)) is some(next) {
    return is_his_turn(next.line)
  }

  is_getting_in_ahead(journey)
}

// Whether he's taking a turn just now, though the company was waiting for her.
pub fn is_getting_in_ahead(journey: Journey) -> Bool {
  journey.favorite == :quiet and journey.speaking() is some(current) and is_his_turn(current.line)
}

fn is_his_turn(line: Line) -> Bool { line.speaker == :pomfret and line.part is not :aside(_) }
