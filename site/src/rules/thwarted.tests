import ./journey { replay }
import ./lines { has_story_left }
import ./nights { best_night, drawn_night, end_of_night, thwarted_night }

fn thwarted(night: Journey) -> List<Int> {
  night.mind.spent.map(it => Int(it.id)).filter(id => was_thwarted(night, id))
}

test "a remark toward the quiet passenger is thwarted from Mr. Pomfret's first word" {
  expect thwarted(replay(thwarted_night, 248_319)) == []
  expect thwarted(replay(thwarted_night, 248_320)) == [9]
  expect thwarted(replay(thwarted_night, end_of_night)) == [9]
}

test "a remark isn't thwarted if the quiet passenger gets in, whatever Mr. Pomfret says afterward" {
  night = replay([261_600], end_of_night)
  expect night.record.said.first_where(it => it.speaker() == :quiet)?.start == 266_781
  expect thwarted(night) == [] and thwarted(replay(best_night, end_of_night)) == []
}

// This goes by whom the company was waiting for as each phrase began, and not by the transcript.
test "a remark is thwarted just when Mr. Pomfret takes the quiet one's floor, and the advice fits" (
  seed: u32,
) {
  whole = drawn_night(seed)
  var night = Journey(), expected = List<Int>(), latest_thought = 0
  for said in whole.record.said {
    if said.line.part is :remark(thought, _) {
      latest_thought = thought
      continue
    }

    play_until(edit night, whole.presses, said.start - 1)
    expect thwarted(night) == expected
    play_until(edit night, whole.presses, said.start)
    is_a_turn_of_his = said.speaker() == :pomfret and said.line.part is :story(_) | :small_talk(_)
    if is_a_turn_of_his and night.favorite == :quiet {
      expect has_story_left(night.record, :pomfret) and not said.is_resumed
      expected.push(latest_thought)
    }

    expect thwarted(night) == expected
  }

  expect thwarted(whole) == expected
}

// Makes the presses that come before that time, and stops there.
fn play_until(edit night: Journey, presses: [Int], time: Int) {
  while presses.get(night.presses.size) is some(press) and press < time {
    night.advance_to(press)
    night.speak()
  }

  night.advance_to(time)
}
