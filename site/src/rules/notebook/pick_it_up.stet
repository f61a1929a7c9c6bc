// Finding the way back into an unfinished story.
part of notebook

// Where Pick it up goes, if the story has been begun.
pub fn Notebook.way_back(self, person: Person) -> Seat? {
  claim (result is none) == not @bookmarks.has(person)
  claim if @bookmarks.get(person) is some(mark) and mark.phrases < story(person).size {
    result == mark.before_last_thought
  }

  claim if @bookmarks.get(person) is some(mark) and mark.phrases == story(person).size {
    latest = mark.after_last_phrase else mark.before_last_thought
    past = latest.journey().record.said
    if @first_lacking(person) is some(place) and was_heard_out(past, [], person, place) {
      result is some(seat) and any said in past {
        said.advances(person)
          and said.line.part == :story(place)
          and seat.leads_to(said.start, latest)
      }
    }
  }

  mark = try @bookmarks.get(person)
  @way_to_first_gap(person, mark) else mark.before_last_thought
}

// There's one only once you've heard the story's end, and if the bookmark has kept enough of its
// night to find the phrase that you lack.
fn Notebook.way_to_first_gap(self, person: Person, mark: Bookmark) -> Seat? {
  if mark.phrases < story(person).size { return none }
  place = try @first_lacking(person)
  latest = mark.latest_seat()
  past = latest.journey().record.said
  lacking = try past.first_where(it => it.advances(person) and it.line.part == :story(place))
  latest.leading_to(lacking.start)
}

fn Bookmark.latest_seat(self) -> Seat { @after_last_phrase else @before_last_thought }
