import ../rules/cast { passengers }
import ../rules/journey { replay }
import ../rules/nights { end_of_night }
import ../rules/wording { script_of, words_in }

const about_teo = "If he's flat on the fifth note, I'd blame the instrument."

// What's said about Teo's fifth note once he has got off, and when.
fn after_coldharbor(presses: [Int]) -> List<(Int, Text)> {
  replay(presses, end_of_night).record.said
    .filter(it => not Person.teo.is_aboard(it.leg) and it.text().contains("fifth note"))
    .map(it => (it.start, it.text()))
}

test "Mr. Pomfret doesn't speak to Teo's empty seat" {
  expect after_coldharbor([21_600, 193_700]) == [(245_395, about_teo)]
}

test "Mr. Pomfret doesn't speak to Teo's empty seat when he resumes a line that was cut off" {
  said = after_coldharbor([
    19_653, 35_355, 84_331, 103_591, 123_855, 154_128, 171_903, 191_704, 237_622, 249_674,
  ])
  expect said == [(247_997, about_teo), (253_294, "As I was saying… {about_teo}")]
}

// The claim goes by `to`. These two read the words, so that `to` can't be left off.
fn speaks_to_someone(aside: Aside) -> Bool {
  words_in(aside.phrase.text)
    .any(word => word is "you" | "your" | "yours" | "eh" | "dear" | "madam")
}

test "an aside that's said to someone is marked with whom" {
  for aside in asides.filter(speaks_to_someone) {
    expect (aside.phrase.text, aside.to is not none) == (aside.phrase.text, true)
  }
}

test "an aside that takes up the words of someone who gets off first is about them" {
  var about_them = List<(Text, Bool)>()
  for aside in asides {
    for person in passengers.filter(it => it.leaves < aside.speaker.leaves) {
      if not script_of(person).any(it => aside.needs.any(words => it.text.contains(words))) {
        continue
      }

      names_them = words_in(aside.phrase.text).any(word => word is "he's" | "boy" | "boy's")
      about_them.push((aside.phrase.text, names_them and not speaks_to_someone(aside)))
    }
  }

  expect about_them.size == 3
  expect about_them.filter(it => not it.1) == []
}
