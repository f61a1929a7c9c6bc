// Splits English into syllables by its spelling. That's rough, but it only has to set the rhythm
// of a murmur.

pub type Vowel = a | e | i | o | u

// The kind of consonant that a syllable begins with.
pub type Onset = open | hum | stop | hiss

// `word` is the position of the word that it's in, and `beats` is its length in tenths of a beat.
pub data Syllable { word: Int, onset: Onset, vowel: Vowel, is_stressed: Bool, beats: Int }

pub fn syllables(text: Str) -> List<Syllable> {
  var all = List<Syllable>()
  for position, word in text.words().list() { all.append(syllables_of_word(word, position)) }
  all
}

fn syllables_of_word(word: Str, position: Int) -> List<Syllable> {
  letters = sounded_letters(word)
  var found = List<Syllable>()
  var onset = Onset.open, is_after_vowel = false
  for letter in letters {
    if vowel_of(letter) is some(vowel) {
      if not is_after_vowel {
        is_stressed = found.is_empty() and letters.size > 3
        beats = if is_stressed { 12 } else { 9 }
        found.push(Syllable { word: position, onset, vowel, is_stressed, beats })
      }

      is_after_vowel = true
    } else {
      if is_after_vowel or onset == :open { onset = onset_of(letter) }
      is_after_vowel = false
    }
  }

  if found.is_empty() {
    found.push(Syllable { word: position, onset: :hum, vowel: :u, is_stressed: false, beats: 9 })
  }

  // A voice lingers before a comma or a full stop.
  if [",", ".", "?", "!", "…"].any(mark => word.ends_with(mark)) {
    found[found.size - 1].beats += 9
  }

  found
}

// The word's letters, without a silent e at the end.
fn sounded_letters(word: Str) -> List<u8> {
  var letters = word.lower_ascii().bytes.filter(letter => letter is 'a'..='z')
  if letters.size > 3 and letters.ends_with("e") and not letters.ends_with("le") {
    _ = letters.pop()
  }

  letters
}

table vowel_of(letter: u8) -> Vowel? {
  'a'        => some(:a)
  'e'        => some(:e)
  'i' or 'y' => some(:i)
  'o'        => some(:o)
  'u'        => some(:u)
  else       => none
}

table onset_of(letter: u8) -> Onset {
  's' or 'z' or 'f' or 'h' or 'j' or 'x' => :hiss
  'p' or 't' or 'k' or 'c' or 'q' or 'b' or 'd' or 'g' => :stop
  else                                   => :hum
}

expect syllables("a lighthouse, Madam").map(it => (it.word, it.onset, it.vowel, it.beats)) == [
  (0, :open, :a, 9), (1, :hum, :i, 12), (1, :stop, :o, 18), (2, :hum, :a, 12), (2, :stop, :a, 9),
]

expect syllables("Hm").size == 1
expect syllables("").is_empty()
