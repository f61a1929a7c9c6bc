import ../rules/phrase { Phrase }
import ../rules/utterance { Line, Utterance }
import ./listening { peak, pitch, semitones }

fn melody_of(speaker: Person, text: Str) -> Melody {
  line = Line { speaker, part: :reply, phrase: Phrase(text) }
  Melody(Utterance { line, leg: 2, start: 0, end: 0, breath: 280 })
}

// How far from the person's usual pitch the sound is, a tenth of a second before it ends.
fn final_pitch(person: Person, text: Str) -> F64 {
  melody = melody_of(person, text)
  usual = throat(person).hertz
  lowest = (usual * 0.66).to_int_clamped(1, 1000)
  semitones(usual, pitch(murmur(melody, person, 1.0), melody.length - 100, lowest))
}

test "every voice can be heard to fall at the end of a turn, and to rise if there's more" {
  person = each(Person.pomfret, :teo, :captain, :adair, :quiet, :you)
  expect -6.6 < final_pitch(person, "It went to a lighthouse.") < -5.4
  expect -6.6 < final_pitch(person, "What do you make of that?") < -5.4
  expect 2.8 < final_pitch(person, "It went to a lighthouse,") < 4.0
}

test "a voice is silent for its breath, never clips, and dies away without a click" {
  person = each(Person.pomfret, :teo, :captain, :adair, :quiet, :you)
  melody = melody_of(person, "She said that's how it came over the water, in a fog, you know.")
  samples = murmur(melody, person, 1.0)
  expect peak(samples, 0, 279) == 0.0
  expect 0.15 < peak(samples, 0, melody.length) < 0.5
  expect peak(samples, melody.length + 50, melody.length + 60) < 0.002
}

test "a slower pace takes longer, at the same pitch" {
  melody = melody_of(:teo, "It went to a lighthouse.")
  (usual, slow) = (murmur(melody, :teo, 1.0), murmur(melody, :teo, 0.5))
  expect (slow.size - 2 * usual.size).abs() <= block
  expect semitones(pitch(usual, 370, 110), pitch(slow, 740, 110)).abs() < 0.3
}
