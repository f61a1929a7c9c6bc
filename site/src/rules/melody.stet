// The tune of an utterance. The voice, the captions, the pitch line and the mouths all follow it,
// so what you hear and see agrees with the moment at which the rules let you in.
import math { pi }
import ./phrase { Cadence }
import ./syllables { Syllable, syllables }
import ./utterance { Utterance, fall_length, speaking_time }

// Times count from the start of the utterance.
pub data Note { syllable: Syllable, start: Int, end: Int }

// `length` is how long it takes if it isn't cut off.
pub data Melody { notes: List<Note>, length: Int, cadence: Cadence }

const rise_length = 600.0

// In semitones from the speaker's usual pitch.
const top_of_fall = 2.0
const bottom_of_fall = -7.0
const top_of_rise = 4.0

pub fn Melody.new(said: Utterance) -> Melody {
  var notes = List<Note>(), beats = 0
  for syllable in syllables(said.text()) {
    start = said.breath + beats * said.speaker().beat / 10
    beats += syllable.beats
    notes.push(Note { syllable, start, end: said.breath + beats * said.speaker().beat / 10 })
  }

  length = said.breath + speaking_time(said.line, said.is_resumed)
  Melody { notes, length, cadence: said.line.phrase.cadence }
}

pub fn Melody.note_at(self, time: Int) -> read Note? {
  @notes.first_where(note => note.start <= time < note.end)
}

// How far through the note this time is, from 0 to 1.
pub fn Note.phase(self, time: Int) -> F64 { F64(time - @start) / F64(@end - @start) }

pub fn Melody.is_falling(self, time: Int) -> Bool {
  @cadence != :more_to_come and time >= @length - fall_length
}

// In semitones from the speaker's usual pitch. It never goes below that except in a fall.
pub fn Melody.pitch(self, time: Int) -> F64 {
  left = F64(@length - time)
  if @is_falling(time) {
    return mix(bottom_of_fall, top_of_fall, left / F64(fall_length))
  }

  if @cadence == :more_to_come { return mix(top_of_rise, @lilt(time), left / rise_length) }
  mix(top_of_fall, @lilt(time), (left - F64(fall_length)) / 250.0)
}

// Stressed syllables are a little higher, which keeps a voice from droning.
fn Melody.lilt(self, time: Int) -> F64 {
  note = @note_at(time) else return 0.0
  (if note.syllable.is_stressed { 1.4 } else { 0.3 }) * (pi * note.phase(time)).sin()
}

// How far the mouth is open, from 0 to 1.
pub fn Melody.loudness(self, time: Int) -> F64 {
  note = @note_at(time) else return 0.0
  (if note.syllable.is_stressed { 1.0 } else { 0.75 }) * (pi * note.phase(time)).sin().abs().sqrt()
}

fn mix(from: F64, to: F64, amount: F64) -> F64 { from + (to - from) * amount.clamp(0.0, 1.0) }
