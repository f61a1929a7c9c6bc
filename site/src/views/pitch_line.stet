// The last few seconds of everyone's pitch, for those who'd rather see a fall than hear it.
import ../game
import ../rules/melody { Melody }
import ../rules/utterance { Utterance, fall_length }

// The drawing's units are milliseconds across, and semitones down.
const span = 9000
const step = 30

pub view PitchLine() {
  live count = game.journey.record.said.size
  live recent = game.journey.record.said[max(@count - 6, 0)..].list()

  <svg class="pitch-line" viewBox="0 -6 {span} 15" preserveAspectRatio="none" aria-hidden={true}>
    <path class="level" d="M0 0 H{span}"/>
    <g transform="translate({span * 9 / 10 - game.now} 0)">
      for said in @recent key (said.start, said.speaker()) { <Trace said={said} until={said.end}/> }
      if game.speaking is some(said) { <Trace said={said} until={game.now} key={said.start}/> }
    </g>
  </svg>
}

view Trace(said: Utterance, until: Int) {
  live melody = Melody(said)
  live elapsed = until - said.start
  live fall_at = if said.line.phrase.falls() {
    @melody.length - fall_length
  } else {
    @melody.length
  }

  <g class="voice-{said.speaker().name}" transform="translate({said.start} 0)">
    <polyline class="tune" points={points(@melody, said.breath, min(@elapsed, @fall_at))}/>
    if @elapsed > @fall_at {
      <polyline class="fall" points={points(@melody, @fall_at, @elapsed)}/>
    }
    if said.is_cut { <path class="cut" d="M{@elapsed} -5 v8"/> }
    if until < said.end and @elapsed >= said.breath {
      <path class="tip" d="M{@elapsed} {height(@melody, @elapsed)} h0.1"/>
    }
  </g>
}

fn points(melody: Melody, from: Int, to: Int) -> Text {
  var all = ""
  for time in from..to by step { all.add("{time},{height(melody, time)} ") }
  if from < to { all.add("{to},{height(melody, to)}") }
  all
}

fn height(melody: Melody, time: Int) -> F64 { -melody.pitch(time).round_to(2) }
