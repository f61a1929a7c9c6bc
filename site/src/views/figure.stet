// A person in their seat, who turns to whoever has the floor and mouths their own syllables.
import ../game
import ../rules/cast { Person }
import ../rules/mood { Mood, center_of_attention, mood }
import ./costumes

// `facing` is 1 on the left bench, and -1 on the right.
data Seat { x: F64, y: F64, scale: F64, facing: F64 }

table seat(person: Person) -> Seat {
  :pomfret => Seat { x: 112.0, y: 452.0, scale: 1.14, facing: 1.0 }
  :teo     => Seat { x: 282.0, y: 398.0, scale: 0.95, facing: 1.0 }
  :you     => Seat { x: 440.0, y: 352.0, scale: 0.76, facing: 1.0 }
  :quiet   => Seat { x: 760.0, y: 352.0, scale: 0.74, facing: -1.0 }
  :adair   => Seat { x: 918.0, y: 398.0, scale: 0.92, facing: -1.0 }
  :captain => Seat { x: 1088.0, y: 452.0, scale: 1.14, facing: -1.0 }
}

// Where they're looking: 1 is across the aisle, and less than 0 is along their own bench.
fn gaze(person: Person, target: Person?) -> F64 {
  other = target else return 0.6
  if other == person { return 0.5 }
  ((seat(other).x - seat(person).x) * seat(person).facing / 220.0).clamp(-0.4, 1.0)
}

fn mouth_opening(person: Person) -> F64 {
  said = game.speaking else return 0.0
  melody = game.melody else return 0.0
  if said.speaker() == person { melody.loudness(game.now - said.start).round_to(1) } else { 0.0 }
}

pub view Figure(person: Person) {
  live place = seat(person)
  live current = mood(game.journey, person)

  <g
    class="figure is-{person.name} voice-{person.name} mood-{@current.name}"
    class.absent={not @current.is_present()}
    transform="translate({@place.x} {@place.y}) scale({@place.scale * @place.facing} {@place.scale})"
  >
    <path class="legs far" d="M10 -14 L96 -12 L104 96 h20"/>
    <g class="upper-body">
      <circle class="halo" cx="6" cy="-205" r="112" fill="url(#lamplight)"/>
      <rect class="skin" x="-10" y="-186" width="32" height="30"/>
      <costumes.Clothes person={person}/>
      <g transform="translate(6 -212)"><Head person={person}/></g>
      <Bubble person={person} current={@current}/>
    </g>
    <path class="legs" d="M-26 -2 L72 4 L76 112 h22"/>
    <costumes.InHand person={person}/>
    <g class="upper-body">
      <path class="sleeve" d="M-26 -136 L-24 -62"/>
      <g class="forearm">
        <circle class="skin" cx="46" cy="-36" r="13"/>
        <path class="sleeve" d="M-24 -62 L26 -42"/>
      </g>
    </g>
  </g>
}

view Head(person: Person) {
  live turn = gaze(person, center_of_attention(game.journey))
  live opening = mouth_opening(person)

  <g class="head">
    <costumes.HairBehind person={person}/>
    <ellipse class="skin" rx="40" ry="43"/>
    <g class="face" style.translate="{(@turn * 13.0).round_to(1)}px 0">
      <path class="cheeks" d="M-20 12 h0 M20 12 h0"/>
      <g class="eyes">
        <ellipse cx="-14" cy="-5" rx="3.4" ry="4.4"/>
        <ellipse cx="14" cy="-5" rx="3.4" ry="4.4"/>
      </g>
      <path class="brow left" d="M-21 -16 h13"/>
      <path class="brow right" d="M8 -16 h13"/>
      <path class="nose" d="M1 -2 q9 11 -2 12"/>
      if @opening > 0.0 {
        <ellipse class="mouth" cy="26" rx={9.0 - @opening * 2.0} ry={1.0 + @opening * 6.5}/>
      } else {
        <path class="lips" d="M-8 25 q8 4 16 0"/>
      }
      <costumes.OnFace person={person}/>
    </g>
    <costumes.Crown person={person}/>
  </g>
}

// It shows who has something on the tip of their tongue.
view Bubble(person: Person, current: Mood) {
  live has_thought = person == :you and game.journey.mind.held is not none

  if current is :cut_off | :drawing_breath or @has_thought {
    <g class="bubble" transform="translate(74 -288)">
      <circle cx="-24" cy="34" r="4"/>
      <circle cx="-15" cy="24" r="6"/>
      <rect x="-30" y="-18" width="60" height="36" rx="18"/>
      <path d={if current == :cut_off { "M-13 0 h26" } else { "M-14 0 h0 M0 0 h0 M14 0 h0" }}/>
    </g>
  }
}
