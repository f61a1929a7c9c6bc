// The compartment, seen from its door. The right side is the left side in a mirror.
import ../game
import ../rules/cast { Person }
import ./figure { Figure }
import ./window { TrainWindow }

const far_to_near: List<Person> = [:you, :quiet, :teo, :adair, :pomfret, :captain]

pub view Compartment() {
  live is_moving = game.phase == :riding and game.journey.train.speed(game.now) > 0.5

  <svg
    class="compartment"
    class.moving={@is_moving}
    viewBox="0 0 1200 480"
    preserveAspectRatio="xMidYMid slice"
    role="img"
    aria-label="A train compartment at night, with three seats on each side of the window"
  >
    <defs>
      <radialGradient id="lamplight">
        <stop offset="0" stop-color="#ffd68a" stop-opacity="0.5"/>
        <stop offset="1" stop-color="#ffd68a" stop-opacity="0"/>
      </radialGradient>
      <radialGradient id="gloom" r="0.72">
        <stop offset="0.55" stop-color="#14101c" stop-opacity="0"/>
        <stop offset="1" stop-color="#14101c" stop-opacity="0.75"/>
      </radialGradient>
    </defs>
    <g class="carriage">
      <rect x="-10" y="-10" width="1220" height="500" fill="#4d2f26"/>
      <path fill="#27202f" d="M390 392 H810 L1210 620 H-10Z"/>
      <path fill="#5a2a35" d="M548 392 H652 L720 490 H480Z"/>
      <TrainWindow/>
      <rect x="423" y="38" width="354" height="234" rx="20" class="window-frame"/>
      <rect x="429" y="44" width="342" height="222" rx="15" class="window-trim"/>
      <Side/>
      <g transform="translate(1200 0) scale(-1 1)"><Side/></g>
      <Luggage/>
      <Table/>
      for person in far_to_near { <Figure person={person}/> }
    </g>
    <rect width="1200" height="480" fill="url(#gloom)"/>
  </svg>
}

view Side() {
  <path fill="#2f5048" d="M392 22 h52 q4 70 -26 130 q10 60 6 128 h-32Z"/>
  <path class="pleats" d="M408 24 q2 70 -4 126 M426 24 q0 70 -15 126 M408 160 q4 60 2 118"/>
  <path fill="#3d241f" d="M392 -10 V392 L-10 620 V-10Z"/>
  <path class="panels" d="M392 -10 V200 M300 -10 V210 M170 -10 V215"/>
  <path fill="#7c2a36" d="M392 214 q0 -14 -14 -14 L-10 206 V520 L392 345Z"/>
  <path class="tufting" d="M338 206 V368 M262 206 V400 M176 208 V438 M66 208 V484"/>
  <path fill="#963743" d="M392 345 H492 q14 0 8 12 L330 500 H-10 V520Z"/>
  <path fill="#5d1f2a" d="M502 353 v26 L372 500 H330Z"/>
  <path
    class="rack"
    d="M420 104 L-10 62 M392 92 L-10 40 M420 104 L392 92 V122Z M250 87 L216 69 V112Z M60 69 L20 44 V98Z"
  />
}

view Luggage() {
  <g transform="rotate(5.6 130 70)">
    <rect x="62" y="12" width="140" height="60" rx="7" fill="#94592c"/>
    <path fill="#5b3418" d="M88 12 h9 v60 h-9Z M168 12 h9 v60 h-9Z M116 38 h32 v7 h-32Z"/>
  </g>
  <g transform="rotate(-5.6 900 88)">
    <rect x="846" y="56" width="62" height="34" rx="4" fill="#47586b"/>
    <path fill="#c7b48a" d="M864 64 h18 v12 h-18Z"/>
  </g>
}

view Table() {
  <path fill="#2f1b16" d="M594 322 h12 v70 h-12Z"/>
  <path fill="#8a5a36" d="M556 304 h88 l14 18 h-116Z"/>
  <path fill="#5f3a22" d="M542 322 h116 v7 h-116Z"/>
  <circle cx="600" cy="272" r="150" fill="url(#lamplight)" opacity="0.7"/>
  <path fill="#c99b45" d="M598 280 h4 v26 l9 6 h-22 l9 -6Z"/>
  <path fill="#ffdf9e" d="M589 252 h22 l12 31 h-46Z"/>
  <path fill="#efe6d6" d="M622 303 h15 q0 12 -7.5 12 t-7.5 -12Z"/>
}
