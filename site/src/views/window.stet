// The night outside. Each layer slides by at its own rate, and repeats.
import ../game

const width = 350.0

const stars = List.filled_by(34, i => (F64(i * i * 37 % 347), F64((i * 53 + i * i * 7) % 127)))

const mountains =
  "M0 150 L60 112 105 134 170 92 235 138 290 118 350 146 420 104 470 130 540 98 620 140 700 150"

const hills = "M0 178 Q90 140 190 170 T400 166 Q470 146 550 170 T700 178"

const pines: List<(Int, Int)> = [
  (20, 52), (48, 70), (74, 44), (260, 60), (290, 40), (480, 46), (508, 76), (540, 56), (566, 38),
]

pub view TrainWindow() {
  live train = game.journey.train
  live distance = @train.distance(game.now)
  live progress = @train.progress(game.now)
  live dawn = ((@progress - 2.9) / 1.1).clamp(0.0, 1.0).round_to(2)

  // The land gives way to the sea on the last leg.
  live coast = ((@progress - 3.1) * 5.0).clamp(0.0, 1.0).round_to(2)

  <svg x="425" y="40" width={width} height="230" viewBox="0 0 {width} 230">
    <Sky dawn={@dawn} progress={@progress.round_to(2)}/>
    if @coast > 0.0 { <Sea opacity={@coast}/> }
    <g transform="translate(0 {@coast * 140.0})">
      <Layer distance={@distance * 0.004}><path fill="#232a55" d="{mountains} V230 H0Z"/></Layer>
      <Layer distance={@distance * 0.016}>
        <path fill="#171c3d" d="{hills} V230 H0Z"/>
        <path fill="#ffd783" d="M150 176 h3 v3 h-3Z M158 177 h3 v3 h-3Z M452 172 h3 v3 h-3Z"/>
      </Layer>
      <Layer distance={@distance * 0.09}>
        for (x, height) in pines key x {
          <path fill="#0d1026" d="M{x - 17} 212 L{x} {212 - height} L{x + 17} 212Z"/>
        }
      </Layer>
    </g>
    <rect y="208" width={width} height="22" fill="#0a0c1d"/>
    <Layer distance={@distance * 0.42}>
      <path fill="#070814" d="M-3 0 h6 v230 h-6Z M-16 24 h32 v4 h-32Z"/>
      <path class="wire" d="M0 24 Q350 78 700 24 M0 30 Q350 92 700 30"/>
    </Layer>
    if @train.past_platform(game.now).abs() < 2200.0 {
      <Platform name={@train.station().title} offset={@train.past_platform(game.now) * -0.42}/>
    }
    <path fill="#fff" opacity="0.035" d="M40 0 h70 l-90 230 h-70Z M130 0 h18 l-90 230 h-18Z"/>
  </svg>
}

// Draws something 700 wide twice, so that the window is always covered.
view Layer(distance: F64, children: view()) {
  <g transform="translate({((distance / 700.0).floor() * 700.0 - distance).round_to(1)} 0)">
    <g>children()</g>
    <g transform="translate(699.5 0)">children()</g>
  </g>
}

view Sky(dawn: F64, progress: F64) {
  <defs>
    <linearGradient id="night-sky" x2="0" y2="1">
      <stop offset="0" stop-color="#0d1233"/>
      <stop offset="0.8" stop-color="#39457f"/>
    </linearGradient>
    <linearGradient id="dawn-sky" x2="0" y2="1">
      <stop offset="0" stop-color="#4d64a3"/>
      <stop offset="0.45" stop-color="#d9979b"/>
      <stop offset="0.7" stop-color="#ffd699"/>
    </linearGradient>
  </defs>
  <rect width={width} height="230" fill="url(#night-sky)"/>
  for i, (x, y) in stars key i {
    <circle cx={x} cy={y} r={if i % 4 == 0 { 1.2 } else { 0.7 }} fill="#dfe4ff" opacity="0.8"/>
  }
  <g transform="translate({250.0 - progress * 45.0} {52.0 + progress * progress * 3.0})">
    <circle r="30" fill="#f4efd6" opacity="0.07"/>
    <path fill="#f4efd6" d="M4 -15 A15.5 15.5 0 1 0 13 8 A13 13 0 0 1 4 -15Z"/>
  </g>
  <rect width={width} height="230" fill="url(#dawn-sky)" opacity={dawn}/>
}

view Sea(opacity: F64) {
  <g opacity={opacity}>
    <rect y="158" width={width} height="72" fill="#33487a"/>
    <path class="waves" d="M70 170 h40 M210 176 h56 M120 188 h64 M250 194 h30 M60 198 h36"/>
    <path class="beam" d="M190 109 L60 92 V126Z"/>
    <path fill="#1b2040" d="M160 161 l14 -11 26 -3 22 14Z"/>
    <path fill="#e9e2d8" d="M184 150 l2.5 -37 h7 l2.5 37Z"/>
    <path fill="#a8433c" d="M185 136 l0.6 -9 h8.8 l0.6 9Z M185 106 l5 -6 5 6Z"/>
    <rect x="186.5" y="106" width="7" height="7" fill="#ffe9a8"/>
  </g>
}

// It's just out of sight to the right when the brakes go on.
view Platform(name: Str, offset: F64) {
  <g transform="translate({offset.round_to(1)} 0)">
    <path fill="#4b4258" d="M-140 200 h900 l30 30 h-960Z"/>
    <path fill="#2b2238" d="M-140 0 h900 v16 h-900Z"/>
    for x in [-130, 40, 310, 530, 750] {
      <circle cx={x} cy="44" r="36" fill="#ffd783" opacity="0.13"/>
      <rect x={x - 3} y="16" width="6" height="184" fill="#2b2238"/>
      <circle cx={x} cy="44" r="8" fill="#ffe2a0"/>
    }
    <path fill="#2b2238" d="M110 16 h3 v30 h-3Z M237 16 h3 v30 h-3Z"/>
    <rect
      x="85"
      y="40"
      width="180"
      height="36"
      rx="5"
      fill="#f1e7cf"
      stroke="#8c2f2f"
      stroke-width="3"
    />
    <text class="station-sign" x="175" y="64">{name}</text>
  </g>
}
