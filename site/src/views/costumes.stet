// What makes each person recognizable. They're all drawn facing right, with the origin at the hip
// for clothes, and in the middle of the face for heads.
import ../rules/cast { Person }

pub view Clothes(person: Person) {
  match person {
    :pomfret => {
      <path class="coat" d="M-62 10 Q-76 -150 -22 -170 H30 Q96 -110 84 0Z"/>
      <path fill="#f1e7d4" d="M-10 -170 H36 L34 -104Z"/>
      <path fill="#6b3326" d="M2 -150 L34 -112 L48 -146 Q92 -90 82 -8 H22Z"/>
      <path fill="#b8352f" d="M2 -166 l18 8 16 -8 v20 l-16 -7 -18 7Z"/>
      <path class="chain" d="M36 -62 q18 22 40 -2"/>
    }
    :teo => {
      <path class="coat" d="M-46 8 Q-56 -150 -18 -168 H24 Q56 -150 52 0Z"/>
      <path class="sleeve-fill" d="M-40 -160 q0 -22 26 -20 h38 q16 8 12 22 q-36 26 -76 -2Z"/>
      <path class="cord" d="M8 -148 v34 M24 -150 v28"/>
    }
    :captain => {
      <path class="coat" d="M-56 8 Q-68 -154 -24 -168 H28 Q72 -152 64 0Z"/>
      <path fill="#e8e2d2" d="M-18 -180 h48 v20 l-12 40 -36 -40Z"/>
      <path class="buttons" d="M18 -98 h0 M44 -100 h0 M20 -70 h0 M47 -72 h0"/>
    }
    :adair => {
      <path class="coat" d="M-56 8 Q-64 -144 -20 -166 H24 Q76 -124 64 0Z"/>
      <path fill="#f6e9e0" d="M-14 -168 H30 L34 -110Z"/>
      <path class="pearls" d="M-10 -160 q24 34 44 0"/>
    }
    :quiet => {
      <path class="coat" d="M-42 8 Q-50 -148 -14 -166 H20 Q50 -146 48 0Z"/>
      <path fill="#b4a2e4" d="M-26 -180 h54 q10 14 2 26 l6 66 h-20 l-4 -62 q-44 2 -38 -30Z"/>
    }
    :you => {
      <path class="coat" d="M-48 8 Q-58 -150 -18 -168 H24 Q58 -150 54 0Z"/>
      <path fill="#c2493f" d="M-28 -180 h58 q10 14 2 26 l4 54 h-20 l-2 -50 q-48 2 -42 -30Z"/>
    }
  }
}

pub view InHand(person: Person) {
  match person {
    :adair => {
      <path class="chain" d="M56 -56 q20 -40 40 0"/>
      <path fill="#4a2440" d="M50 -58 h52 l8 42 h-68Z"/>
      <path fill="#efe3c6" d="M80 -68 l20 4 -2 8 h-20Z"/>
    }
    :teo => {
      <g transform="translate(104 112) rotate(-4)">
        <path
          fill="#343a52"
          d="M-8 -236 h16 l3 84 q30 6 27 40 q-10 16 2 32 q18 66 -40 72 q-58 -6 -40 -72 q12 -16 2 -32 q-3 -34 27 -40Z"
        />
        <circle cx="8" cy="-52" r="11" fill="#d9b04e"/>
        <path fill="#6fb5c8" d="M-22 -112 l24 -5 3 13 -24 5Z"/>
      </g>
    }
    else => {}
  }
}

pub view HairBehind(person: Person) {
  match person {
    :captain => <path class="hair" d="M-42 -20 q-14 40 0 58 h28 V-20Z"/>
    :adair => <path class="curls" d="M-34 14 h0 M-40 -8 h0 M-32 -30 h0 M34 -26 h0"/>
    :quiet => <path class="hair" d="M-42 -14 q-8 40 -4 62 h36 V-14Z"/>
    else => {}
  }
}

// Whatever is on top of the head.
pub view Crown(person: Person) {
  match person {
    :pomfret => {
      <path class="hair" d="M-41 -20 h18 l-4 20 -14 8Z"/>
      <path fill="#2b2226" d="M-36 -28 q0 -44 37 -44 t37 44Z"/>
      <path fill="#7a3a2a" d="M-36 -38 h74 v9 h-74Z"/>
      <path fill="#2b2226" d="M-52 -33 q53 8 106 0 q0 12 -53 12 t-53 -12Z"/>
    }
    :teo => <path class="curls" d="M-36 -26 h0 M-26 -42 h0 M-6 -48 h0 M14 -47 h0 M31 -38 h0"/>
    :captain => {
      <path fill="#efeadc" d="M-40 -34 l-8 -20 q48 -22 98 -2 l-10 22Z"/>
      <path fill="#18203a" d="M-41 -38 h82 v10 l16 9 q-34 2 -54 -5 h-44Z"/>
      <circle cx="16" cy="-44" r="7" fill="#e0b04e"/>
    }
    :adair => {
      <path class="curls" d="M-16 -38 h0 M6 -42 h0 M24 -38 h0"/>
      <path fill="#8e3d68" d="M-38 -46 q4 -26 34 -24 t30 18 q-34 -6 -64 6Z"/>
      <circle cx="16" cy="-60" r="7" fill="#f6d77c"/>
    }
    :quiet => <path
      class="hair"
      d="M-41 6 q-8 -54 42 -53 q38 0 40 38 q-18 -8 -26 -22 q-16 12 -46 16 l-2 26Z"
    />
    :you => {
      <path fill="#3f7f86" d="M-40 -24 q0 -40 41 -40 t40 40Z"/>
      <rect x="-43" y="-34" width="87" height="15" rx="7" fill="#336a71"/>
      <circle cx="-2" cy="-68" r="9" fill="#efe3c6"/>
    }
  }
}

// Whatever moves with the face as the head turns.
pub view OnFace(person: Person) {
  match person {
    :pomfret => <path
      class="hair"
      d="M0 11 q-14 -4 -26 9 q16 8 26 -2 q10 10 26 2 q-12 -13 -26 -9Z"
    />
    :adair => {
      <circle class="glasses" cx="-14" cy="-5" r="11"/>
      <circle class="glasses" cx="14" cy="-5" r="11"/>
    }
    else => {}
  }
}
