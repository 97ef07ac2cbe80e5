// The sunset behind everything. It's a picture of its own, so that it isn't painted at each frame,
// and it runs far past its view box to fill a window of any shape.
import random
import ../band { Friend }
import ../layout { Layout }
import ../placing { feet_of }
import ./svg { placement }

data Star { x: F64, y: F64, radius: F64 }

const stars = scatter_stars()

// They thin out toward the horizon, where the sky is still bright.
fn scatter_stars() -> List<Star> {
  var rng = random.new(7), scattered = List<Star>()
  for _ in 0..260 {
    x = (1700.0 * rng.float() - 850.0).round()
    y = (-600.0 + 480.0 * rng.float() * rng.float().sqrt()).round()
    scattered.push(Star { x, y, radius: (0.5 + rng.float() * rng.float()).round_to(1) })
  }

  scattered
}

pub view Scenery(layout: Layout) {
  <svg
    class="scenery"
    viewBox={layout.view_box()}
    preserveAspectRatio="xMidYMax"
    aria-hidden="true"
  >
    <linearGradient id="sky" gradientUnits="userSpaceOnUse" x1="0" y1="-430" x2="0" y2="0">
      <stop offset="0" stop-color="#15173f"/>
      <stop offset="0.38" stop-color="#33296b"/>
      <stop offset="0.66" stop-color="#7a3f80"/>
      <stop offset="0.86" stop-color="#dd6a6e"/>
      <stop offset="1" stop-color="#ffb778"/>
    </linearGradient>
    <radialGradient id="sunglow">
      <stop offset="0" stop-color="#ffe2a1" stop-opacity="0.85"/>
      <stop offset="0.4" stop-color="#ffb27a" stop-opacity="0.35"/>
      <stop offset="1" stop-color="#ff8f70" stop-opacity="0"/>
    </radialGradient>
    <g transform="translate(0 {layout.horizon})">
      <rect x="-4000" y="-4000" width="8000" height="4100" fill="url(#sky)"/>
      for i, star in stars key i {
        <circle cx={star.x} cy={star.y} r={star.radius} fill="#fff4dd" opacity={star.radius * 0.6}/>
      }
      <ellipse cy="-10" rx="420" ry="230" fill="url(#sunglow)"/>
      <circle cy="10" r="100" fill="#ffe7b0"/>
      <Hills/>
    </g>
    <Knolls layout={layout}/>
    <path
      fill="#171233"
      d="M -4000 122 H -700 Q -350 134 -150 112 T 150 112 T 700 122 H 4000 V 900 H -4000 Z"
    />
  </svg>
}

view Hills() {
  <path
    fill="#b75a78"
    d="M -4000 -10 H -1000 Q -800 -70 -640 -30 T -380 -34 T -170 -4 T 120 2 C 240 -14 300 -52 400 -48 S 520 -12 620 -22 S 850 -60 1000 -10 H 4000 V 900 H -4000 Z"
  />
  <path
    fill="#7d4076"
    d="M -4000 10 H -900 Q -700 -30 -520 4 T -220 20 T 60 26 T 380 8 T 900 10 H 4000 V 900 H -4000 Z"
  />
  for (x, y) in [(-560, -4), (-535, 2), (-140, 16), (150, 34), (470, -2), (494, -6), (520, -8)]
      key x {
    <path fill="#7d4076" d="M {x - 8} {y + 8} q -2 -24 8 -44 q 10 20 8 44 Z"/>
  }
  <linearGradient id="meadow" gradientUnits="userSpaceOnUse" x1="0" y1="30" x2="0" y2="330">
    <stop offset="0" stop-color="#4c2f68"/>
    <stop offset="1" stop-color="#251b4b"/>
  </linearGradient>
  <path
    fill="url(#meadow)"
    d="M -4000 50 H -900 Q -640 20 -400 48 T 0 56 T 420 46 T 900 50 H 4000 V 900 H -4000 Z"
  />
}

// Each friend stands on a rise of her own.
view Knolls(layout: Layout) {
  <linearGradient id="knoll" x2="0" y2="1">
    <stop offset="0" stop-color="#2f2258"/>
    <stop offset="0.3" stop-color="#2f2258"/>
    <stop offset="0.8" stop-color="#2f2258" stop-opacity="0"/>
  </linearGradient>
  for friend in Friend.all {
    <path
      fill="url(#knoll)"
      transform={placement(feet_of(friend, layout))}
      d="M -125 70 Q -70 -3 0 -3 T 125 70 Z"
    />
  }
}
