// The player, seen from behind so that her left ear is on the left, as it is in headphones.
import ../ears { Ear, Heard }
import ../mix { Voice }
import ../player { Player }
import ../vector { Vector, heading }
import ./svg { at }
import ./swung { Swung }

const shoulder = Vector { x: 52.0, y: 88.0 }

pub view Girl(player: Player, voice: Voice?) {
  live hand = player.hand.position

  // She leans a little after the far end.
  live lean = (@hand.x + player.whirl.tip().x * 0.5) / 60.0

  <path class="sleeve" d={arm(@hand)}/>
  <path class="sleeve stripes" d={arm(@hand)}/>
  <path class="neck" d="M -14 30 H 14 L 17 70 H -17 Z"/>
  <path class="jumper" d="M -84 134 Q -84 66 -22 60 H 22 Q 72 64 74 134 Z"/>
  <path class="knit" d="M -66 88 Q 0 100 58 88 M -76 106 Q 0 118 68 106"/>
  <path class="grass" d="M -170 138 Q 0 108 170 138 Z"/>
  <rect class="collar" x="-25" y="52" width="50" height="15" rx="7.5"/>
  <g transform="rotate({@lean.to_fixed(1)} 0 50)">
    for ear in Ear.all {
      <EarShape ear={ear} heard={voice?.heard_by(ear) else Heard {}}/>
    }
    <Hair/>
  </g>
  <g class="held" transform="translate({at(@hand)})">
    <Swung whirl={player.whirl}/>
    <circle class="fist" r="14"/>
    <path class="fingers" d="M -6 -9 v 7 M 0 -10 v 8 M 6 -9 v 7"/>
  </g>
}

// Her elbow swings out to the right, to keep the arm clear of her ear.
fn arm(hand: Vector) -> Text {
  elbow = Vector { x: 135.0 - hand.x * 0.2, y: 62.0 + hand.y * 0.12 }
  wrist = hand
    + Vector { x: 78.0 - hand.x * 0.78, y: 55.0 - hand.y * 0.12 + min(hand.x, 0.0) * 0.9 }
  "M {at(shoulder)} C {at(elbow)} {at(wrist)} {at(hand)}"
}

// An ear pricks up as the sound gets louder in it. The waves beside it crowd together while the tip
// is nearing, and spread out while it's leaving.
view EarShape(ear: Ear, heard: Heard) {
  live size = (1.0 + 0.45 * heard.loudness * heard.loudness).round_to(3)
  live spacing = 9.0 - (heard.cents() / 7.0).clamp(-5.0, 5.0)

  <g id="ear-{ear.name}" transform="scale({ear.side} 1) translate(42 4) scale({@size})">
    if heard.loudness > 0.0 {
      <g
        class="waves"
        class.sharp={heard.pitch > 1.0}
        opacity={min(heard.loudness * 1.8, 1.0).round_to(2)}
      >
        for wave in 0..3 { <path d={wave_at(32.0 + F64(wave) * @spacing)}/> }
      </g>
    }
    <path class="ear" d="M -4 -12 C 6 -36 40 -32 37 -4 C 35 12 24 15 20 24 C 15 33 0 31 -4 18 Z"/>
    <path class="fold" d="M 8 -10 C 14 -24 30 -20 28 -5 C 27 3 20 7 16 13 M 9 0 C 15 -6 20 1 13 6"/>
  </g>
}

fn wave_at(radius: F64) -> Text {
  middle = Vector { x: 14.0, y: -6.0 }
  "M {at(middle + heading(-0.6) * radius)} Q {at(middle + heading(0.0) * radius * 1.17)} {at(middle + heading(0.6) * radius)}"
}

view Hair() {
  <circle class="hair" cy="-58" r="20"/>
  <path
    class="hair"
    d="M -47 0 C -50 -62 50 -62 47 0 C 46 22 30 38 16 42 Q 0 37 -16 42 C -30 38 -46 22 -47 0"
  />
  <path
    class="locks"
    d="M -6 -38 Q -34 -20 -34 14 M -2 -36 Q -16 -6 -13 28 M 2 -36 Q 14 -6 12 28 M 6 -38 Q 34 -20 33 14 M -10 -62 q 6 -11 18 -4"
  />
  <rect class="ribbon" x="-15" y="-48" width="30" height="8" rx="4"/>
}
