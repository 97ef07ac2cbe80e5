// The ring over her head. It shows where to draw circles, and then fills with her steady turns.
import ../firefly { Firefly }
import ../hand { overhead }
import ../notes { Note }
import ../player { Player }
import ../streak { Streak, turns_needed }
import ./svg { at, degrees }

const radius = 50

// The ring is 90 units around, so each turn has an arc of 26 and a gap of 4.
const arc = 26.0

// A counted turn fills its arc, and the turn under way fills most of the next.
fn filled(streak: Streak, turn: Int) -> F64 {
  if turn < streak.turns.size { return 1.0 }
  if turn == streak.turns.size { 0.9 * streak.turn_fraction() } else { 0.0 }
}

pub view Ring(player: Player, is_held: Bool, is_ready: Bool, has_firefly: Bool) {
  live streak = player.streak

  <g
    class="ring"
    class.ready={is_ready}
    transform="translate({at(overhead)})"
    role="img"
    aria-label="{@streak.turns.size} of {turns_needed} steady turns"
  >
    if is_held {
      for turn in 0..turns_needed {
        <g transform="rotate({turn * 120 - 82})">
          <circle class="track" r={radius} pathLength="90" stroke-dasharray="{arc} 90"/>
          if filled(@streak, turn) > 0.0 {
            <circle
              class="turn"
              class.counted={turn < @streak.turns.size}
              r={radius}
              pathLength="90"
              stroke-dasharray="{(arc * filled(@streak, turn)).to_fixed(1)} 90"
            />
          }
        </g>
      }
    } else {
      <circle class="guide" r={radius} pathLength="90"/>
      // Beside the firefly, this would show a second pace.
      <g class="ghost-pointer" class.outshone={has_firefly}>
        <circle cx={radius} r="14" opacity="0.3"/><circle cx={radius} r="7"/>
      </g>
    }
    if not is_held and player.whirl.sound() is not some(:note(_)) {
      <text class="invitation" y="-3">"hold and"</text>
      <text class="invitation" y="14">"circle"</text>
    }
  </g>
}

// This is apart from the ring so that it can be drawn in front of her arm.
pub view NoteName(note: Note) {
  <text class="note-name" transform="translate({at(overhead)})" y="13">{note.label()}</text>
}

// It flies head first, just outside the ring, where a finger that follows it won't cover it.
pub view FireflyShape(firefly: Firefly) {
  <g class="firefly" transform="translate({at(overhead)}) rotate({degrees(firefly.angle)})">
    <g transform="translate({radius + 13} 0) scale(1 {if firefly.is_clockwise { 1 } else { -1 }})">
      <path class="trail" d="M 0 0 Q 0 -24 -15 -41"/>
      <circle class="glow" r="15"/>
      <path class="wings" d="M 0 9 q -17 2 -13 -8 q 7 -2 13 8 q 17 2 13 -8 q -7 -2 -13 8"/>
      <ellipse class="lamp" rx="6" ry="8"/>
      <circle class="head" cy="10" r="4"/>
    </g>
  </g>
}
