// A tube or a slat as it's swung. Each is drawn from the origin, where the hand is, to the right.
import math { pi, tau }
import ../instrument { Instrument }
import ../slat { Cord }
import ../vector { Vector, heading }
import ../whirl { Whirl }
import ./svg { at, degrees }

const slat_length = 62.0

// A slat spins too fast for a screen to follow, so it's drawn turning once in this much twist.
const twist_per_drawn_turn = 9000.0

pub fn color_of(instrument: Instrument) -> Literal {
  match instrument {
    :tube(:long) => "#52e3c6"
    :tube(:middle) => "#ffd95a"
    :tube(:short) => "#ff7fb6"
    :slat(:bull) => "#f2954f"
    :slat(:hornet) => "#a9b8ff"
  }
}

pub view Swung(whirl: Whirl) {
  <g class="swung" color={color_of(whirl.instrument)} transform="rotate({degrees(whirl.angle)})">
    <Wake length={whirl.length()} rate={whirl.rate} is_sounding={whirl.sound() is not none}/>
    if whirl.cord is some(cord) {
      <SlatShape length={whirl.length()} cord={cord}/>
    } else {
      <TubeShape length={whirl.length()} bow={(whirl.rate * 1.5).clamp(-24.0, 24.0)}/>
    }
  </g>
}

// The blur behind the far end is a stack of faint fans, each longer than the last.
view Wake(length: F64, rate: F64, is_sounding: Bool) {
  <g class="wake" class.sounding={is_sounding}>
    for layer in 1..=6 {
      end = heading((-rate * 0.026 * F64(layer)).clamp(-0.98 * pi, 0.98 * pi)) * length
      arc = "{length} 0 A {length} {length} 0 0 {if rate > 0.0 { 0 } else { 1 }} {at(end)}"
      <path class="fan" d="M 0 0 L {arc}"/>
      <path class="rim" d="M {arc}"/>
    }
  </g>
}

// The middle of a tube runs ahead of its tip by `bow`.
pub view TubeShape(length: F64, bow: F64) {
  live spine = "M -10 0 Q {at(Vector { x: length * 0.55, y: bow })} {length} 0"

  <path class="bore" d={@spine}/>
  <path class="bore shade" d={@spine}/>
  <path class="ribs" d={@spine}/>
  <path class="shine" d={@spine} transform="translate(0 -3.5)"/>
  <g transform="translate({length} 0) rotate({degrees((-bow).atan2(length * 0.45))})">
    <ellipse class="lip" rx="4.5" ry="11"/>
    <ellipse class="mouth" cx="0.8" rx="2.4" ry="8"/>
  </g>
}

pub view SlatShape(length: F64, cord: Cord) {
  live facing = (F64(cord.twist) / twist_per_drawn_turn * tau).cos()
  live cord_length = length - slat_length

  for side in [-1.0, 1.0] key side.to_fixed(0) {
    <path class="strand" d={strand(@cord_length + 6.0, cord.winding(), side)}/>
  }
  <g
    class="slat"
    class.back={@facing < 0.0}
    transform="translate({@cord_length} 0) scale(1 {max(@facing.abs(), 0.14).to_fixed(2)})"
  >
    <path class="wood" d="M 0 0 Q 2 -12 34 -12 Q 54 -11 {slat_length} 0 Q 54 11 34 12 Q 2 12 0 0"/>
    <path class="carving" d="M 18 -6 l 6 6 l -6 6 M 28 -7 l 7 7 l -7 7 M 39 -6 l 6 6 l -6 6"/>
    <circle class="mouth" cx="7" r="1.8"/>
  </g>
}

// One of a cord's two strands. They cross more often, and lie closer, as it winds up.
fn strand(length: F64, winding: F64, side: F64) -> Text {
  var path = "M 0 0"
  spread = 4.5 - 2.3 * winding.abs()
  for i in 1..=48 {
    along = F64(i) / 48.0
    y = side * spread * (along * pi).sin().abs().sqrt() * (along * winding * 6.0 * tau).cos()
    path.add(" {at(Vector { x: along * length, y })}")
  }

  path
}
