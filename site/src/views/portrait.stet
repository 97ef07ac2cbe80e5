// One friend, drawn with her feet at the origin.
import ../band { Friend }
import ../vector { Vector }
import ./svg { at }

pub type Mood = waiting | eager | doubtful | playing | cheering

data Looks { skin: Literal, clothes: Literal, hair: Literal }

table looks_of(friend: Friend) -> Looks {
  :ines => Looks { skin: "#d99064", clothes: "#ef6461", hair: "#3a1c2c" }
  :kofi => Looks { skin: "#96573b", clothes: "#f2b544", hair: "#1d1226" }
  :mei  => Looks { skin: "#f3c39a", clothes: "#6fbf8b", hair: "#171229" }
  :otto => Looks { skin: "#f6b79b", clothes: "#6a93e8", hair: "#c9562f" }
}

// Hair has a part behind the head and a fringe in front. Both are measured from the head's middle.
table back_hair(friend: Friend) -> Str {
  :ines => "M -14 -6 a 9 12 20 1 0 -1 1 M 14 -6 a 9 12 -20 1 1 1 1"
  :kofi => "M -16 5 a 9 9 0 0 1 -4 -15 a 10 10 0 0 1 11 -12 a 12 12 0 0 1 18 0 a 10 10 0 0 1 11 12 a 9 9 0 0 1 -4 15 Z"
  :mei  => "M -20 16 V -3 a 20 18 0 0 1 40 0 V 16 Z"
  :otto => "M -15 -7 l -4 -11 l 9 2 l 2 -10 l 8 6 l 7 -7 l 3 10 l 9 -1 l -4 11 Z"
}

table fringe(friend: Friend) -> Str {
  :ines => "M -18 1 a 18 19 0 0 1 36 0 Q 6 -3 0 -12 Q -6 -3 -18 1"
  :kofi => "M -17 -3 a 17 15 0 0 1 34 0 Q 0 -15 -17 -3"
  :mei  => "M -18 -5 a 18 14 0 0 1 36 0 Z"
  :otto => "M -17 -2 a 17 16 0 0 1 34 0 l -6 -7 l -5 3 l -6 -5 l -6 5 l -5 -3 Z"
}

// `hand` is where her swinging hand is, if she's holding something.
pub view Portrait(friend: Friend, mood: Mood, hand: Vector?) {
  live looks = looks_of(friend)
  live loose_hand = if mood is :eager | :cheering {
    Vector { x: 32.0, y: -84.0 }
  } else {
    Vector { x: 23.0, y: -25.0 }
  }

  <g class="body {mood.name}" class.holding={hand is not none}>
    <path class="legs" d="M -7 -26 V -2 h -4 M 7 -26 V -2 h 4"/>
    <g transform="scale(-1 1)"><Arm looks={@looks} hand={@loose_hand}/></g>
    <path fill={@looks.clothes} d="M -18 -21 Q -17 -57 0 -57 Q 17 -57 18 -21 Q 0 -16 -18 -21"/>
    <Arm looks={@looks} hand={hand else @loose_hand}/>
    <g transform="translate(0 -71)">
      <g class="head">
        <path fill={@looks.hair} d={back_hair(friend)}/>
        <circle r="17" fill={@looks.skin}/>
        <path fill={@looks.hair} d={fringe(friend)}/>
        <Face mood={mood}/>
      </g>
    </g>
  </g>
}

view Arm(looks: Looks, hand: Vector) {
  live elbow = Vector { x: if hand.y < -60.0 { 33.0 } else { 22.0 }, y: hand.y * 0.3 - 36.0 }

  <path class="arm" stroke={looks.clothes} d="M 9 -49 Q {at(@elbow)} {at(hand)}"/>
  <circle transform="translate({at(hand)})" r="5" fill={looks.skin}/>
}

view Face(mood: Mood) {
  <path class="cheeks" d="M -11 6 h 1 M 10 6 h 1"/>
  if mood == :playing {
    <path class="line" d="M -9.5 0 q 3 3.5 6 0 M 3.5 0 q 3 3.5 6 0"/>
  } else {
    <path class="eyes" d="M -6.5 0 v 1.5 M 6.5 0 v 1.5"/>
  }
  match mood {
    :waiting | :playing => <path class="line" d="M -4 8 q 4 4 8 0"/>
    :eager | :cheering => <path class="line open" d="M -4.5 7 a 4.5 5 0 0 0 9 0 Z"/>
    :doubtful => <path class="line" d="M -4 10 l 8 -1.5"/>
  }
}
