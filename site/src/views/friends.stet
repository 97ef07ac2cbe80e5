// The friends on the hillside, and what they're swinging.
import ../band { Friend, Part }
import ../placing { Spot, feet_of, held_end, raised_hand }
import ../play
import ../tune_book
import ./portrait { Mood, Portrait }
import ./svg { placement }
import ./swung { Swung, color_of }

pub view Friends() {
  for friend in Friend.all { <Standing friend={friend}/> }
  for friend in Friend.all {
    part = play.band.part_of(friend) else continue
    <g
      id="part-{friend.name}"
      class="part"
      transform={placement(held_end(part, feet_of(friend, play.layout)))}
    >
      <Swung whirl={part.whirl}/>
    </g>
  }
}

// A friend who has something to say about a handover leaves off cheering to say it.
fn mood_of(friend: Friend) -> Mood {
  mood = usual_mood_of(friend)
  if tune_book.is_cheering and mood is :waiting | :playing { :cheering } else { mood }
}

fn usual_mood_of(friend: Friend) -> Mood {
  if play.band.kept_by(friend) is not none { return :playing }
  if play.band.next_free() != friend { return :waiting }
  if play.is_ready { return :eager }
  if play.outcome is some(:refused(:unsteady(_))) { :doubtful } else { :waiting }
}

view Standing(friend: Friend) {
  live mood = mood_of(friend)
  live hand = play.band.part_of(friend).map(part => raised_hand(part))

  <g id={friend.name} transform={placement(feet_of(friend, play.layout))}>
    <Portrait friend={friend} mood={@mood} hand={@hand}/>
    if play.band.kept_by(friend) is some(sound) {
      <StopTag friend={friend} label={sound.label()} color={color_of(sound.instrument())}/>
    } else {
      <text class="name" y="21">{friend.title}</text>
    }
    if @mood == :eager { <Bubble words="Ready!"/> }
    if @mood == :doubtful { <Bubble words="Not yet!"/> }
    if @mood == :cheering { <Bubble words="Bravo!"/> }
  </g>
}

// The whole friend is a button while she's swinging. A press on her doesn't take hold of the swing.
view StopTag(friend: Friend, label: Str, color: Literal) {
  <g
    class="stop"
    role="button"
    tabindex="0"
    aria-label="Stop {friend.title}'s {label}"
    on.pointerdown={
      event.stop_propagation()
      if event.button == 0 { play.stop(friend) }
    }
    on.click={play.stop(friend)}
    on.keydown.enter={play.stop(friend)}
    on.keydown.space={play.stop(friend)}
  >
    <rect class="reach" x="-38" y="-124" width="76" height="156" rx="12"/>
    <rect x="-36" y="6" width="72" height="23" rx="11.5" fill={color}/>
    <text x="-7" y="22.5">{label}</text>
    <path d="M 21 14 l 7 7 m 0 -7 l -7 7"/>
  </g>
}

view Bubble(words: Str) {
  <g class="bubble">
    <path d="M -26 -146 H 26 a 14 14 0 0 1 0 28 H 7 l -7 9 l -7 -9 H -26 a 14 14 0 0 1 0 -28"/>
    <text y="-127">{words}</text>
  </g>
}
