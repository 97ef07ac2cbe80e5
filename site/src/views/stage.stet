// The picture that's played on.
import ../chord_book
import ../play
import ../vector { Vector }
import ./friends { Friends }
import ./girl { Girl }
import ./ring { FireflyShape, NoteName, Ring }
import ./scenery { Scenery }
import ./sky { Sky }

fn pixel_of(event: PointerEvent) -> Vector { Vector { x: event.client_x, y: event.client_y } }

fn place_of(event: PointerEvent) -> Vector? {
  play.layout.place_at(
    Vector { x: event.x, y: event.y },
    Vector { x: event.width, y: event.height },
  )
}

pub view Stage() {
  <div class="stage">
    <Scenery layout={play.layout}/>
    <svg
      id="field"
      class.holding={play.control.leader() == :pointer}
      viewBox={play.layout.view_box()}
      preserveAspectRatio="xMidYMax"
      role="group"
      aria-label="A hillside at sunset"
      on.pointerdown={
        if event.button == 0 and place_of(event) is some(place) {
          play.grab(event.id, pixel_of(event), place)
        }
      }
      on.pointermove={
        if place_of(event) is some(place) { play.drag(event.id, pixel_of(event), place) }
      }
      on.pointerup={play.let_go(event.id)}
      // Otherwise a finger that lifts in mid circle is a fling, and the next tap only stops that.
      on.touchstart={event.prevent_default()}
      on.contextmenu={event.prevent_default()}
      on.pointercancel={play.drop(event.id)}
    >
      <Sky trail={play.trail} ticks_since_sample={play.ticks_since_sample} layout={play.layout}/>
      <Friends/>
      <Ring
        player={play.band.player}
        is_held={play.control.leader() != :nobody}
        is_ready={play.is_ready}
        has_firefly={play.wanted is not none}
      />
      <Girl player={play.band.player} voice={play.mix.own()}/>
      if play.wanted is not none { <FireflyShape firefly={play.firefly}/> }
      if play.band.player.whirl.sound() is some(:note(note)) { <NoteName note={note}/> }
    </svg>
    if chord_book.sounding is some(chord) { <p id="chord" key={chord.name}>{chord.title}</p> }
  </div>
}
