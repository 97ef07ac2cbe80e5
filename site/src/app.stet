import widgets/shortcuts
import widgets/toasts
import widgets/tooltips
import ./audio/speaker
import ./band { Band }
import ./coach { advice }
import ./commands { commands, perform }
import ./play
import ./tune_book
import ./views/gauge { Gauge }
import ./views/goal { Goal }
import ./views/header { Header }
import ./views/rack { Rack }
import ./views/stage { Stage }
import ./views/waver { Waver }

// Nothing hands a swing over but a key's command, or letting go of the picture.
claim never uses Band.hand_over except [perform, play.let_go]

view Page() {
  var listener = shortcuts.Listener()

  <main
    class="dark"
    on.pointerdown={speaker.wake()}
    on.pointerup={speaker.wake()}
    on.keydown={
      speaker.wake()
      if @listener.press(event, commands) is some(action) { perform(action, event.repeat) }
    }
  >
    <Stage/>
    <Header/>
    <Goal/>
    <Dock/>
    <toasts.ToastList/>
    <tooltips.Tooltips/>
  </main>
}

view Dock() {
  live coaching = advice(play.band, play.control, play.outcome, tune_book.due)

  <footer class="dock">
    <p class="coach" class.ready={@coaching.urges_handover} role="status">{@coaching.words}</p>
    <Rack/>
    <Gauge whirl={play.band.player.whirl}/>
    <Waver voice={play.mix.own()}/>
  </footer>
}
