import widgets/shortcuts
import ./coach { advice }
import ./commands { commands, perform }
import ./play
import ./views/gauge { Gauge }
import ./views/rack { Rack }
import ./views/stage { Stage }
import ./views/waver { Waver }

view Page() {
  var listener = shortcuts.Listener()

  <main
    class="dark"
    on.keydown={if @listener.press(event, commands) is some(action) { perform(action) }}
  >
    <Stage/>
    <footer class="dock">
      <p class="coach" class.ready={play.is_ready} role="status">
        {advice(play.band, play.control, play.outcome)}
      </p>
      <Rack/>
      <Gauge whirl={play.band.player.whirl}/>
      <Waver voice={play.mix.own()}/>
    </footer>
  </main>
}
