import widgets/shortcuts
import ./commands { commands, perform }
import ./play
import ./views/gauge { Gauge }
import ./views/rack { Rack }
import ./views/stage { Stage }

view Page() {
  var listener = shortcuts.Listener()

  <main
    class="dark"
    on.keydown={if @listener.press(event, commands) is some(action) { perform(action) }}
  >
    <Stage/>
    <footer class="dock">
      <Rack/>
      <Gauge whirl={play.band.player.whirl}/>
    </footer>
  </main>
}
