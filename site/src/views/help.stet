// How to play.
import widgets/dialog
import widgets/shortcuts
import ../commands { commands }

pub view Help(on.close) {
  <dialog.Dialog aria-label="How it works" on.close={on.close()}>
    <h2 tabindex="-1" autofocus>"How to play"</h2>
    <p>
      <b>"Hold and circle. "</b>
      "Press anywhere on the picture and draw circles. Their pace matters more than their size, and the swing takes a few turns to catch up."
    </p>
    <p>
      <b>"Tubes "</b>
      "are silent until the air in them is fast enough, and then climb their harmonics in steps. "
      "Every note but the lowest holds on as you slow a little, before it gives way to the one under it. "
      <b>"Slats "</b>
      "growl as they spin, and turn back each time the cord is wound tight."
    </p>
    <p>
      <b>"Hand it over. "</b>
      "Make three even turns on one note, and let go while the ring is green. A friend keeps it up until you tap them."
    </p>
    <p><b>"Wear headphones "</b>"to hear it wheel around your head."</p>
    <shortcuts.Sheet commands={commands}/>
    <footer><button on.click={on.close()}>"Close"</button></footer>
  </dialog.Dialog>
}
