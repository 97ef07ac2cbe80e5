// The chord that she's trying for, and the book that it's chosen from.
import icons { Icon }
import widgets/dialog
import ../book
import ../chords { Chord }

pub view Goal() {
  var is_book_open = false

  <aside aria-label="Chords">
    <button class="open" aria-label="Chord book" on.click={@is_book_open = true}>
      <Icon name={icons.book_open}/>
      <span class="words">"Chord book"</span>
      <b id="found">"{book.found_count}/{Chord.all.size}"</b>
    </button>
    if book.goal is some(chord) {
      <p id="goal"><small>"Try for"</small>" {chord.title}"</p>
      <Letters chord={chord}/>
    } else {
      <p id="goal">"You found them all!"</p>
    }
  </aside>
  if @is_book_open { <Book on.close={@is_book_open = false}/> }
}

// A letter is lit while it's sounding. Those that would spoil the chord come last, struck out.
view Letters(chord: Chord) {
  <ul class="letters">
    for letter in chord.letters {
      <li class.lit={book.letters.has(letter)}>{letter.label}</li>
    }
    for letter in book.letters.filter(other => not chord.letters.has(other)) {
      <li class="stray"><del>{letter.label}</del></li>
    }
  </ul>
}

view Book(on.close) {
  <dialog.Dialog aria-label="Your chord book" on.close={on.close()}>
    <h2>"Chord book"</h2>
    <p>
      "Sound a chord's notes together, in any octave, and hold them for a moment. Choose one, and stars will mark the tubes and notes that it needs."
    </p>
    <div class="pages">
      for chord in Chord.all {
        <button
          class="plain page"
          class.found={book.is_found(chord)}
          aria-pressed={book.goal == chord}
          aria-label="{chord.title}{if book.is_found(chord) { ", found" } else { "" }}"
          on.click={
            book.try_for(chord)
            on.close()
          }
        >
          <Icon name={if book.is_found(chord) { icons.circle_check } else { icons.circle_dashed }}/>
          <span>
            {chord.title} <small>{chord.letters.map(letter => letter.label).join(" · ")}</small>
          </span>
        </button>
      }
    </div>
    <footer><button on.click={on.close()}>"Close"</button></footer>
  </dialog.Dialog>
}
