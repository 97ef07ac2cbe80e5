// The chord or the tune that she's trying for, and the books that they're chosen from.
import icons { Icon }
import widgets/dialog
import ../chord_book
import ../chords { Chord }
import ../tune_book { slips_in_words }
import ../tunes { Tune }
import ./progress { Progress }
import ./tap_button { TapButton }

pub view Goal() {
  var is_chord_book_open = false
  var is_tune_book_open = false

  <aside aria-label="Chords and tunes">
    <div class="books">
      <TapButton
        class="open"
        aria-label="Chord book"
        opens_dialog={true}
        on.press={@is_chord_book_open = true}
      >
        <Icon name={icons.book_open}/>
        <span class="words">"Chord book"</span>
        <b id="found">"{chord_book.found_count}/{Chord.all.size}"</b>
      </TapButton>
      <TapButton
        id="tune-book"
        class="open"
        aria-label="Tune book"
        opens_dialog={true}
        on.press={@is_tune_book_open = true}
      >
        <Icon name={icons.music}/>
        <span class="words">"Tune book"</span>
        <b id="finished">"{tune_book.finished_count}/{Tune.all.size}"</b>
      </TapButton>
    </div>
    if tune_book.playing is some(played) {
      <Progress played={played}/>
    } else if chord_book.goal is some(chord) {
      <p id="goal"><small>"Try for"</small>" {chord.title}"</p>
      <Letters chord={chord}/>
    } else {
      <p id="goal">"You found them all!"</p>
    }
  </aside>
  if @is_chord_book_open { <ChordBook on.close={@is_chord_book_open = false}/> }
  if @is_tune_book_open { <TuneBook on.close={@is_tune_book_open = false}/> }
}

// A letter is lit while it's sounding. Those that would spoil the chord come last, struck out.
view Letters(chord: Chord) {
  <ul class="letters">
    for letter in chord.letters {
      <li class.lit={chord_book.letters.has(letter)}>{letter.label}</li>
    }
    for letter in chord_book.letters.filter(other => not chord.letters.has(other)) {
      <li class="stray"><del>{letter.label}</del></li>
    }
  </ul>
}

view ChordBook(on.close) {
  <Book title="Chord book" on.close={on.close()}>
    <p>
      "Sound a chord's notes together, in any octave, and hold them for a moment. Choose one, and stars will mark the tubes and notes that it needs."
    </p>
    <div class="pages">
      for chord in Chord.all {
        is_found = chord_book.is_found(chord)
        <PageButton
          is_ticked={is_found}
          aria-pressed={chord_book.goal == chord}
          aria-label="{chord.title}{if is_found { ", found" } else { "" }}"
          on.click={
            chord_book.try_for(chord)
            on.close()
          }
        >
          {chord.title} <small>{chord.letters.map(letter => letter.label).join(" · ")}</small>
        </PageButton>
      }
    </div>
  </Book>
}

view TuneBook(on.close) {
  <Book title="Tune book" on.close={on.close()}>
    <p>
      "Hold each note for a second. To give a sound, hand it to a friend, and to wind a slat, keep it growling until it turns back. Two seconds on a wrong note is a slip."
    </p>
    <div class="pages tunes">
      for tune in Tune.all {
        best = tune_book.best_of(tune).map(slips => "Best: {slips_in_words(slips)}")
        <PageButton
          is_ticked={best is not none}
          aria-pressed={tune_book.playing?.tune == tune}
          aria-label={if best is some(words) { "{tune.title}. {words}" } else { tune.title }}
          aria-describedby="steps-of-{tune.name}"
          on.click={
            tune_book.start(tune)
            on.close()
          }
        >
          "{tune.title} ({tune.played_on})"
          <small id="steps-of-{tune.name}">
            {tune.steps().map(step => step.label()).join(", ")}
          </small>
          if best is some(words) { <small class="best">{words}</small> }
        </PageButton>
      }
    </div>
  </Book>
}

// The frame of either book.
view Book(title: Str, children: view(), on.close) {
  <dialog.Dialog aria-label="Your {title.lower_ascii()}" on.close={on.close()}>
    <h2>{title}</h2>
    children()
    <footer><button on.click={on.close()}>"Close"</button></footer>
  </dialog.Dialog>
}

// A chord or a tune in its book. It's ticked once she has found or finished it.
view PageButton(is_ticked: Bool, children: view(), ...button) {
  <button class="plain page" class.found={is_ticked} ...>
    <Icon name={if is_ticked { icons.circle_check } else { icons.circle_dashed }}/>
    <span>children()</span>
  </button>
}
