// The title, and the buttons that are about the whole page.
import icons { Icon }
import ../audio/speaker
import ../band { Friend }
import ../play
import ./help { Help }
import ./tap_button { TapButton }

pub view Header() {
  var is_help_open = false

  <header>
    <h1>"Whirling Tubes " <em>"& Roarers"</em></h1>
    <div class="tools">
      <TapButton
        class="tool"
        aria-label="Mute"
        data-tip="Mute"
        aria-pressed={speaker.is_muted}
        on.press={speaker.toggle_mute()}
      >
        <Icon name={if speaker.is_muted { icons.volume_x } else { icons.volume_2 }}/>
      </TapButton>
      <TapButton
        class="tool"
        aria-label="How to play"
        data-tip="How to play"
        opens_dialog={true}
        on.press={@is_help_open = true}
      >
        <Icon name={icons.circle_question_mark}/>
      </TapButton>
      if Friend.all.any(friend => not play.band.is_free(friend)) {
        <TapButton
          class="tool"
          data-tip="Stop all the friends"
          data-tip-keys="X"
          on.press={play.hush()}
        >
          <Icon name={icons.hand}/>"Stop all"
        </TapButton>
      }
    </div>
  </header>
  if @is_help_open { <Help on.close={@is_help_open = false}/> }
  match speaker.status {
    :untried | :held_back => <button class="notice {speaker.status.name}" on.click={speaker.wake()}>
      "Tap here for sound"
    </button>
    :unavailable => <p class="notice" role="alert">"This browser can't make the sound here."</p>
    :playing => {}
  }
}
