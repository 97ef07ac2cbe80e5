// The tune that she's playing: the steps that are done, due and next, and her slips.
import ../attempt { Attempt }
import ../tune_book { slips_in_words }
import ./tap_button { TapButton }

pub view Progress(played: Attempt) {
  <div class="heading">
    <p id="tune" role="status">
      "{played.tune.title} "<small>{slips_in_words(played.slips)}</small>
    </p>
    <TapButton
      class="leave"
      on.press={
        tune_book.leave()
        Window.focus("tune-book")
      }
    >
      "Leave tune"
    </TapButton>
  </div>
  <ol class="steps" aria-label="Steps">
    for i, step in played.tune.steps() key i {
      <li
        class.done={i < played.steps_done}
        class.due={i == played.steps_done}
        class.next={i == played.steps_done + 1}
        aria-current={if i == played.steps_done { "step" } else { "false" }}
      >
        if i == played.steps_done { <i style.width="{(100.0 * played.fill()).round()}%"></i> }
        <span>{step.label()}</span>
      </li>
    }
  </ol>
}
