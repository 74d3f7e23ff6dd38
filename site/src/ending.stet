// How a hunt ends when time's up: its feathers are entered for the best, and a panel gives the
// result.
import icons { Icon }
import storage
import widgets/dialog
import ./actions
import ./best { Best, Feathers, Verdict }
import ./controls
import ./help
import ./score

// How long the panel's buttons are unavailable.
const reading_time = 1.5s

// The panel is open while there's a verdict.
pub var verdict: Verdict? = none

live saved_best = storage.slot("best", Best {}, shows_notice: false)

// Call this once, when a hunt has run its full time.
pub fn end_hunt(feathers: Size) {
  controls.forget_fingers()
  help.close()
  @verdict = @saved_best.change(it => it.enter(Feathers(feathers)))
}

// Closes the panel, if it's open, and gives the meadow the focus. The button that was pressed is
// about to go, and mustn't take the keys with it.
pub fn return_to_meadow() {
  @verdict = none
  Window.focus("meadow")
}

// The viewer may still be pouncing as this opens, so neither Space nor a tap outside it closes it,
// and its buttons wait.
pub view Ending(outcome: Verdict) {
  var is_ready = false
  var was_pressed_early = false

  task hold_buttons {
    await sleep(reading_time)
    @is_ready = true
  }

  // A press that began too soon still makes a click as it lifts. A key's click has no count.
  fn counts(click: PointerEvent) -> Bool { click.click_count == 0 or not @was_pressed_early }

  <dialog.AlertDialog
    class="ending"
    aria-label="Time's up"
    on.close={return_to_meadow()}
    on.keydown={
      // The page hears keys come up in here, but not go down.
      controls.key_down_in_panel(event)

      // The other shortcuts would take Escape and Space from the dialog.
      if event.key is "h" | "H" { actions.perform_shortcut(event) }
    }
  >
    <h2 tabindex="-1" autofocus>"Time's up"</h2>
    <p class="haul" class.won={outcome.feathers > 0}>
      <Icon name={icons.feather}/>{score.in_feathers(outcome.feathers)}
    </p>
    <p>{outcome.standing.words()}</p>
    <p>
      "Best so far: {score.in_feathers(outcome.best)}"
      if @saved_best.has_failed { ", which this browser couldn't save" }
    </p>
    <footer on.pointerdown={@was_pressed_early = not @is_ready}>
      <button
        class="primary"
        disabled={not @is_ready}
        on.click={if counts(event) { actions.perform(:start_hunt) }}
      >
        "Hunt again"
      </button>
      <button disabled={not @is_ready} on.click={if counts(event) { return_to_meadow() }}>
        "Back to watching"
      </button>
    </footer>
  </dialog.AlertDialog>
}
