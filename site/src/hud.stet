// The words and buttons that lie over the picture.
import icons { Icon }
import storage
import widgets/dialog
import widgets/shortcuts
import widgets/tooltips
import ./arrow { Arrow }
import ./best { Best, Feathers, Verdict }
import ./controls
import ./diary { Diary }
import ./field/flock { family_count }
import ./keys { Action }
import ./scene/light
import ./score { Score }
import ./sound
import ./world { Status }

// How long the buttons of the "Time's up" panel are unavailable.
const reading_time = 1.5s

var listener = shortcuts.Listener()
var shows_help = false
var verdict: Verdict? = none

live saved_best = storage.slot("best", Best {}, shows_notice: false)

fn perform(action: Action) {
  match action {
    :pounce => controls.send(:pounce)
    :start_hunt => {
      controls.send(:start_hunt)
      return_to_meadow()
    }
    :lie_low => controls.send(:lie_low_or_get_up)
    :flush => controls.send(:flush)
    :follow_quail => controls.send(:follow_quail)
    :back => {
      // No quail is followed in a hunt, so only one of these can apply.
      controls.send(:follow_fox)
      controls.send(:give_up)
      return_to_meadow()
    }
    :zoom_in => controls.send(:zoom(1.5))
    :zoom_out => controls.send(:zoom(1 / 1.5))
    :sound => sound.toggle()
    :help => {
      controls.forget_keys()
      @shows_help = true
    }
  }
}

// The button that was pressed is about to go, and mustn't take the keys with it.
fn return_to_meadow() {
  @verdict = none
  Window.focus("meadow")
}

// Call this once, when a hunt has run its full time.
pub fn end_hunt(feathers: Size) {
  controls.forget_fingers()
  @shows_help = false
  @verdict = @saved_best.change(it => it.enter(Feathers(feathers)))
}

pub fn perform_shortcut(key: KeyEvent) {
  if keys.action_of(key, edit @listener) is some(action) { perform(action) }
}

// Space presses a button that has the focus, so it mustn't make the fox pounce too. A click leaves
// the focus where it was, so that Space still pounces afterward.
pub view Hud(status: Status) {
  <div
    class="overlay"
    on.keydown={if event.key == " " { event.stop_propagation() }}
    on.mousedown={event.prevent_default()}
  >
    <header class="tally glass">
      <h1>"Calling Through the Fog"</h1>
      <p>"{status.together} of {family_count} families together"</p>
      <progress
        aria-label="Families together"
        max={family_count}
        value={status.together}
      ></progress>
    </header>
    if status.diary is some(page) { <DiaryCard page={page}/> }
    if status.score is some(so_far) { <ScoreCard so_far={so_far}/> }
    <footer class="foot">
      <div role="status">
        if status.report is some(report) {
          <p key={report.landed} class="report glass" class.won={report.has_won}>{report.words}</p>
        }
      </div>
      if status.is_fox_wild {
        <p class="hint glass">"Drag to lead the fox and roll the fog. Tap to pounce."</p>
      }
      <Tools is_hunt_on={status.score is not none} is_fox_low={status.is_fox_low}/>
    </footer>
  </div>
  <tooltips.Tooltips/>
  if @shows_help { <Help/> }
  if @verdict is some(verdict) { <Ending outcome={verdict}/> }
}

pub view Waymark(way: Arrow) {
  <div
    class="arrow"
    class.upward={way.degrees.abs() < 90}
    role="img"
    aria-label="A lost bird, {way.distance} away"
    style.left="{F64(way.at.x)}px"
    style.top="{F64(way.at.y)}px"
    style.color="oklch(0.76 0.17 {light.family_hue(way.family)})"
  >
    <Icon name={icons.navigation_2} style.rotate="{F64(way.degrees)}deg"/>
    <span>{way.distance}</span>
  </div>
}

view DiaryCard(page: Diary) {
  <aside
    class="diary glass"
    aria-label="What this quail knows"
    style.border-color="oklch(0.76 0.17 {light.family_hue(page.family)})"
  >
    <header>
      <hgroup><h2>{page.name}</h2><p>"{page.doing} · {page.count}"</p></hgroup>
      <IconButton label="Back to the fox" action={:back}><Icon name={icons.x}/></IconButton>
    </header>
    <ul>
      for entry in page.relatives {
        <li class.present={entry.is_present}><b>{entry.name}</b>" "<span>{entry.news}</span></li>
      }
    </ul>
    <p class="nerve"><b>{page.fox}</b>" "<span>"nerve to call {page.nerve}%"</span></p>
    <p class="legend">"The white circle is its sight."</p>
  </aside>
}

view ScoreCard(so_far: Score) {
  <aside class="score glass" aria-label="The hunt">
    <p role="timer" aria-label="Time left" class.urgent={so_far.is_nearly_over}>
      <Icon name={icons.timer}/>{so_far.time_left}
    </p>
    // A new key plays the animation again.
    <p key={so_far.feathers} class="feathers" class.won={so_far.feathers > 0}>
      <Icon name={icons.feather}/>{score.in_feathers(so_far.feathers)}
    </p>
  </aside>
}

view Tools(is_hunt_on: Bool, is_fox_low: Bool) {
  <div class="tools glass">
    <div class="worded">
      if is_hunt_on {
        <button class="ghost" aria-pressed={is_fox_low} on.click={perform(:lie_low)}>
          <Icon name={icons.arrow_down_to_line}/>"Lie low"
        </button>
        <button class="ghost" on.click={perform(:back)}><Icon name={icons.flag}/>"Give up"</button>
      } else {
        <button class="ghost" on.click={perform(:start_hunt)}>
          <Icon name={icons.feather}/>"Start a hunt"
        </button>
        <button class="ghost" on.click={perform(:flush)}>
          <Icon name={icons.bird}/>"Flush the field"
        </button>
        <button class="ghost" on.click={perform(:follow_quail)}>
          <Icon name={icons.footprints}/>"Follow a quail"
        </button>
      }
    </div>
    <div>
      <IconButton label="Zoom out" action={:zoom_out}><Icon name={icons.zoom_out}/></IconButton>
      <IconButton label="Zoom in" action={:zoom_in}><Icon name={icons.zoom_in}/></IconButton>
      <IconButton
        label={if sound.is_on { "Turn sound off" } else { "Turn sound on" }}
        action={:sound}
      >
        <Icon name={if sound.is_on { icons.volume_2 } else { icons.volume_x }}/>
      </IconButton>
      <IconButton label="Help" action={:help}><Icon name={icons.info}/></IconButton>
    </div>
  </div>
}

view IconButton(label: Str, action: Action, children: view()) {
  <button class="ghost icon" aria-label={label} data-tip={label} on.click={perform(action)}>
    children()
  </button>
}

// The viewer may still be pouncing as this opens, so neither Space nor a tap outside it closes it,
// and its buttons wait.
view Ending(outcome: Verdict) {
  var is_ready = false
  var was_pressed_early = false

  task hold_buttons {
    await sleep(reading_time)
    @is_ready = true
  }

  // A press that began too soon still makes a click as it lifts. A key's click has no count.
  fn counts(click: PointerEvent) -> Bool { click.click_count == 0 or not @was_pressed_early }

  <dialog.AlertDialog
    class="ending"
    aria-label="Time's up"
    on.close={return_to_meadow()}
    on.keydown={
      // The page hears keys come up in here, but not go down.
      controls.key_down_in_panel(event)

      // The other shortcuts would take Escape and Space from the dialog.
      if event.key is "h" | "H" { perform_shortcut(event) }
    }
  >
    <h2 tabindex="-1" autofocus>"Time's up"</h2>
    <p class="haul" class.won={outcome.feathers > 0}>
      <Icon name={icons.feather}/>{score.in_feathers(outcome.feathers)}
    </p>
    <p>{outcome.standing.words()}</p>
    <p>
      "Best so far: {score.in_feathers(outcome.best)}"
      if @saved_best.has_failed { ", which this browser couldn't save" }
    </p>
    <footer on.pointerdown={@was_pressed_early = not @is_ready}>
      <button
        class="primary"
        disabled={not @is_ready}
        on.click={if counts(event) { perform(:start_hunt) }}
      >
        "Hunt again"
      </button>
      <button disabled={not @is_ready} on.click={if counts(event) { return_to_meadow() }}>
        "Back to watching"
      </button>
    </footer>
  </dialog.AlertDialog>
}

view Help() {
  <dialog.Dialog aria-label="Help" on.close={@shows_help = false}>
    // The focus would otherwise start at the button, and scroll the instructions out of sight.
    <h2 tabindex="-1" autofocus>"Calling Through the Fog"</h2>
    <p>
      "Each ring is a quail calling to its family, and each family has its own color. A bird "
      "only knows where it last saw or heard the others. When all of them meet, they tread a knot."
    </p>
    <p>
      "You are the fox. Hold the pointer down to lead it, or steer with the arrow keys. Birds hear a "
      "running fox and fall silent, so creep up on them by holding close to it, or with Shift. Drag "
      "to roll the fog: the thicker it lies on a bird, the less that bird can see."
    </p>
    <p>
      "Once 20 families or fewer are still searching, an arrow beside the fox points to the nearest "
      "lost bird, though never to one that a hunt hides."
    </p>
    <h3>"A hunt by ear"</h3>
    <p>
      "A hunt gives you two minutes to win feathers. Birds on the ground are hidden, except where a "
      "call clears the fog. Pounce beside a lost bird that knew of no fox as you sprang, and it "
      "leaves you a feather. Each bird has only one to give, and a family that's together is safe."
    </p>
    <p>
      "To surprise a bird, creep, since it hears you run or leap from far off. It sees a little "
      "farther than you can leap, so spring early and land just short of it. Or lie low, drag the "
      "fog over it to blind it, and tap it to creep up and pounce. A bird with a red mark of alarm "
      "knows of you, and takes ten seconds to forget."
    </p>
    <shortcuts.Sheet commands={keys.commands}/>
    <button class="primary" on.click={@shows_help = false}>"Back to the meadow"</button>
  </dialog.Dialog>
}
