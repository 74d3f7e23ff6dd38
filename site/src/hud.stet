// The words and buttons that lie over the picture.
import icons { Icon }
import widgets/tooltips
import ./actions { perform }
import ./arrow { Arrow }
import ./diary { Diary }
import ./field/flock { family_count }
import ./keys { Action }
import ./labels { Label }
import ./scene/light
import ./score { Score }
import ./sound
import ./world { Status }

// Space presses a button that has the focus, so it mustn't make the fox pounce too. A click leaves
// the focus where it was, so that Space still pounces afterward.
pub view Hud(status: Status) {
  <div
    class="overlay"
    on.keydown={if event.key == " " { event.stop_propagation() }}
    on.mousedown={event.prevent_default()}
  >
    <header class="tally glass">
      <h1>"Calling Through the Fog"</h1>
      <p>"{status.together} of {family_count} families together"</p>
      <progress
        aria-label="Families together"
        max={family_count}
        value={status.together}
      ></progress>
    </header>
    if status.diary is some(page) { <DiaryCard page={page}/> }
    if status.score is some(so_far) { <ScoreCard so_far={so_far}/> }
    <footer class="foot">
      <div role="status">
        if status.report is some(report) {
          <p key={report.landed} class="report glass" class.won={report.has_won}>{report.words}</p>
        }
      </div>
      if status.is_fox_wild {
        <p class="hint glass">"Drag to lead the fox and roll the fog. Tap to pounce."</p>
      }
      <Tools is_hunt_on={status.score is not none} is_fox_low={status.is_fox_low}/>
    </footer>
  </div>
  <tooltips.Tooltips/>
}

// The card says all that these do, for those who can't see them.
pub view LabelsView(labels: [Label]) {
  <div class="names" aria-hidden="true">
    for label in labels {
      <span style.left="{F64(label.at.x)}px" style.top="{F64(label.at.y)}px">{label.name}</span>
    }
  </div>
}

pub view ArrowView(arrow: Arrow) {
  color = light.family_oklch(arrow.family)

  <div
    class="arrow"
    class.upward={arrow.degrees.abs() < 90}
    role="img"
    aria-label="A lost bird, {arrow.distance} away"
    style.left="{F64(arrow.at.x)}px"
    style.top="{F64(arrow.at.y)}px"
    style.color="oklch({color.lightness} {color.chroma} {color.hue})"
  >
    <Icon name={icons.navigation_2} style.rotate="{F64(arrow.degrees)}deg"/>
    <span>{arrow.distance}</span>
  </div>
}

view DiaryCard(page: Diary) {
  color = light.family_oklch(page.family)

  <aside
    class="diary glass"
    aria-label="What this quail knows"
    style.border-color="oklch({color.lightness} {color.chroma} {color.hue})"
  >
    <header>
      <hgroup><h2>{page.name}</h2><p>"{page.doing} · {page.count}"</p></hgroup>
      <IconButton label="Back to the fox" action={:back}><Icon name={icons.x}/></IconButton>
    </header>
    <ul>
      for entry in page.relatives {
        <li class.present={entry.is_present}><b>{entry.name}</b>" "<span>{entry.news}</span></li>
      }
    </ul>
    <p class="nerve"><b>{page.fox}</b>" "<span>"nerve to call {page.nerve}%"</span></p>
    <p class="legend">"The white circle is its sight."</p>
  </aside>
}

view ScoreCard(so_far: Score) {
  <aside class="score glass" aria-label="The hunt">
    <p role="timer" aria-label="Time left" class.urgent={so_far.is_nearly_over}>
      <Icon name={icons.timer}/>{so_far.time_left}
    </p>
    // A new key plays the animation again.
    <p key={so_far.feathers} class="feathers" class.won={so_far.feathers > 0}>
      <Icon name={icons.feather}/>{score.in_feathers(so_far.feathers)}
    </p>
  </aside>
}

view Tools(is_hunt_on: Bool, is_fox_low: Bool) {
  <div class="tools glass">
    <div class="worded">
      if is_hunt_on {
        <button class="ghost" aria-pressed={is_fox_low} on.click={perform(:lie_low)}>
          <Icon name={icons.arrow_down_to_line}/>"Lie low"
        </button>
        <button class="ghost" on.click={perform(:back)}><Icon name={icons.flag}/>"Give up"</button>
      } else {
        <button class="ghost" on.click={perform(:start_hunt)}>
          <Icon name={icons.feather}/>"Start a hunt"
        </button>
        <button class="ghost" on.click={perform(:flush)}>
          <Icon name={icons.bird}/>"Flush the field"
        </button>
        <button class="ghost" on.click={perform(:follow_quail)}>
          <Icon name={icons.footprints}/>"Follow a quail"
        </button>
      }
    </div>
    <div>
      <IconButton label="Zoom out" action={:zoom_out}><Icon name={icons.zoom_out}/></IconButton>
      <IconButton label="Zoom in" action={:zoom_in}><Icon name={icons.zoom_in}/></IconButton>
      <IconButton
        label={if sound.is_on { "Turn sound off" } else { "Turn sound on" }}
        action={:sound}
      >
        <Icon name={if sound.is_on { icons.volume_2 } else { icons.volume_x }}/>
      </IconButton>
      <IconButton label="Help" action={:help}><Icon name={icons.info}/></IconButton>
    </div>
  </div>
}

view IconButton(label: Str, action: Action, children: view()) {
  <button class="ghost icon" aria-label={label} data-tip={label} on.click={perform(action)}>
    children()
  </button>
}
