// The help, which is a dialog over the meadow.
import widgets/dialog
import widgets/shortcuts
import ./controls
import ./keys

pub var is_open = false

// The page hears no keys while this is open.
pub fn open() {
  controls.forget_keys()
  @is_open = true
}

pub fn close() { @is_open = false }

pub view Help() {
  <dialog.Dialog aria-label="Help" on.close={close()}>
    // The focus would otherwise start at the button, and scroll the instructions out of sight.
    <h2 tabindex="-1" autofocus>"Calling Through the Fog"</h2>
    <p>
      "Each ring is a quail calling to its family, and each family has its own color. A bird "
      "only knows where it last saw or heard the others. When all of them meet, they tread a knot."
    </p>
    <p>
      "You are the fox. Hold the pointer down to lead it, or steer with the arrow keys. Birds hear a "
      "running fox and fall silent, so creep up on them by holding close to it, or with Shift. Drag "
      "to roll the fog: the thicker it lies on a bird, the less that bird can see."
    </p>
    <p>
      "Once 20 families or fewer are still searching, an arrow beside the fox points to the nearest "
      "lost bird, though never to one that a hunt hides."
    </p>
    <h3>"A hunt by ear"</h3>
    <p>
      "A hunt gives you two minutes to win feathers. Birds on the ground are hidden, except where a "
      "call clears the fog. Pounce beside a lost bird that knew of no fox as you sprang, and it "
      "leaves you a feather. Each bird has only one to give, and a family that's together is safe."
    </p>
    <p>
      "To surprise a bird, creep, since it hears you run or leap from far off. It sees a little "
      "farther than you can leap, so spring early and land just short of it. Or lie low, drag the "
      "fog over it to blind it, and tap it to creep up and pounce. A bird with a red mark of alarm "
      "knows of you, and takes ten seconds to forget."
    </p>
    <shortcuts.Sheet commands={keys.commands}/>
    <button class="primary" on.click={close()}>"Back to the meadow"</button>
  </dialog.Dialog>
}
