import random
import ./testing/playing { world_in_hunt }

// Each action, with what its key types on an English keyboard, without Shift and with it.
const presses: List<(Action, Text, Text)> = [
  (:pounce, " ", " "),
  (:start_hunt, "h", "H"),
  (:lie_low, "c", "C"),
  (:flush, "f", "F"),
  (:follow_quail, "q", "Q"),
  (:back, "Escape", "Escape"),
  (:zoom_in, "=", "+"),
  (:zoom_out, "-", "_"),
  (:sound, "m", "M"),
  (:help, "?", "?"),
]

fn meaning(key: KeyEvent) -> Action? {
  var listener = Listener()
  action_of(key, edit listener)
}

expect presses.map(press => press.0) == Action.all

test "every shortcut works whether or not the fox is creeping" {
  (action, plain, shifted) = each(presses)
  expect meaning(KeyEvent { key: plain }) == action
  expect meaning(KeyEvent { key: shifted, shift: true }) == action
  expect meaning(KeyEvent { key: plain, ctrl: true }) is none
}

test "a held key goes on zooming or pouncing, and does anything else only once" {
  (action, plain, _) = each(presses)
  again = meaning(KeyEvent { key: plain, repeat: true })
  expect if action is :zoom_in | :zoom_out | :pounce { again == action } else { again is none }
}

// On a French keyboard, for one, the key that steers left types Q.
test "in any layout, a key that steers does nothing else" {
  (_, plain, _) = each(presses)
  key = KeyEvent { key: plain, code: each("KeyW", "KeyA", "KeyS", "KeyD") }
  expect steers(key) and meaning(key) is none
}

const ways: List<(Text, Vec2)> = [
  ("ArrowRight", vec2(1, 0)),
  ("ArrowLeft", vec2(-1, 0)),
  ("ArrowUp", vec2(0, -1)),
  ("ArrowDown", vec2(0, 1)),
  ("KeyD", vec2(1, 0)),
]

// The model is all that README.md says of the keys: `is_stopped` lasts until one goes down afresh.
// The page forgets which keys are down when it can't hear them, and learns again as they repeat.
test "the keys that are down steer together, but a stopped fox waits for a fresh press" {
  set_time_limit(2m)
  var world = world_in_hunt(), keyboard = Keyboard(), dice = random.new(each(0..6))
  var down = Set<Text>(), known = Set<Text>(), shift = false, is_stopped = true, is_low = false
  for _ in 0..500 {
    code = ways[dice.below(ways.size)].0
    is_hunt_on = world.field.is_hunt_on()
    var inputs = List<Input>()
    match dice.below(12) {
      0..=5 if down.has(code) => {
        inputs = [keyboard.release(KeyEvent { code, shift })]
        _ = down.swap_remove(code)
        _ = known.swap_remove(code)
      }
      0..=2 => {
        inputs = keyboard.press(KeyEvent { code, shift })
        down.add(code)
        known.add(code)
        (is_stopped, is_low) = (false, false)
      }
      3..=7 => if down.has(code) {
        inputs = keyboard.press(KeyEvent { code, shift, repeat: true })
        known.add(code)
      }
      8 => {
        shift = not shift
        key = KeyEvent { code: "ShiftLeft", shift }
        inputs = if shift { keyboard.press(key) } else { [keyboard.release(key)] }
      }
      9 => {
        (keyboard, known) = (Keyboard(), Set())
        inputs = [:steer(vec2(0, 0), false)]
      }
      10 if is_hunt_on => {
        inputs = [:lie_low_or_get_up]
        (is_stopped, is_low) = (true, not is_low)
      }
      else => {
        inputs = [if is_hunt_on { :give_up } else { :start_hunt }]
        (is_stopped, is_low) = (true, false)
      }
    }

    for input in inputs { world.obey(input) }
    from = world.field.fox.at()
    world.step()

    var heading = vec2(0, 0)
    for (other, way) in ways {
      if known.has(other) and not is_stopped { heading += way }
    }

    expect world.field.fox.is_low == is_low
    if heading == vec2(0, 0) {
      expect world.field.fox.plan == :stand
    } else {
      expect world.field.fox.plan is :walk(to, _)
        and (to - from).normalize_or_zero().dot(heading.normalize_or_zero()) > 0.999
    }
  }
}
