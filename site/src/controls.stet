// Turns the pointer and the steering keys into Inputs, which wait here for the next frame.
//
// A steering key goes from the page to `key_down`, and the Keyboard in keys.stet says which Inputs
// it stands for. At the next frame, app.stet collects those for `World.obey`, which keeps their
// heading. At each step after that, `World.lead_fox` sends the fox that way. The pointer takes the
// same path through touch.stet, and a shortcut's Input joins it at `send`.
import shading { Vec2 }
import extra/gestures
import ./keys { Keyboard }
import ./touch { Fingers }
import ./world { Input }

var inputs: List<Input> = []
var fingers = Fingers()
var keyboard = Keyboard()

pub fn send(input: Input) { @inputs.push(input) }

pub fn collect() -> List<Input> { replace(edit @inputs, []) }

pub fn pointer_down(event: PointerEvent) { @inputs.append(@fingers.press(event)) }

pub fn pointer_move(event: PointerEvent) { @inputs.append(@fingers.move(event)) }

pub fn pointer_up(event: PointerEvent) { @inputs.append(@fingers.lift(event)) }

pub fn pointer_cancel(event: PointerEvent) { @inputs.append(@fingers.cancel(event)) }

pub fn turn_wheel(event: PointerEvent) {
  event.prevent_default()
  send(:zoom(F32(gestures.wheel(event, always_zooms: true).scale)))
}

pub fn key_down(key: KeyEvent) { @inputs.append(@keyboard.press(key)) }

// A key that goes down in the panel isn't a fresh press, but it may be held into the next hunt.
pub fn key_down_in_panel(key: KeyEvent) { send(@keyboard.hold(key)) }

pub fn key_up(key: KeyEvent) { send(@keyboard.release(key)) }

// Call this when the page stops hearing keys, since it won't be told that they've been let go. One
// that's still held is learned again when it repeats.
pub fn forget_keys() {
  @keyboard = Keyboard()
  send(:steer(Vec2.zero(), false))
}

// The same for the pointer, which a dialog can take away in the middle of a drag.
pub fn forget_fingers() {
  @fingers = Fingers()
  send(:let_go)
}

task forget_keys_on_blur {
  loop {
    await Window.wait_for(["blur"])
    forget_keys()
  }
}
