// Turns the pointer and the steering keys into Inputs, which wait here for the next frame.
import shading { Vec2 }
import extra/gestures
import ./keys { Keyboard }
import ./touch { Fingers }
import ./world { Input }

var inputs: List<Input> = []
var fingers = Fingers()
var keyboard = Keyboard()

pub fn send(input: Input) { @inputs.push(input) }

pub fn collect() -> List<Input> { replace(edit @inputs, []) }

pub fn press(event: PointerEvent) { @inputs.append(@fingers.press(event)) }

pub fn move(event: PointerEvent) { @inputs.append(@fingers.move(event)) }

pub fn lift(event: PointerEvent) { @inputs.append(@fingers.lift(event)) }

pub fn cancel(event: PointerEvent) { @inputs.append(@fingers.cancel(event)) }

pub fn turn_wheel(event: PointerEvent) {
  event.prevent_default()
  send(:zoom(F32(gestures.wheel(event, always_zooms: true).scale)))
}

pub fn press_key(key: KeyEvent) { @inputs.append(@keyboard.press(key)) }

pub fn note_key(key: KeyEvent, is_down: Bool) { send(@keyboard.note(key, is_down)) }

// Call this when the page stops hearing keys, since it won't be told that they've been let go.
pub fn release_keys() {
  @keyboard = Keyboard()
  send(:steer(Vec2.zero(), false))
}

// The same for the pointer, which a dialog can take away in the middle of a drag.
pub fn release_fingers() {
  @fingers = Fingers()
  send(:let_go)
}

task release_keys_on_blur {
  loop {
    await Window.wait_for(["blur"])
    release_keys()
  }
}
