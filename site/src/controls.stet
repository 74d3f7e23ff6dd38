// Turns the pointer and the steering keys into Inputs, which wait here for the next frame.
import shading { Vec2, vec2 }
import extra/gestures
import ./keys
import ./touch { Fingers }
import ./world { Input }

var inputs: List<Input> = []
var fingers = Fingers()
var held_keys: List<Text> = []

pub fn send(input: Input) { @inputs.push(input) }

pub fn collect() -> List<Input> { replace(edit @inputs, []) }

pub fn press(event: PointerEvent) { @inputs.append(@fingers.press(event)) }

pub fn move(event: PointerEvent) { @inputs.append(@fingers.move(event)) }

pub fn lift(event: PointerEvent) { @inputs.append(@fingers.lift(event)) }

pub fn cancel(event: PointerEvent) { @inputs.append(@fingers.cancel(event)) }

pub fn turn_wheel(event: PointerEvent) {
  event.prevent_default()
  send(:zoom(F32(gestures.wheel(event, always_zooms: true).scale)))
}

pub fn steer(event: KeyEvent, is_down: Bool) {
  @held_keys.retain(code => code != event.code)
  if is_down and keys.steers(event) { @held_keys.push(event.code) }

  var heading = vec2(0, 0)
  for code in @held_keys { heading += keys.heading_of(code) }
  send(:steer(heading, event.shift))
}

// Call this when the page stops hearing keys, since it won't be told that they've been let go.
pub fn release_keys() {
  @held_keys.clear()
  send(:steer(Vec2.zero(), false))
}

// The same for the pointer, which a dialog can take away in the middle of a drag.
pub fn release_fingers() {
  @fingers = Fingers()
  send(:let_go)
}

task release_keys_on_blur {
  loop {
    await Window.wait_for(["blur"])
    release_keys()
  }
}
