// Turns the pointer and the steering keys into Inputs, which wait here for the next frame.
import shading { Vec2, vec2 }
import extra/gestures
import ./keys
import ./world { Input }

// A press that lasts longer than this many milliseconds leads the fox, and isn't a tap.
const longest_tap = 300.0

var inputs: List<Input> = []
var pointers = gestures.Pointers.new()
var pressed_at = 0.0
var held_keys: List<Text> = []

pub fn send(input: Input) { @inputs.push(input) }

pub fn collect() -> List<Input> { replace(edit @inputs, []) }

fn point_of(event: PointerEvent) -> Vec2 {
  vec2(F32(event.x / max(event.width, 1.0)), F32(event.y / max(event.height, 1.0)))
}

// A second finger is for pinching.
pub fn press(event: PointerEvent) {
  if event.button != 0 { return }
  @pointers.press(event)
  @pressed_at = event.time_stamp
  send(if @pointers.count() == 1 { :hold(point_of(event)) } else { :let_go })
}

pub fn move(event: PointerEvent) {
  motion = @pointers.move(event) else return
  send(if motion.pointer_count == 1 { :hold(point_of(event)) } else { :zoom(F32(motion.scale)) })
}

pub fn lift(event: PointerEvent) {
  is_tap = @pointers.lift(event) and event.time_stamp - @pressed_at < longest_tap
  send(:let_go)
  if is_tap { send(:tap(point_of(event))) }
}

pub fn cancel(event: PointerEvent) {
  @pointers.cancel(event)
  send(:let_go)
}

pub fn turn_wheel(event: PointerEvent) {
  event.prevent_default()
  send(:zoom(F32(gestures.wheel(event, always_zooms: true).scale)))
}

pub fn steer(event: KeyEvent, is_down: Bool) {
  @held_keys.retain(code => code != event.code)
  if is_down and keys.steers(event) { @held_keys.push(event.code) }

  var heading = vec2(0, 0)
  for code in @held_keys { heading += keys.heading_of(code) }
  send(:steer(heading, event.shift))
}

// Call this when the page stops hearing keys, since it won't be told that they've been let go.
pub fn release_keys() {
  @held_keys.clear()
  send(:steer(Vec2.zero(), false))
}

task release_keys_on_blur {
  loop {
    await Window.wait_for(["blur"])
    release_keys()
  }
}
