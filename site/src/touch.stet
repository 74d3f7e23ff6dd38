// What the fingers, or the mouse, mean by each thing that they do.
import shading { Vec2, vec2 }
import extra/gestures
import ./world { Input }

// A press that lasts longer than this many milliseconds leads the fox, and isn't a tap.
const longest_tap = 300.0

// A pinch lasts until all of its fingers have lifted.
pub type Fingers { pointers: gestures.Pointers, pressed_at: F64 = 0.0, is_pinching: Bool = false }

pub fn Fingers.new() -> Fingers { Fingers { pointers: gestures.Pointers.new() } }

fn point_of(event: PointerEvent) -> Vec2 {
  vec2(F32(event.x / max(event.width, 1.0)), F32(event.y / max(event.height, 1.0)))
}

// A second finger is for pinching, and shows that the first wasn't meant for the fox.
pub fn Fingers.press(edit self, event: PointerEvent) -> List<Input> {
  if event.button != 0 { return [] }
  @pointers.press(event)
  @pressed_at = event.time_stamp
  @is_pinching = @pointers.count() > 1
  if @is_pinching { [:call_off] } else { [:hold(point_of(event))] }
}

pub fn Fingers.move(edit self, event: PointerEvent) -> List<Input> {
  motion = @pointers.move(event) else return []
  if @is_pinching { [:zoom(F32(motion.scale))] } else { [:hold(point_of(event))] }
}

pub fn Fingers.lift(edit self, event: PointerEvent) -> List<Input> {
  is_tap = @pointers.lift(event) and event.time_stamp - @pressed_at < longest_tap
  if is_tap { [:let_go, :tap(point_of(event))] } else { [:let_go] }
}

pub fn Fingers.cancel(edit self, event: PointerEvent) -> List<Input> {
  @pointers.cancel(event)
  [:call_off]
}
