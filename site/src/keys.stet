// What each key means.
import shading { Vec2, vec2 }
import widgets/shortcuts { Command, Listener }
import ./world { Input }

pub type Action =
  | pounce
  | start_hunt
  | lie_low
  | flush
  | follow_quail
  | back
  | zoom_in
  | zoom_out
  | sound
  | help

pub const commands: List<Command<Action>> = [
  Command { id: :pounce, label: "Pounce", keys: "space" },
  Command { id: :start_hunt, label: "Start a hunt", keys: "h" },
  Command { id: :lie_low, label: "Lie low in a hunt", keys: "c" },
  Command { id: :flush, label: "Flush the field", keys: "f" },
  Command { id: :follow_quail, label: "Follow a quail", keys: "q" },
  Command { id: :back, label: "Back to the fox, or give up a hunt", keys: "escape" },
  Command { id: :zoom_in, label: "Zoom in", keys: "=" },
  Command { id: :zoom_out, label: "Zoom out", keys: "-" },
  Command { id: :sound, label: "Sound on or off", keys: "m" },
  Command { id: :help, label: "Help", keys: "?" },
]

// These work too, but would only clutter the help.
const synonyms: List<Command<Action>> = [
  Command { id: :zoom_in, label: "Zoom in", keys: "plus" },
  Command { id: :zoom_out, label: "Zoom out", keys: "_" },
]

// Keys are known by their place on the keyboard, so W, A, S and D work in any layout.
table heading_of(code: Str) -> Vec2 {
  "ArrowUp" or "KeyW"    => vec2(0, -1)
  "ArrowDown" or "KeyS"  => vec2(0, 1)
  "ArrowLeft" or "KeyA"  => vec2(-1, 0)
  "ArrowRight" or "KeyD" => vec2(1, 0)
  else                   => vec2(0, 0)
}

fn steers(key: KeyEvent) -> Bool {
  not (key.ctrl or key.meta or key.alt) and heading_of(key.code) != Vec2.zero()
}

// `held` has the codes of the steering keys that are down.
pub type Keyboard { held: List<Text> = [] }

pub fn Keyboard.new() -> Keyboard { Keyboard {} }

// Only a steering key going down is a fresh press. A repeat, letting go and Shift aren't.
pub fn Keyboard.press(edit self, key: KeyEvent) -> List<Input> {
  steering = @hold(key)
  if steers(key) and not key.repeat { [:fresh_key, steering] } else { [steering] }
}

// Counts a key among those that are down, but never as a fresh press.
pub fn Keyboard.hold(edit self, key: KeyEvent) -> Input {
  @held.retain(code => code != key.code)
  if steers(key) { @held.push(key.code) }
  :steer(@heading(), key.shift)
}

pub fn Keyboard.release(edit self, key: KeyEvent) -> Input {
  @held.retain(code => code != key.code)
  :steer(@heading(), key.shift)
}

fn Keyboard.heading(self) -> Vec2 {
  var heading = vec2(0, 0)
  for code in @held { heading += heading_of(code) }
  heading
}

// Shift is for creeping, so it makes no difference here.
pub fn action_of(key: KeyEvent, edit listener: Listener) -> Action? {
  if steers(key) { return none }
  action = try listener.press(KeyEvent { ..key, shift: false }, commands + synonyms)
  if key.repeat and action is not :zoom_in | :zoom_out | :pounce { none } else { action }
}
