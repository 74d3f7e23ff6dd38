// Each action, with what its key types on an English keyboard, without Shift and with it.
const presses: List<(Action, Text, Text)> = [
  (:pounce, " ", " "),
  (:start_hunt, "h", "H"),
  (:lie_low, "c", "C"),
  (:flush, "f", "F"),
  (:follow_quail, "q", "Q"),
  (:back, "Escape", "Escape"),
  (:zoom_in, "=", "+"),
  (:zoom_out, "-", "_"),
  (:sound, "m", "M"),
  (:help, "?", "?"),
]

fn meaning(key: KeyEvent) -> Action? {
  var listener = Listener()
  action_of(key, edit listener)
}

expect presses.map(press => press.0) == Action.all

test "every shortcut works whether or not the fox is creeping" {
  (action, plain, shifted) = each(presses)
  expect meaning(KeyEvent { key: plain }) == action
  expect meaning(KeyEvent { key: shifted, shift: true }) == action
  expect meaning(KeyEvent { key: plain, ctrl: true }) is none
}

test "a held key goes on zooming or pouncing, and does anything else only once" {
  (action, plain, _) = each(presses)
  again = meaning(KeyEvent { key: plain, repeat: true })
  expect if action is :zoom_in | :zoom_out | :pounce { again == action } else { again is none }
}

// On a French keyboard, for one, the key that steers left types Q.
test "in any layout, a key that steers does nothing else" {
  (_, plain, _) = each(presses)
  key = KeyEvent { key: plain, code: each("KeyW", "KeyA", "KeyS", "KeyD") }
  expect steers(key) and meaning(key) is none
}
