// Carries out what a button or a shortcut asks for. keys.stet says which key is which Action.
import widgets/shortcuts
import ./controls
import ./ending
import ./help
import ./keys { Action }
import ./sound

var listener = shortcuts.Listener()

pub fn perform_shortcut(key: KeyEvent) {
  if keys.action_of(key, edit @listener) is some(action) { perform(action) }
}

pub fn perform(action: Action) {
  match action {
    :pounce => controls.send(:pounce)
    :start_hunt => {
      controls.send(:start_hunt)
      ending.return_to_meadow()
    }
    :lie_low => controls.send(:lie_low_or_get_up)
    :flush => controls.send(:flush)
    :follow_quail => controls.send(:follow_quail)
    :back => {
      // No quail is followed in a hunt, so only one of these can apply.
      controls.send(:follow_fox)
      controls.send(:give_up)
      ending.return_to_meadow()
    }
    :zoom_in => controls.send(:zoom(1.5))
    :zoom_out => controls.send(:zoom(1 / 1.5))
    :sound => sound.toggle()
    :help => help.open()
  }
}
