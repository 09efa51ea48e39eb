// The shortcuts, which let the player keep her hands on the keys.
import widgets/shortcuts { Command, Listener }
import ./session

pub type Shortcut = pause | finish | decline

pub const list: List<Command<Shortcut>> = [
  Command { id: Shortcut.pause, label: "Pause or resume", keys: "space" },
  Command { id: Shortcut.finish, label: "Finish the round", keys: "enter" },
  Command { id: Shortcut.decline, label: "Turn the ending down", keys: "escape" },
]

var listener = Listener()

pub fn key_down(event: KeyEvent) {
  // Space and Enter belong to a control that has the focus.
  if event.repeat or (not event.target_is_self and event.key != "Escape") { return }
  shortcut = @listener.press(event, list) else return
  match shortcut {
    :pause => session.pause_or_resume()
    :finish => session.finish()
    :decline => session.decline_ending()
  }
}
