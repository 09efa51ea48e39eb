// The shortcuts, which let the player keep her hands on the keys.
import widgets/shortcuts { Command, Listener }
import ./keeping
import ./session

pub type Shortcut = take_back | pause | finish | decline

pub const list: List<Command<Shortcut>> = [
  Command { id: Shortcut.take_back, label: "Take back your last note", keys: "backspace" },
  Command { id: Shortcut.pause, label: "Pause or resume", keys: "space" },
  Command { id: Shortcut.finish, label: "Finish the round", keys: "enter" },
  Command { id: Shortcut.decline, label: "Turn the ending down", keys: "escape" },
]

var listener = Listener()

// Whether she has used a pointer on the setup since she last pressed Tab.
var is_pointing = false

pub fn point_at_setup() { @is_pointing = true }

pub fn key_down(event: KeyEvent) {
  if event.key == "Tab" { @is_pointing = false }

  // Space and Enter belong to a control that has the focus, unless it has given them up.
  if event.target_is_self or event.key is "Escape" | "Backspace" { run(event) }
}

// A control that was clicked still has the focus, but she didn't put it there to use it by key.
pub fn key_down_in_setup(event: KeyEvent) {
  if @is_pointing { give_up_space_and_enter(event) }
}

pub fn give_up_space_and_enter(event: KeyEvent) {
  if event.key is not " " | "Enter" { return }
  event.prevent_default()
  event.stop_propagation()
  run(event)
}

fn run(event: KeyEvent) {
  if event.repeat { return }

  // A menu counts as a text field, which would keep Backspace, but nothing is typed on this page.
  shortcut = @listener.press(KeyEvent { ..event, in_text_field: false }, list) else return
  match shortcut {
    :take_back => keeping.change_round(:take_back)
    :pause => session.pause_or_resume()
    :finish => keeping.change_round(:finish)
    :decline => keeping.change_round(:decline_ending)
  }
}
