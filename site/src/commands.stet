// The shortcuts, which let the player keep her hands on the keys. input.stet decides which presses
// reach them.
import widgets/shortcuts { Command, Listener }
import ./keeping
import ./session

pub type Shortcut = take_back | pause | finish | decline

pub const list: List<Command<Shortcut>> = [
  Command { id: Shortcut.take_back, label: "Take back your last note", keys: "backspace" },
  Command { id: Shortcut.pause, label: "Pause or resume", keys: "space" },
  Command { id: Shortcut.finish, label: "Finish the round", keys: "enter" },
  Command { id: Shortcut.decline, label: "Turn the ending down", keys: "escape" },
]

var listener = Listener()

pub fn run(event: KeyEvent) {
  if event.repeat { return }

  // A menu counts as a text field, which would keep Backspace, but nothing is typed on this page.
  shortcut = @listener.press(KeyEvent { ..event, in_text_field: false }, list) else return
  match shortcut {
    :take_back => keeping.change_round(:take_back)
    :pause => session.pause_or_resume()
    :finish => keeping.change_round(:finish)
    :decline => keeping.change_round(:decline_ending)
  }
}
