// Decides who gets each press of a key: a note, a shortcut, or the control that has the focus.
import browser
import ./commands
import ./keeping
import ./pitch { Key, lowest_key }
import ./session

// The computer's home row, from the lowest key to the highest. A key is found by its `code`, which
// is its position, so that the row is in order on any layout.
pub data Letter { code: Text, label: Text }

pub const home_row: List<Letter> = "A S D F G H J K L".words()
    .map(label => Letter { code: "Key{label}", label })
  + [Letter { code: "Semicolon", label: ";" }, Letter { code: "Quote", label: "'" }]

// A trackpad's tap takes no time, and a note that short would stop before it could be heard.
const shortest_note = 60ms

const tapped_note = 300ms

// Where in the setup a key is heard. Only sliders and menus have rules of their own.
pub type Control = slider | menu | any_control

// Whether she has used a pointer on the setup since she last pressed Tab.
var is_pointing = false

// When the latest note began, and whether it was played on the computer's keyboard.
var pressed_at = Clock.monotonic()
var is_typed = false

// A setup control hears a key first, and keeps it from the page if it's taken as a shortcut.
pub fn key_down_on(control: Control, event: KeyEvent) {
  if control == :menu { mind_menu_key(event) }

  // A slider has no use for Space or Enter. Any other control that was clicked still has the focus,
  // but she didn't put it there to use it by key.
  if event.key is " " | "Enter" and (control == :slider or @is_pointing) {
    event.prevent_default()
    event.stop_propagation()
    commands.run(event)
  }
}

pub fn key_down_on_page(event: KeyEvent) {
  if event.key == "Tab" { @is_pointing = false }
  type_note(event)

  // Space and Enter belong to a control that has the focus, unless it gave them up above.
  if event.target_is_self or event.key is "Escape" | "Backspace" { commands.run(event) }
}

pub fn key_up_on_page(event: KeyEvent) {
  if key_for(event) is some(key) { lift(key) }
}

pub fn point_at_setup() { @is_pointing = true }

fn key_for(event: KeyEvent) -> Key? {
  Key.of(lowest_key + try home_row.find_where(letter => letter.code == event.code))
}

fn type_note(event: KeyEvent) {
  if event.ctrl or event.alt or event.meta { return }
  key = key_for(event) else return
  event.prevent_default()
  if event.repeat { return }
  strike(key)
  @is_typed = true
}

// An open menu takes the computer's keys, so the page would never hear a typed note's release.
pub fn make_way_for_menu() {
  if @is_typed and session.performance.held_key() is some(key) { lift(key) }
}

// No event says that a menu has opened, so this goes by the keys that open one. An arrow does that
// with Alt, or by itself on a Mac, and otherwise just changes the choice.
fn mind_menu_key(event: KeyEvent) {
  if event.key is " " | "Enter" | "F4" { make_way_for_menu() }
  if event.key is "ArrowUp" | "ArrowDown" { see_if_menu_opens() }
}

action see_if_menu_opens() {
  restart if running

  // The browser opens the menu only after the key's handlers have run, so any wait will do.
  await sleep(1ms)

  // Inside `:is`, a browser that has no `:open` just finds nothing.
  if not Window.find(":is(select:open)", "id").is_empty() { make_way_for_menu() }
}

// The browser has a menu too.
task mind_right_clicks { document.on_contextmenu(_ => make_way_for_menu()) }

// Playing takes the focus off the last control that was used, which frees Space and Enter.
pub fn strike(key: Key) {
  press(key)
  Window.focus("page")
}

// Plays a note for a finger that has lifted already.
pub fn strike_briefly(key: Key) {
  strike(key)
  release_after(key, tapped_note)
}

// A screen reader or the Enter key clicks a button without holding it down.
pub fn tap(key: Key) {
  press(key)
  release_after(key, tapped_note)
}

// A key that another has taken over from mustn't displace that one's release.
pub fn lift(key: Key) {
  if session.performance.held_key() == key { release_after(key, shortest_note) }
}

fn press(key: Key) {
  release_after.stop()
  keeping.change_round(:press(key))
  @pressed_at = Clock.monotonic()
  @is_typed = false
}

// Ends the note once it has lasted `length`, which may be at once.
action release_after(key: Key, length: Duration) {
  restart if running

  remaining = length - (Clock.monotonic() - @pressed_at)
  if remaining > 0s { await sleep(remaining) }
  keeping.release(key)
}
