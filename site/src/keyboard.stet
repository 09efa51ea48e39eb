// The keys, colored and warned for one beat, and the three ways to play them.
import browser
import icons { Icon }
import ./keeping
import ./pitch { Key, highest_key, lowest_key }
import ./session
import ./speaker { Speaker }
import ./warning { Warning }

// A trackpad's tap takes no time, and a note that short would stop before it could be heard.
const shortest_note = 60ms

const tapped_note = 300ms

// The computer's home row, from the lowest key to the highest. A key is found by its `code`, which
// is its position, so that the row is in order on any layout.
data Letter { code: Text, label: Text }

const home_row: List<Letter> = "A S D F G H J K L".words()
    .map(label => Letter { code: "Key{label}", label })
  + [Letter { code: "Semicolon", label: ";" }, Letter { code: "Quote", label: "'" }]

var pressed_at = Clock.monotonic()

// Whether the latest note was played on the computer's keyboard.
var is_typed = false

fn key_for(event: KeyEvent) -> Key? {
  Key.of(lowest_key + try home_row.find_where(letter => letter.code == event.code))
}

fn press(key: Key) {
  release_after.stop()
  keeping.change_round(:press(key))
  @pressed_at = Clock.monotonic()
  @is_typed = false
}

// Ends the note once it has lasted `length`, which may be at once.
action release_after(key: Key, length: Duration) {
  restart if running

  remaining = length - (Clock.monotonic() - @pressed_at)
  if remaining > 0s { await sleep(remaining) }
  keeping.release(key)
}

// A key that another has taken over from mustn't displace that one's release.
fn lift(key: Key) {
  if session.performance.held_key() == key { release_after(key, shortest_note) }
}

// Playing takes the focus off the last control that was used, which frees Space and Enter.
fn strike(key: Key) {
  press(key)
  Window.focus("page")
}

pub fn key_down(event: KeyEvent) {
  if event.ctrl or event.alt or event.meta { return }
  key = key_for(event) else return
  event.prevent_default()
  if event.repeat { return }
  strike(key)
  @is_typed = true
}

pub fn key_up(event: KeyEvent) {
  if key_for(event) is some(key) { lift(key) }
}

// An open menu takes the computer's keys, so the page would never hear this one's release.
pub fn end_typed_note() {
  if @is_typed and session.performance.held_key() is some(key) { lift(key) }
}

// The browser has a menu too.
task mind_right_clicks { document.on_contextmenu(_ => end_typed_note()) }

// A screen reader or the Enter key clicks a button without holding it down.
fn tap(key: Key) {
  press(key)
  release_after(key, tapped_note)
}

pub view Keyboard() {
  <div class="keyboard" role="group" aria-label="Keys">
    for key in lowest_key..=highest_key { <KeyButton note={key}/> }
  </div>
}

fn spoken(warning: Warning) -> Text {
  delay = warning.in_beats.with_noun("beat", "beats")
  "{warning.ahead.label} and {warning.behind.label} clash in {delay}"
}

view KeyButton(note: Key) {
  live color = session.key_advice[note - lowest_key].color
  live warning = session.key_advice[note - lowest_key].warning

  // A finger wakes the speaker only as it lifts, so a note that began sooner would never be heard.
  var is_waiting_for_lift = false

  fn pointer_down(event: PointerEvent) {
    @is_waiting_for_lift = (event.touch or event.pen) and Speaker.is_asleep()
    if not @is_waiting_for_lift { strike(note) }
  }

  fn pointer_up() {
    if @is_waiting_for_lift {
      @is_waiting_for_lift = false
      strike(note)
      release_after(note, tapped_note)
    } else {
      lift(note)
    }
  }

  <button
    class="plain key"
    data-color={@color?.name}
    class.warned={@warning is not none}
    disabled={session.ending is not none}
    class.down={@is_waiting_for_lift or session.performance.singing(:player) == note}
    aria-label={session.setup.scale.key_name(note)}
    aria-describedby="color-{note - lowest_key} warning-{note - lowest_key}"
    on.pointerdown={if event.button == 0 { pointer_down(event) }}
    on.mousedown.prevent={}
    // With this handler, the key hears its release even if the pointer has slid off it.
    on.pointermove={}
    on.pointerup={pointer_up()}
    on.pointercancel={
      @is_waiting_for_lift = false
      lift(note)
    }
    on.contextmenu.prevent={event.stop_propagation()}
    on.click={if event.click_count == 0 { tap(note) }}
  >
    <span class="lamp"></span>
    <span class="color" id="color-{note - lowest_key}">{@color?.name else ""}</span>
    if @warning is some(warning) {
      <span class="countdown" aria-hidden="true">
        <Icon name={icons.zap}/><span class="wide-only">" in "</span><b>"{warning.in_beats}"</b>
      </span>
    }
    <span class="sr-only" id="warning-{note - lowest_key}">{@warning.map(spoken) else ""}</span>
    <span class="syllable">{session.setup.scale.syllable(note)}</span>
    <kbd>{home_row[note - lowest_key].label}</kbd>
  </button>
}
