// The keys, colored and warned for one beat, and how a pointer plays them.
import icons { Icon }
import ./input { home_row, lift, strike, strike_briefly, tap }
import ./pitch { Key, highest_key, lowest_key }
import ./session
import ./speaker { Speaker }
import ./warning { Warning }

pub view Keyboard() {
  <div class="keyboard" role="group" aria-label="Keys">
    for key in lowest_key..=highest_key { <KeyButton note={key}/> }
  </div>
}

fn spoken(warning: Warning) -> Text {
  delay = warning.in_beats.with_noun("beat", "beats")
  "{warning.ahead.label} and {warning.behind.label} clash in {delay}"
}

view KeyButton(note: Key) {
  live color = session.key_advice[note - lowest_key].color
  live warning = session.key_advice[note - lowest_key].warning

  // A finger wakes the speaker only as it lifts, so a note that began sooner would never be heard.
  var is_waiting_for_lift = false

  fn pointer_down(event: PointerEvent) {
    @is_waiting_for_lift = (event.touch or event.pen) and Speaker.is_asleep()
    if not @is_waiting_for_lift { strike(note) }
  }

  fn pointer_up() {
    if @is_waiting_for_lift {
      @is_waiting_for_lift = false
      strike_briefly(note)
    } else {
      lift(note)
    }
  }

  <button
    class="plain key"
    data-color={@color?.name}
    class.warned={@warning is not none}
    disabled={session.ending is not none}
    class.down={@is_waiting_for_lift or session.performance.singing(:player) == note}
    aria-label={session.setup.scale.key_name(note)}
    aria-describedby="color-{note - lowest_key} warning-{note - lowest_key}"
    on.pointerdown={if event.button == 0 { pointer_down(event) }}
    on.mousedown.prevent={}
    // With this handler, the key hears its release even if the pointer has slid off it.
    on.pointermove={}
    on.pointerup={pointer_up()}
    on.pointercancel={
      @is_waiting_for_lift = false
      lift(note)
    }
    on.contextmenu.prevent={event.stop_propagation()}
    on.click={if event.click_count == 0 { tap(note) }}
  >
    <span class="lamp"></span>
    <span class="color" id="color-{note - lowest_key}">{@color?.name else ""}</span>
    if @warning is some(warning) {
      <span class="countdown" aria-hidden="true">
        <Icon name={icons.zap}/><span class="wide-only">" in "</span><b>"{warning.in_beats}"</b>
      </span>
    }
    <span class="sr-only" id="warning-{note - lowest_key}">{@warning.map(spoken) else ""}</span>
    <span class="syllable">{session.setup.scale.syllable(note)}</span>
    <kbd>{home_row[note - lowest_key].label}</kbd>
  </button>
}
