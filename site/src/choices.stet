// The controls for the setup. They work while the round is going, until it has an ending.
import ./bird { Bird }
import ./commands
import ./keeping
import ./keyboard
import ./pitch { Scale }
import ./preferences
import ./session
import ./setup { Choice, Shift, Voice, fastest_tempo, followers, slowest_tempo, widest_gap }

live chosen = session.setup

fn arrange(choice: Choice) { keeping.change_round(:arrange(choice)) }

// A browser doesn't say that a menu has opened, so this goes by the keys that open one.
fn key_down_on_menu(event: KeyEvent) {
  if event.key is " " | "Enter" | "F4" { keyboard.end_typed_note() }
  if event.key is "ArrowUp" | "ArrowDown" { see_if_menu_opens() }
}

// An arrow opens a menu with Alt, or by itself on a Mac. Otherwise it just changes the choice.
action see_if_menu_opens() {
  restart if running

  await sleep(1ms)

  // Inside `:is`, a browser that has no `:open` just finds nothing.
  if not Window.find(":is(select:open)", "id").is_empty() { keyboard.end_typed_note() }
}

pub view Choices() {
  <fieldset
    class="choices"
    aria-label="Setup"
    disabled={session.ending is not none}
    on.pointerdown={commands.point_at_setup()}
    on.keydown={commands.key_down_in_setup(event)}
  >
    <Pace/>
    for voice in followers { <Follower voice={voice}/> }
  </fieldset>
}

view Pace() {
  <div class="panel pace">
    <label for="tempo">"Tempo"</label>
    <input
      id="tempo"
      type="range"
      min={slowest_tempo}
      max={fastest_tempo}
      value={@chosen.tempo}
      on.input={arrange(:tempo(value))}
      on.keydown={commands.give_up_space_and_enter(event)}
    />
    <span class="amount">"{@chosen.tempo} a minute"</span>

    <label for="gap">"Voices enter"</label>
    <input
      id="gap"
      type="range"
      min="1"
      max={widest_gap}
      value={@chosen.gap}
      on.input={arrange(:gap(value))}
      on.keydown={commands.give_up_space_and_enter(event)}
    />
    <span class="amount">"{@chosen.gap.with_noun("beat", "beats")} apart"</span>

    <label for="scale">"Scale"</label>
    <select
      id="scale"
      value={@chosen.scale}
      on.change={arrange(:scale(value))}
      on.pointerdown={keyboard.end_typed_note()}
      on.keydown={key_down_on_menu(event)}
    >
      for scale in Scale.all { <option value={scale.name}>{scale.label}</option> }
    </select>
    <label>
      <input
        type="checkbox"
        checked={preferences.has_metronome}
        on.change={preferences.set_metronome(checked)}
      />
      "Metronome"
    </label>
  </div>
}

view Follower(voice: Voice) {
  live transform = @chosen.transform(voice)

  <div class="panel follower" role="group" aria-label={voice.label}>
    <div class="who {voice.name}">
      <span class="portrait" class.hanging={@transform.is_upside_down}><Bird/></span>
      <h2>{voice.label}</h2>
      <span class="amount">"{@chosen.beats_behind(voice).with_noun("beat", "beats")} behind"</span>
    </div>
    <select
      aria-label="{voice.label}'s pitch"
      value={@transform.shift}
      on.change={arrange(:shift(voice, value))}
      on.pointerdown={keyboard.end_typed_note()}
      on.keydown={key_down_on_menu(event)}
    >
      for shift in Shift.all { <option value={shift.name}>{shift.label}</option> }
    </select>
    <label>
      <input
        type="checkbox"
        role="switch"
        checked={@transform.is_upside_down}
        on.change={arrange(:upside_down(voice, checked))}
      />
      "Upside down"
    </label>
  </div>
}
