// The controls for the setup. They work while the round is going, until it has an ending.
import ./bird { Bird }
import ./input
import ./keeping
import ./pitch { Scale }
import ./preferences
import ./session
import ./setup { Choice, Shift, Voice, fastest_tempo, followers, slowest_tempo, widest_gap }

live chosen = session.setup

fn arrange(choice: Choice) { keeping.change_round(:arrange(choice)) }

pub view Choices() {
  <fieldset
    class="choices"
    aria-label="Setup"
    disabled={session.ending is not none}
    on.pointerdown={input.point_at_setup()}
    on.keydown={input.key_down_on(:any_control, event)}
  >
    <Pace/>
    for voice in followers { <Follower voice={voice}/> }
  </fieldset>
}

view Pace() {
  <div class="panel pace">
    <label for="tempo">"Tempo"</label>
    <input
      id="tempo"
      type="range"
      min={slowest_tempo}
      max={fastest_tempo}
      value={@chosen.tempo}
      on.input={arrange(:tempo(value))}
      on.keydown={input.key_down_on(:slider, event)}
    />
    <span class="amount">"{@chosen.tempo} a minute"</span>

    <label for="gap">"Voices enter"</label>
    <input
      id="gap"
      type="range"
      min="1"
      max={widest_gap}
      value={@chosen.gap}
      on.input={arrange(:gap(value))}
      on.keydown={input.key_down_on(:slider, event)}
    />
    <span class="amount">"{@chosen.gap.with_noun("beat", "beats")} apart"</span>

    <label for="scale">"Scale"</label>
    <Menu id="scale" value={@chosen.scale} on.change={arrange(:scale(value))}>
      for scale in Scale.all { <option value={scale.name}>{scale.label}</option> }
    </Menu>
    <label>
      <input
        type="checkbox"
        checked={preferences.has_metronome}
        on.change={preferences.set_metronome(checked)}
      />
      "Metronome"
    </label>
  </div>
}

view Follower(voice: Voice) {
  live transform = @chosen.transform(voice)

  <div class="panel follower" role="group" aria-label={voice.label}>
    <div class="who {voice.name}">
      <span class="portrait" class.hanging={@transform.is_upside_down}><Bird/></span>
      <h2>{voice.label}</h2>
      <span class="amount">"{@chosen.beats_behind(voice).with_noun("beat", "beats")} behind"</span>
    </div>
    <Menu
      aria-label="{voice.label}'s pitch"
      value={@transform.shift}
      on.change={arrange(:shift(voice, value))}
    >
      for shift in Shift.all { <option value={shift.name}>{shift.label}</option> }
    </Menu>
    <label>
      <input
        type="checkbox"
        role="switch"
        checked={@transform.is_upside_down}
        on.change={arrange(:upside_down(voice, checked))}
      />
      "Upside down"
    </label>
  </div>
}

view Menu(children: view(), ...select) {
  <select
    ...
    on.pointerdown={input.make_way_for_menu()}
    on.keydown={input.key_down_on(:menu, event)}
  >
    children()
  </select>
}
