// The bar between the score and the keys: what's coming, and what can be done now.
import icons { Icon }
import ./example
import ./harmony { steps_due }
import ./keeping
import ./pitch { Step }
import ./recording { SaveSoundButton }
import ./session
import ./setup { followers }
import ./sharing { CopyLinkButton }

pub view Transport() {
  <div class="transport">
    <div class="outlook">
      if session.ending is some(ending) {
        <span class="muted">"Closing phrase"</span>
        <i class="phrase">
          {ending.phrase.map(key => spelled(if key is some(step) { [step] } else { [] })).join(" ")}
        </i>
      } else if session.phase == :ready {
        <span class="muted hint">
          "The keys' colors show what will suit the birds on the next beat."
        </span>
      } else {
        <NotesDue/>
      }
    </div>
    <div class="row buttons">
      <TakeBackButton/>
      if session.phase == :finished {
        <AfterButtons/>
      } else if session.performance.is_replay {
        <PauseButton/>
        <button on.click={session.skip_to_end()}>
          <Icon name={icons.skip_forward}/>"Skip to the end"
        </button>
      } else {
        <PlayingButtons/>
      }
    </div>
  </div>
}

fn spelled(steps: [Step]) -> Text {
  if steps.is_empty() { return "–" }
  steps.map(step => session.setup.scale.syllable(step)).join(" ")
}

view NotesDue() {
  live beat = session.advised_beat

  // The caption says this too, but only when it has nothing else to say.
  if session.should_rest {
    <strong class="count rest">"Rest on beat {@beat + 1}"</strong>
  } else {
    <span class="muted count">"Due on beat {@beat + 1}"</span>
  }

  for voice in followers {
    steps = steps_due(session.setup, session.performance.round.melody, voice, @beat)
    <span class="due {voice.name}">"{voice.label} " <i>{spelled(steps)}</i></span>
  }
}

// There's no redo, so a click leaves Space and Enter as they were, and holding Enter is one press.
view TakeBackButton() {
  <button
    class="take-back"
    class.crowded={session.phase == :finished}
    aria-label="Take back"
    disabled={not session.performance.can_take_back()}
    on.click={keeping.change_round(:take_back)}
    on.mousedown.prevent={}
    on.keydown.enter={if event.repeat { event.prevent_default() }}
  >
    <Icon name={icons.delete}/><span>"Take back"</span>
  </button>
}

view PlayingButtons() {
  if session.performance.can_decline() {
    <button on.click={keeping.change_round(:decline_ending)}>"Keep playing"</button>
  } else if session.phase != :ready {
    <button class="ghost" on.click={keeping.start_over()}>
      <Icon name={icons.rotate_ccw}/>"Start over"
    </button>
  }

  if session.phase == :ready {
    <button on.click={keeping.play_example(example.frere_jacques())}>
      <Icon name={icons.music}/>"Hear an example"
    </button>
  } else {
    <PauseButton/>
  }

  <button
    class="primary"
    disabled={not session.can_finish}
    on.click={keeping.change_round(:finish)}
  >
    <Icon name={icons.house}/>"Finish"
  </button>
}

view PauseButton() {
  <button class="pause" on.click={session.pause_or_resume()}>
    if session.phase == :paused {
      <Icon name={icons.play}/>"Resume"
    } else {
      <Icon name={icons.pause}/>"Pause"
    }
  </button>
}

view AfterButtons() {
  <CopyLinkButton/>
  <SaveSoundButton/>
  <button on.click={session.play_from_start()}>
    <Icon name={icons.play}/>"Listen"
  </button>
  <button class="primary" on.click={keeping.start_over()}>"New round"</button>
}
