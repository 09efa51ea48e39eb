// Turns the player's melody into the part that each voice sings.
import ./melody { Melody, Press, ticks_per_beat }
import ./pitch { Step, highest_key, lowest_key }
import ./setup { Setup, Voice }

// A note that sounds from the tick `start` until just before `end`.
pub data Note { step: Step, start: Int, end: Int }

// Whether `note` is what `voice` should make of `press`, apart from where it ends.
pub spec fn echoes(note: Note, press: Press, setup: Setup, voice: Voice) -> Bool {
  transform = setup.transform(voice)
  height = if transform.is_upside_down { highest_key - press.key } else { press.key - lowest_key }
  note.step == lowest_key + height + transform.shift.steps
    and note.start == press.start + Int(voice) * setup.gap * ticks_per_beat
}

pub fn part(setup: Setup, melody: Melody, voice: Voice) -> List<Note> {
  // A voice sings each of the player's notes once, for as long as she did, and nothing else.
  claim result.size == melody.presses.size
  claim every i, press in melody.presses {
    echoes(result[i], press, setup, voice)
      and result[i].end - result[i].start == press.end - press.start
  }

  melody.presses.map(press => sung(setup, press, voice))
}

pub fn sung(setup: Setup, press: Press, voice: Voice) -> Note {
  // The claims about colors are written with this, so it has to agree with `part`.
  claim echoes(result, press, setup, voice) and result.end - result.start == press.end - press.start

  delay = setup.beats_behind(voice) * ticks_per_beat
  step = setup.transform(voice).apply(press.key)
  Note { step, start: press.start + delay, end: press.end + delay }
}
