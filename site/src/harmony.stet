// Judges how a key would sound against the notes that the followers have due.
import ./beats { is_due }
import ./canon { sung }
import ./melody { Melody }
import ./pitch { Key, Scale, Step, semitones_per_octave }
import ./setup { Setup, Voice, followers }

pub table Color | roughness: Int {
  sweet         | 0
  tense         | 1
  harsh         | 2
}

claim Color.sweet.roughness < Color.tense.roughness < Color.harsh.roughness

// Unisons, thirds, fourths, fifths and sixths are sweet. A whole tone and a minor seventh are
// tense. A semitone, a tritone and a major seventh are harsh.
table color_of_interval(semitones: Int) -> Color {
  1 or 6 or 11 => :harsh
  2 or 10      => :tense
  else         => :sweet
}

pub fn blend(scale: Scale, one: Step, other: Step) -> Color {
  // It makes no difference which note is higher, or how many octaves lie between them.
  spec apart = (scale.pitch(one) - scale.pitch(other)).abs() % 12
  claim (result == :sweet) == (apart is 0 | 3 | 4 | 5 | 7 | 8 | 9)
  claim (result == :harsh) == (apart is 1 | 6 | 11)

  color_of_interval((scale.pitch(one) - scale.pitch(other)).floor_mod(semitones_per_octave))
}

pub fn steps_due(setup: Setup, melody: Melody, voice: Voice, beat: Int) -> List<Step> {
  claim every press in melody.presses {
    note = sung(setup, press, voice)
    if is_due(note, beat) { result.has(note.step) }
  }

  claim every step in result {
    any press in melody.presses {
      note = sung(setup, press, voice)
      is_due(note, beat) and note.step == step
    }
  }

  var steps = List<Step>()
  for press in melody.presses {
    note = sung(setup, press, voice)
    if is_due(note, beat) { steps.push(note.step) }
  }

  steps
}

pub fn roughest(scale: Scale, key: Key, others: [Step]) -> Color {
  claim every other in others { blend(scale, key, other).roughness <= result.roughness }
  claim result == :sweet or any other in others { blend(scale, key, other) == result }

  if others.any(other => blend(scale, key, other) == :harsh) { return :harsh }
  if others.any(other => blend(scale, key, other) == :tense) { return :tense }
  :sweet
}

// A key takes the color of its roughest meeting with any follower's note that's due on the beat.
pub fn key_color(setup: Setup, melody: Melody, key: Key, beat: Int) -> Color {
  // No key looks safer than it is, whichever voice it would rub against.
  claim every voice: Voice {
    every press in melody.presses {
      note = sung(setup, press, voice)
      if voice != :player and is_due(note, beat) {
        blend(setup.scale, key, note.step).roughness <= result.roughness
      }
    }
  }

  // Nor is the player warned off a key for no reason.
  claim result == :sweet or any voice in followers {
    any press in melody.presses {
      note = sung(setup, press, voice)
      is_due(note, beat) and blend(setup.scale, key, note.step) == result
    }
  }

  due = steps_due(setup, melody, :jay, beat)
    + steps_due(setup, melody, :martin, beat)
    + steps_due(setup, melody, :finch, beat)
  roughest(setup.scale, key, due)
}
