// A pitch is counted in steps of the scale from the home note, so 0 is do, 1 is re and -1 is the
// note below do. Moving or mirroring a tune by steps keeps it in its scale.
import json { Json }

pub const steps_per_octave = 7
pub const semitones_per_octave = 12

// The keyboard runs from low sol to high do, which puts mi in the middle.
pub const lowest_key = -3
pub const middle_key = 2
pub const highest_key = 7

pub type Key = Int where lowest_key <= it <= highest_key

// A follower can sing up to an octave beyond either end of the keyboard.
pub type Step = Int where lowest_key - steps_per_octave <= it <= highest_key + steps_per_octave

// The home note is middle C, and this is its MIDI number.
const home_pitch = 60

const syllables: List<Text> = [
  "do", "ra", "re", "me", "mi", "fa", "fi", "sol", "le", "la", "te", "ti",
]

pub table Scale | label: Str {
  major         | "Major"
  minor         | "Minor"
  dorian        | "Dorian"
  lydian        | "Lydian"
}

Scale is Json

pub type Degree = Int where 0 <= it < steps_per_octave

// Returns a step's place in the scale, whichever octave it's in.
pub fn degree(step: Step) -> Degree { step.floor_mod(steps_per_octave) }

table semitones_above_home(scale: Scale, place: Degree) -> Int {
  _                 | 0 => 0
  _                 | 1 => 2
  :minor or :dorian | 2 => 3
  _                 | 2 => 4
  :lydian           | 3 => 6
  _                 | 3 => 5
  _                 | 4 => 7
  :minor            | 5 => 8
  _                 | 5 => 9
  :minor or :dorian | _ => 10
  _                 | _ => 11
}

// Returns a step's MIDI number, which counts semitones.
pub fn Scale.pitch(self, step: Step) -> Int {
  octave = step.floor_div(steps_per_octave)
  home_pitch + octave * semitones_per_octave + semitones_above_home(self, degree(step))
}

// Each scale as a musician would give it: the semitones from one note up to the next.
spec fn rises(scale: Scale) -> [Int] {
  match scale {
    :major => [2, 2, 1, 2, 2, 2, 1]
    :minor => [2, 1, 2, 2, 1, 2, 2]
    :dorian => [2, 1, 2, 2, 2, 1, 2]
    :lydian => [2, 2, 2, 1, 2, 2, 1]
  }
}

pub proof fn each_scale_has_its_notes(scale: Scale, step: Step, next: Step) {
  require next == step + 1
  claim scale.pitch(0) == 60
  claim scale.pitch(next) - scale.pitch(step) == rises(scale)[step.floor_mod(7)]
}

pub fn Scale.syllable(self, step: Step) -> Text {
  syllables[semitones_above_home(self, degree(step))]
}

// Returns a name that tells a key from the one an octave away, such as "low sol".
pub fn Scale.key_name(self, key: Key) -> Text {
  octave = if key < 0 { "low " } else if key >= steps_per_octave { "high " } else { "" }
  "{octave}{@syllable(key)}"
}

pub const home_chord: List<Int> = [0, 2, 4]

pub fn is_in_home_chord(step: Step) -> Bool {
  // In every scale, these are the notes C, E or E flat, and G.
  claim every scale: Scale { result == (scale.pitch(step).floor_mod(12) is 0 | 3 | 4 | 7) }

  home_chord.has(degree(step))
}
