// Melodies for the tests of the rules.
import random
import ./melody { Melody, Press }
import ./pitch { Key, Scale }
import ./setup { Gap, Setup, Shift, Transform }

// Plays one key on each beat.
pub fn tune(keys: [Key]) -> Melody {
  var melody = Melody()
  for beat, key in keys {
    melody.play(Press { key, start: beat * 240, end: beat * 240 + 220 })
  }

  melody
}

pub data Gesture { key: Key, pause: u8, length: u8 }

// Plays with no regard for the beat, with notes from one tick to two beats long.
pub fn ragged_tune(gestures: [Gesture]) -> Melody {
  var melody = Melody()
  for gesture in gestures {
    start = melody.end() + gesture.pause
    melody.play(Press { key: gesture.key, start, end: start + 1 + 2 * Int(gesture.length) })
  }

  melody
}

// Draws a setup with this gap, and a melody of up to 59 notes.
pub fn improvised(edit dice: random.Rng, gap: Gap) -> (Setup, Melody) {
  birds = List.filled_by(3, _ => {
    Transform { shift: Shift.all[dice.below(9)], is_upside_down: dice.below(2) == 0 }
  })

  scale = Scale.all[dice.below(4)]
  setup = Setup { gap, scale, jay: birds[0], martin: birds[1], finch: birds[2] }
  var melody = Melody()
  for _ in 0..dice.below(60) {
    start = melody.end() + [0, 1, 30, 200][dice.below(4)]
    end = start + 1 + dice.below([5, 120, 300, 900][dice.below(4)])
    melody.play(Press { key: dice.below(11) - 3, start, end })
  }

  (setup, melody)
}
