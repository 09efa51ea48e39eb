// Melodies for the tests of the rules.
import ./melody { Melody, Press }
import ./pitch { Key }

// Plays one key on each beat.
pub fn tune(keys: [Key]) -> Melody {
  var melody = Melody()
  for beat, key in keys {
    melody.play(Press { key, start: beat * 240, end: beat * 240 + 220 })
  }

  melody
}

pub data Gesture { key: Key, pause: u8, length: u8 }

// Plays with no regard for the beat, with notes from one tick to two beats long.
pub fn ragged_tune(gestures: [Gesture]) -> Melody {
  var melody = Melody()
  for gesture in gestures {
    start = melody.end() + gesture.pause
    melody.play(Press { key: gesture.key, start, end: start + 1 + 2 * Int(gesture.length) })
  }

  melody
}
