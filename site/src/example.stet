// Tunes that the page has ready.
import ./melody { Melody, Press, breath, ticks_per_beat }
import ./pitch { Key }
import ./round { Round }
import ./setup { Setup }

const half_beat = ticks_per_beat / 2

// Each note is a key and its length in half beats.
const frere_jacques_lines: List<List<(Key, Int)>> = [
  [(0, 2), (1, 2), (2, 2), (0, 2)],
  [(2, 2), (3, 2), (4, 4)],
  [(4, 1), (5, 1), (4, 1), (3, 1), (2, 2), (0, 2)],
  [(0, 2), (-3, 2), (0, 4)],
]

fn written(notes: [(Key, Int)]) -> Melody {
  var melody = Melody(), start = 0
  for (key, length) in notes {
    next = start + length * half_beat
    melody.play(Press { key, start, end: next - breath })
    start = next
  }

  melody
}

pub fn frere_jacques() -> Round {
  verse = frere_jacques_lines.flat_map(line => line + line)
  Round(Setup { tempo: 120, gap: 8 }, melody: written(verse + verse + verse))
}

// The score shows this before anything is played, so that a change of setup has something to move.
pub fn preview(setup: Setup) -> Round {
  Round(setup, melody: written([(0, 2), (1, 1), (2, 1), (5, 2), (4, 2)]))
}
