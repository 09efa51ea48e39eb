import ./canon
import ./setup { Setup, Voice }
import ./tunes { Gesture, ragged_tune }

test "a voice that obeys its cues sings its part, however time is divided" (
  setup: Setup,
  voice: Voice,
  gestures: List<Gesture>,
  stride: u8,
) {
  notes = canon.part(setup, ragged_tune(gestures), voice)
  end = notes.last()?.end else 0
  var heard = List<Cue>(), from = 0
  while from <= end {
    heard.append(cues_between(notes, from, from + 1 + stride))
    from += 1 + Int(stride)
  }

  expect heard.size == 2 * notes.size
  for i, note in notes {
    expect heard[2 * i] == Cue { at: note.start, step: note.step }
    expect heard[2 * i + 1] == Cue { at: note.end, step: none }
  }
}

test "a note sounds from its start until just before its end" {
  notes = [Note { step: 3, start: 10, end: 20 }]
  expect [9, 10, 19, 20].map(at => sounding(notes, at)) == [none, 3, 3, none]
}
