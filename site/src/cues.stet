// Turns a part into the starts and stops that a synthesizer needs, a stretch of time at a time.
import ./canon { Note }
import ./pitch { Step }

// At the tick `at`, a voice starts to sing `step`, or stops if that's none.
pub data Cue { at: Int, step: Step? }

spec fn start_and_stop(note: Note, from: Int, to: Int) -> [Cue] {
  [Cue { at: note.start, step: note.step }, Cue { at: note.end, step: none }].filter(
    cue => from <= cue.at < to
  )
}

// Returns the cues from the tick `from` until just before `to`.
pub fn cues_between(notes: [Note], from: Int, to: Int) -> List<Cue> {
  // Each start and stop in that time comes once, and nothing else does. They're in order, so one
  // note's stop never follows the next one's start.
  claim result == notes.flat_map(note => start_and_stop(note, from, to))

  var cues = List<Cue>()
  for note in notes {
    if from <= note.start < to { cues.push(Cue { at: note.start, step: note.step }) }
    if from <= note.end < to { cues.push(Cue { at: note.end, step: none }) }
  }

  cues
}

pub fn sounding(notes: [Note], at: Int) -> Step? {
  notes.last_where(note => note.start <= at < note.end)?.step
}
