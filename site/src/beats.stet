// Says which beats a note belongs to, though nobody plays exactly on time.
//
// A claim's 240 is a beat, in ticks. melody.stet says why claims write such numbers out.
import ./canon { Note }
import ./melody { ticks_per_beat }

// A note that starts this early still counts as on the beat, and one that's let go this late
// doesn't spill into it.
pub const leeway = ticks_per_beat / 4

// Returns the beat of a note that starts at `tick`. Beats are counted from 0.
pub fn beat_of(tick: Int) -> Int { (tick + leeway).floor_div(ticks_per_beat) }

// Returns the first tick that's too late to count as landing on `beat`.
pub fn just_after(beat: Int) -> Int {
  // Other claims are written with this, so it's held to a quarter of a beat here.
  claim 4 * result == (4 * beat + 1) * ticks_per_beat

  beat * ticks_per_beat + leeway
}

// Returns the next beat that the player can still land on.
pub fn coming_beat(now: Int) -> Int {
  claim just_after(result - 1) <= now < just_after(result)

  (now - leeway).floor_div(ticks_per_beat) + 1
}

// This is `is_due` for proofs, whose numbers can't overflow. A note is due on the beat that it
// starts in, which runs from a quarter of a beat early (60 ticks) to three quarters late (180), and
// on any later beat that it's held more than a quarter of the way into.
pub spec fn falls_on(note: Note, beat: Int) -> Bool {
  note.start < beat * 240 + 180 and (note.start >= beat * 240 - 60 or note.end > beat * 240 + 60)
}

pub fn is_due(note: Note, beat: Int) -> Bool {
  claim result == falls_on(note, beat)

  first = beat_of(note.start)
  first == beat or (first < beat and note.end > just_after(beat))
}

// Returns the last beat that a note is due on.
pub fn last_beat_of(note: Note) -> Int {
  claim every beat: Int {
    falls_on(note, beat) == (beat_of(note.start) <= beat <= result)
  }

  max(beat_of(note.start), coming_beat(note.end - 1) - 1)
}

// No note slips between two beats, where it would color no key.
pub proof fn every_note_has_a_beat(note: Note) { claim is_due(note, beat_of(note.start)) }

// A player who keeps to within a quarter of a beat is never warned of a note on the wrong beat.
pub proof fn a_note_in_time_is_due_once(note: Note, own_beat: Int, beat: Int) {
  require (note.start - own_beat * 240).abs() <= 60 and note.end <= (own_beat + 1) * 240 + 60
  claim is_due(note, beat) == (beat == own_beat)
}
