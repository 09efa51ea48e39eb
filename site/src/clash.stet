// Finds where two voices of a round meet harshly. It reads the parts as they're sung, so a note
// that an ending leaves out is in no clash.
//
// A claim's 240 is a beat, in ticks. melody.stet says why claims write such numbers out.
import ./beats { beat_of, falls_on, last_beat_of }
import ./canon { Note }
import ./ending { Ending }
import ./harmony { blend }
import ./melody { ticks_per_beat }
import ./pitch { Scale }
import ./round { Round }
import ./setup { Voice }

pub data Sung { voice: Voice, note: Note }

// The notes that clash on each beat from `from` until just before `to`. That's several beats when
// they're held, and a link can hold a note for millions.
pub data Clash { from: Int, to: Int, notes: List<Sung> }

// Whether a note that `voice` sings is due on `beat`, and meets another voice's harshly there.
pub spec fn is_clashing(round: Round, voice: Voice, note: Note, beat: Int) -> Bool {
  falls_on(note, beat) and any other: Voice {
    other != voice and any theirs in round.part(other) {
      falls_on(theirs, beat) and blend(round.setup.scale, note.step, theirs.step) == :harsh
    }
  }
}

spec fn is_in_order(notes: [Note]) -> Bool {
  every later in 0..notes.size {
    notes[later].start < notes[later].end
      and every earlier in 0..later { notes[earlier].end <= notes[later].start }
  }
}

// Returns the notes of a part that are due on `beat`, and the beat until which that stays so.
fn due_in(notes: [Note], beat: Int, limit: Int) -> (List<Note>, Int) {
  proved require is_in_order(notes) and beat < limit
  claim beat < result.1 <= limit
  claim every note in result.0 { notes.has(note) }
  claim every at in beat..result.1 {
    every note in notes { falls_on(note, at) == result.0.has(note) }
  }

  first = notes.partition_point(note => last_beat_of(note) < beat)
  next = notes.partition_point(note => beat_of(note.start) <= beat)
  var until = limit
  if first < next { until = min(until, last_beat_of(notes[first]) + 1) }
  if next < notes.size { until = min(until, beat_of(notes[next].start)) }

  // The notes before these are over, and those after them have yet to begin.
  prove every i in 0..first {
    notes[i].start < beat * 240 - 60 and notes[i].end <= beat * 240 + 60
  }

  prove every i in next..notes.size { notes[i].start >= until * 240 - 60 }
  prove every i in first..next { falls_on(notes[i], beat) and falls_on(notes[i], until - 1) }
  (notes[first..next], until)
}

// Returns every voice's notes that are due on `beat`, and the beat until which that stays so.
fn all_due(parts: [List<Note>], beat: Int, limit: Int) -> (List<Sung>, Int) {
  proved require parts.size == 4 and beat < limit and every notes in parts { is_in_order(notes) }
  claim beat < result.1 <= limit
  claim every sung in result.0 { parts[Int(sung.voice)].has(sung.note) }
  claim every at in beat..result.1 {
    every voice: Voice {
      every note in parts[Int(voice)] { falls_on(note, at) == result.0.has(Sung { voice, note }) }
    }
  }

  var due = List<Sung>(), until = limit
  for done, voice in Voice.all {
    invariant every sung in due {
      Int(sung.voice) < done and parts[Int(sung.voice)].has(sung.note)
    }

    invariant every at in beat..until {
      every seen: Voice {
        Int(seen) >= done or every note in parts[Int(seen)] {
          falls_on(note, at) == due.has(Sung { voice: seen, note })
        }
      }
    }

    (notes, change) = due_in(parts[Int(voice)], beat, until)
    due.append(notes.map(note => Sung { voice, note }))
    until = change
  }

  (due, until)
}

fn harsh_among(scale: Scale, due: [Sung]) -> List<Sung> {
  claim every one in result { due.has(one) }
  claim every one in due {
    result.has(one) == any other in due {
      other.voice != one.voice and blend(scale, one.note.step, other.note.step) == :harsh
    }
  }

  due.filter(one => due.any(other => {
    other.voice != one.voice and blend(scale, one.note.step, other.note.step) == :harsh
  }))
}

// Whether `clash` has just the notes that clash on each of its beats.
spec fn is_exact(round: Round, clash: Clash) -> Bool {
  (every sung in clash.notes { round.part(sung.voice).has(sung.note) })
    and every beat in clash.from..clash.to {
      every voice: Voice {
        every note in round.part(voice) {
          is_clashing(round, voice, note, beat) == clash.notes.has(Sung { voice, note })
        }
      }
    }
}

// Returns what clashes on `beat`, which may be nothing, for as long as the same notes are due.
fn clash_on(round: Round, parts: [List<Note>], beat: Int, limit: Int) -> Clash {
  proved require parts.size == 4 and beat < limit and every notes in parts { is_in_order(notes) }
  proved require every voice: Voice { parts[Int(voice)] == round.part(voice) }
  claim beat == result.from < result.to <= limit and is_exact(round, result)

  (due, to) = all_due(parts, beat, limit)
  prove every at in beat..to {
    every sung in due {
      round.part(sung.voice).has(sung.note) and falls_on(sung.note, at)
    }
  }

  notes = harsh_among(round.setup.scale, due)
  prove every at in beat..to {
    every sung in notes { is_clashing(round, sung.voice, sung.note, at) }
  }

  Clash { from: beat, to, notes }
}

// Returns the clashes on the beats from `from` until just before `to`, in order.
pub fn clashes(round: Round, from: Int, to: Int) -> List<Clash> {
  // Every beat that has a clash is given, and only once.
  claim every beat in from..to {
    every voice: Voice {
      every note in round.part(voice) {
        if is_clashing(round, voice, note, beat) {
          any clash in result { clash.from <= beat < clash.to }
        }
      }
    }
  }

  claim every i in 1..result.size { result[i - 1].to <= result[i].from }

  // No other beat is, and each comes with just the notes that clash on it.
  claim every clash in result {
    from <= clash.from < clash.to <= to and not clash.notes.is_empty() and is_exact(round, clash)
  }

  parts = Voice.all.map(voice => round.part(voice))
  var found = List<Clash>(), next = from
  while next < to {
    invariant from <= next
    invariant every clash in found {
      from <= clash.from < clash.to <= min(next, to)
        and not clash.notes.is_empty()
        and is_exact(round, clash)
    }

    invariant every i in 1..found.size { found[i - 1].to <= found[i].from }
    invariant every beat in from..next {
      every voice: Voice {
        every note in round.part(voice) {
          if is_clashing(round, voice, note, beat) {
            any clash in found { clash.from <= beat < clash.to }
          }
        }
      }
    }

    clash = clash_on(round, parts, next, to)
    next = clash.to
    if not clash.notes.is_empty() { found.push(clash) }
  }

  found
}

// Counts the beats that have a clash, from the first to the close.
pub fn count_clashing_beats(round: Round, ending: Ending) -> Int {
  clashes(round, 0, ending.close() / ticks_per_beat).sum(clash => clash.to - clash.from)
}

// Whether any voice's copy of a note is in a clash, on the beat `from` or later. `is_meant` picks
// the notes to ask about, by the tick at which they start in the melody.
fn has_clash(round: Round, from: Int, is_meant: pure fn(Int) -> Bool) -> Bool {
  claim result == any voice: Voice {
    any note in round.part(voice) {
      is_meant(note.start - round.setup.beats_behind(voice) * ticks_per_beat)
        and any beat: Int { beat >= from and is_clashing(round, voice, note, beat) }
    }
  }

  // No note is due after every voice has fallen silent.
  silence = round.ending?.close()
    else (round.melody.end() + round.setup.beats_behind(:finch) * ticks_per_beat)
  prove every voice: Voice {
    every note in round.part(voice) { note.start < note.end <= silence }
  }

  found = clashes(round, from, silence / ticks_per_beat + 2)
  prove every voice: Voice {
    every note in round.part(voice) {
      every beat: Int {
        if beat >= from and is_clashing(round, voice, note, beat) {
          any clash in found { clash.notes.has(Sung { voice, note }) }
        }
      }
    }
  }

  for clash in found {
    for sung in clash.notes {
      if is_meant(sung.note.start - round.setup.beats_behind(sung.voice) * ticks_per_beat) {
        prove round.part(sung.voice).has(sung.note)
          and is_clashing(round, sung.voice, sung.note, clash.from)
        return true
      }
    }
  }

  prove every clash in found {
    every sung in clash.notes {
      not is_meant(sung.note.start - round.setup.beats_behind(sung.voice) * ticks_per_beat)
    }
  }

  false
}

// Whether no note of the closing phrase is in a clash, in any voice. The page asks this of the
// round itself, so what it says doesn't depend on the search.
pub fn is_smooth(round: Round, ending: Ending) -> Bool {
  require round.ending == ending
  claim result == every voice: Voice {
    every note in round.part(voice) {
      note.start < (ending.first_beat + Int(voice) * round.setup.gap) * 240
        or every beat: Int { not is_clashing(round, voice, note, beat) }
    }
  }

  phrase_start = ending.start()
  not has_clash(round, ending.first_beat, start => start >= phrase_start)
}

// Whether any voice's copy of a note that's played at one of `starts` is in a clash, on the beat
// `from` or later.
pub fn will_clash(round: Round, starts: [Int], from: Int) -> Bool {
  claim result == any voice: Voice {
    any note in round.part(voice) {
      starts.has(note.start - Int(voice) * round.setup.gap * 240)
        and any beat: Int { beat >= from and is_clashing(round, voice, note, beat) }
    }
  }

  not starts.is_empty() and has_clash(round, from, start => starts.has(start))
}
