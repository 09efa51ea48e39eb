import ./ending { Ending }
import ./harmony { key_color }
import ./judge { clashing }
import ./melody { Melody, Press }
import ./pitch { Key }
import ./search { find_ending }
import ./setup { Setup, Transform }
import ./tunes { Gesture, ragged_tune }
import ./warning { key_warning }

test "the clashes are those that a plain model finds, with an ending or without" (
  setup: Setup,
  gestures: List<Gesture>,
  is_finished: Bool,
  from: u8,
) {
  set_time_limit(120s)
  var round = Round(setup, melody: ragged_tune(gestures))
  if is_finished and find_ending(round, round.melody.end()) is some(ending) {
    expect round.end_with(ending)
  }

  (first, past) = (Int(from) % 8, round.melody.end() / 240 + 30)
  found = clashes(round, first, past)
  for beat in first..past {
    given = found.filter(clash => clash.from <= beat < clash.to).flat_map(clash => clash.notes)
    expect given.map(sung => (Int(sung.voice), sung.note.start))
      == clashing(setup, round.melody.presses, round.ending?.last_beat(), beat)
        .map(((place, press)) => (place, press.start + place * setup.gap * 240))
  }
}

test "a note that an ending leaves unsung is in no clash, even on the last beat" {
  var melody = Melody()
  melody.play(Press { key: 1, start: 0, end: 100 })
  melody.play(Press { key: 0, start: 100, end: 170 })
  var round = Round(Setup { gap: 1, finch: Transform { shift: :fourth_up } }, melody: melody)
  expect round.end_with(Ending { first_beat: 1, phrase: [4, 2, 0] })
  expect clashes(round, 0, 10).is_empty()

  // Now Finch goes on to sing fa, against Jay's mi.
  round.drop_ending()
  expect clashes(round, 0, 10).map(clash => (clash.from, clash.to)) == [(3, 4)]
}

test "the longest note that a link can hold clashes in a few stretches, and not beat by beat" {
  var melody = Melody()
  melody.play(Press { key: 3, start: 0, end: Int(u32.max_value()) })
  round = Round(Setup { jay: Transform { shift: :fourth_up } }, melody: melody)
  found = clashes(round, 0, 20_000_000)
  expect found.map(clash => (clash.from, clash.to))
    == [(4, 8), (8, 12), (12, 17_895_697), (17_895_697, 17_895_701)]
}

data Attempt { key: Key, rests: Bool, early: u8, beats_held: u8 }

// The proof judges a key against the whole melody. This sees only what had been played by then.
test "a player who heeds the keys hears no clash, and each warning would have come true" (
  setup: Setup,
  attempts: List<Attempt>,
) {
  set_time_limit(120s)
  var melody = Melody(), beat = 1
  for attempt in attempts {
    if attempt.rests { beat += 1 }
    start = beat * 240 - attempt.early % 61
    for _ in 0..=attempt.beats_held % 3 {
      if key_color(setup, melody, attempt.key, beat) == :harsh { break }
      var longer = melody
      longer.play(Press { key: attempt.key, start, end: beat * 240 + 160 })
      if key_warning(setup, melody, attempt.key, beat) is some(warning) {
        voices = clashing(setup, longer.presses, none, beat + warning.in_beats).map(it => it.0)
        expect voices.has(Int(warning.ahead)) and voices.has(Int(warning.behind))
        break
      }

      melody = longer
      beat += 1
    }
  }

  for at in 0..beat + 25 { expect clashing(setup, melody.presses, none, at).is_empty() }
}
