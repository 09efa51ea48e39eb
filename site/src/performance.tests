type Move = press(Key) | release | wait(u8) | stall

fn cues_of(sounds: [Sound], voice: Voice) -> List<Cue> {
  sounds.filter_map(sound => if sound is :voice(singer, cue) and singer == voice {
    some(cue)
  } else {
    none
  })
}

test "whatever is played, and however the frames fall, each follower is sent all of it once" (
  setup: Setup,
  moves: List<Move>,
) {
  var performance = Performance(Round(setup))
  var sounds = performance.fresh_sounds(), played = List<(Key, Int)>()
  for move in moves + [Move.release] + List.filled(33, Move.stall) {
    match move {
      :press(key) => {
        played.push((key, performance.now))
        performance.press(key)
      }
      :release => performance.release()
      :wait(ticks) => performance.advance_to(performance.now + ticks)
      :stall => performance.advance_to(performance.now + 100_000)
    }

    sounds.append(performance.next_sounds())
  }

  expect performance.round.melody.presses.map(press => (press.key, press.start)) == played
  for voice in [Voice.jay, Voice.martin, Voice.finch] {
    expect cues_of(sounds, voice) == cues_between(performance.round.part(voice), 0, 1 << 40)
  }
}

test "a note lasts from its press until its release" {
  var performance = Performance(Round(Setup {}))
  _ = performance.fresh_sounds()
  performance.advance_to(20)
  performance.press(3)
  performance.advance_to(90)
  expect performance.singing(:player) == 3
  performance.release()
  performance.advance_to(150)
  expect performance.singing(:player) is none
  expect performance.round.melody.presses == [Press { key: 3, start: 20, end: 90 }]
}

test "after a hush, the voices pick up the notes that they were in the middle of" {
  var performance = Performance(Round(Setup { gap: 1 }))
  performance.press(3)
  for tick in [150, 300] {
    _ = performance.next_sounds()
    performance.advance_to(tick)
  }

  sounds = performance.fresh_sounds()
  expect cues_of(sounds, :player).last() == Cue { at: 300, step: 3 }
  expect cues_of(sounds, :jay) == [Cue { at: 300, step: 3 }]
  expect cues_of(sounds, :martin).is_empty()
}

test "a stall doesn't stop the note that the player is holding" {
  var performance = Performance(Round(Setup {}))
  _ = performance.fresh_sounds()
  performance.press(3)
  performance.advance_to(100_000)
  expect cues_of(performance.next_sounds(), :player).is_empty()
}

test "taking back a held note leaves the one before it as short as that note had cut it" {
  var performance = Performance(Round(Setup {}))
  _ = performance.fresh_sounds()
  performance.press(0)
  performance.advance_to(60)
  performance.press(1)
  performance.advance_to(90)
  performance.take_back()
  performance.advance_to(150)
  expect performance.singing(:player) is none
  expect performance.round.melody.presses == [Press { key: 0, start: 0, end: 60 }]
}
