import ./canon
import ./setup { Transform }
import ./tunes { Gesture, ragged_tune, tune }

// Returns the colors of do, re, mi, fa, sol, la and ti.
fn colors(setup: Setup, melody: Melody, beat: Int) -> Text {
  List.filled_by(7, key => key_color(setup, melody, key, beat).name).join(" ")
}

test "every key is sweet until a follower enters" {
  expect colors(Setup { gap: 2 }, tune([0, 1]), 1) == "sweet sweet sweet sweet sweet sweet sweet"
}

test "each follower colors the keys by itself" {
  beat = each(2, 4, 6)
  expect colors(Setup { gap: 2 }, tune([0]), beat) == "sweet tense sweet sweet sweet sweet harsh"
}

test "against the home chord, the roughest voice decides" {
  expect colors(Setup { gap: 1 }, tune([0, 2, 4]), 3) == "sweet tense sweet harsh sweet tense harsh"
  expect colors(Setup { gap: 1, scale: :minor }, tune([0, 2, 4]), 3)
    == "sweet harsh sweet tense sweet harsh tense"
}

test "a key is judged against what a follower sings, and not what was played" {
  // Jay turns do into fa, which is a semitone from mi and a tritone from ti.
  setup = Setup { gap: 1, jay: Transform { shift: :fourth_up } }
  expect colors(setup, tune([0]), 1) == "sweet sweet harsh sweet tense sweet harsh"
}

test "a sweet key is never a tone or less from a follower's note in mid-beat" (
  setup: Setup,
  gestures: List<Gesture>,
  key: Key,
) {
  melody = ragged_tune(gestures)
  for voice in followers {
    for note in canon.part(setup, melody, voice) {
      beat = (note.start + 119) / 240
      distance = (setup.scale.pitch(key) - setup.scale.pitch(note.step)).abs() % 12
      if beat * 240 + 120 < note.end and distance is 1 | 2 | 10 | 11 {
        expect key_color(setup, melody, key, beat) != :sweet
      }
    }
  }
}
