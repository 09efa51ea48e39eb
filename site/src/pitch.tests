fn octave(scale: Scale) -> List<Int> { List.filled_by(8, step => scale.pitch(step)) }

test "each scale has its own notes" {
  expect octave(:major) == [60, 62, 64, 65, 67, 69, 71, 72]
  expect octave(:minor) == [60, 62, 63, 65, 67, 68, 70, 72]
  expect octave(:dorian) == [60, 62, 63, 65, 67, 69, 70, 72]
  expect octave(:lydian) == [60, 62, 64, 66, 67, 69, 71, 72]
}

test "seven steps make an octave, below home too" (scale: Scale, key: Key) {
  expect scale.pitch(key - 7) == scale.pitch(key) - 12
}

test "a key is named by its syllable and its octave" {
  expect Scale.major.key_name(-3) == "low sol"
  expect Scale.major.key_name(0) == "do"
  expect Scale.major.key_name(6) == "ti"
  expect Scale.major.key_name(7) == "high do"
  expect Scale.minor.key_name(2) == "me"
}
