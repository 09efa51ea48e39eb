fn beats_due(start: Int, end: Int) -> List<Int> {
  [0, 1, 2, 3, 4].filter(beat => is_due(Note { step: 0, start, end }, beat))
}

test "a note that's a little early and is let go late is due on just its own beat" {
  expect beats_due(180, 540) == [1]
}

test "a held note is due on each beat that it's held into" {
  expect beats_due(240, 541) == [1, 2]
  expect beats_due(179, 960) == [0, 1, 2, 3]
}

test "the shortest tap is due on a beat" {
  expect beats_due(200, 201) == [1]
  expect beats_due(360, 361) == [1]
}

test "the coming beat moves on a quarter of a beat after it falls" {
  expect [0, 59, 60, 240, 299, 300].map(coming_beat) == [0, 0, 1, 1, 1, 2]
}
