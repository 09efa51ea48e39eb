fn press(key: Key, start: Int, end: Int) -> Press { Press { key, start, end } }

test "a new note ends the one that's sounding" {
  var melody = Melody()
  melody.play(press(0, 0, 300))
  melody.play(press(2, 250, 400))
  expect melody.presses == [press(0, 0, 250), press(2, 250, 400)]
}

test "playing a note again from the same tick lengthens it" {
  var melody = Melody()
  melody.play(press(4, 10, 11))
  melody.play(press(4, 10, 90))
  expect melody.presses == [press(4, 10, 90)]
}

test "a cut keeps the past and drops the future" {
  var melody = Melody()
  for beat in 0..3 { melody.play(press(beat, beat * 240, beat * 240 + 200)) }
  melody.cut(300)
  expect melody.presses == [press(0, 0, 200), press(1, 240, 300)]
  melody.cut(0)
  expect melody.presses.is_empty() and melody.end() == 0
}
