import ./setup { Shift, Transform }

test "each follower keeps the player's own timing, and has its own delay and transform" {
  setup = Setup {
    gap: 2,
    jay: Transform { shift: :fifth_up },
    martin: Transform { is_upside_down: true },
    finch: Transform { shift: :octave_down, is_upside_down: true },
  }

  var melody = Melody()
  melody.play(Press { key: 0, start: 0, end: 100 })
  melody.play(Press { key: 5, start: 233, end: 700 })

  expect part(setup, melody, :player)
    == [Note { step: 0, start: 0, end: 100 }, Note { step: 5, start: 233, end: 700 }]
  expect part(setup, melody, :jay)
    == [Note { step: 4, start: 480, end: 580 }, Note { step: 9, start: 713, end: 1180 }]
  expect part(setup, melody, :martin)
    == [Note { step: 4, start: 960, end: 1060 }, Note { step: -1, start: 1193, end: 1660 }]
  expect part(setup, melody, :finch)
    == [Note { step: -3, start: 1440, end: 1540 }, Note { step: -8, start: 1673, end: 2140 }]
}

test "nobody sings before the player has" (setup: Setup, voice: Voice) {
  expect part(setup, Melody(), voice).is_empty()
}

test "each shift is the interval that its label names" (shift: Shift) {
  sizes = [("same", 0), ("third", 2), ("fourth", 3), ("fifth", 4), ("octave", 7)]
  size = sizes.first_where(((word, _)) => shift.label.contains(word)).map(pair => pair.1)
  direction = if shift.label.ends_with("lower") { -1 } else { 1 }
  expect size == direction * (Transform { shift }.apply(1) - 1)
}
