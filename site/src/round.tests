import ./pitch { Key }
import ./tunes { tune }

fn round_of(keys: [Key]) -> Round { Round(Setup { gap: 1 }, melody: tune(keys)) }

fn accepts(keys: [Key], first_beat: Size, phrase: List<Key?>) -> Bool {
  var round = round_of(keys)
  round.end_with(Ending { first_beat, phrase })
}

test "at an ending each voice holds the note that it has reached, and they stop together" {
  var round = round_of([4, 2])
  expect round.end_with(Ending { first_beat: 2, phrase: [2, 0] })
  expect round.part(:player).last() == Note { step: 0, start: 720, end: 1440 }
  expect round.part(:jay).last() == Note { step: 2, start: 720, end: 1440 }
  expect round.part(:martin)
    == [Note { step: -3, start: 480, end: 700 }, Note { step: -5, start: 720, end: 1440 }]
  expect round.part(:finch) == [Note { step: 11, start: 720, end: 1440 }]
}

test "an ending is refused if a voice is off the chord, or the chord has a gap" {
  expect not accepts([5, 4], 2, [2, 0])
  expect not accepts([4, 4], 2, [0, 0])
}

test "an ending is refused if a voice is silent on the last beat" {
  expect not accepts([4], 1, [2, 0])
  expect not accepts([4, 2], 2, [none, 0])
}

test "an ending is refused if it plays a harsh key" {
  expect accepts([0], 1, [5, 4, 2, 2, 0])
  expect not accepts([0], 1, [6, 4, 2, 2, 0])
}

test "an ending is refused if it's long, or would replace what was played" {
  lead_in: List<Key?> = List.filled(12, none)
  expect accepts([0], 1, lead_in + [4, 2, 2, 0])
  expect not accepts([0], 1, lead_in + [4, 4, 2, 2, 0])
  expect not accepts([4, 2, 1], 2, [2, 0])
}

test "nothing can spoil an ending until it's dropped" {
  var round = round_of([4, 2])
  expect round.end_with(Ending { first_beat: 2, phrase: [2, 0] })
  ended = round
  round.arrange(Setup { gap: 3 })
  round.play(Press { key: 1, start: 600, end: 700 })
  round.cut(100)
  expect round == ended

  round.drop_ending()
  round.cut(480)
  expect round == round_of([4, 2])
}
