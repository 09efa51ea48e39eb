import ./search { find_ending }
import ./tunes { Gesture, ragged_tune, tune }

test "a round reads back as it was, and no shorter part of its link opens" (
  setup: Setup,
  gestures: List<Gesture>,
) {
  set_time_limit(120s)
  var round = Round(setup, melody: ragged_tune(gestures))
  expect encode(round) is none and from_text(to_text(round)) == round
  ending = find_ending(round, round.melody.end()) else return
  expect round.end_with(ending)
  text = encode(round) else panic("a round with an ending has a link")
  expect decode(text) == round
  for size in 0..text.size { expect decode(text[..size]) is none }
}

test "a link that has been given out keeps its meaning" {
  var round = Round(Setup { gap: 1, scale: :minor }, melody: tune([4, 2]))
  expect round.end_with(Ending { first_beat: 2, phrase: [2, 0] })
  expect decode("80-1-1-8-16-0_8-0-220-6-20-220_2-6-4") == round
  expect decode("n36_80-1-1-8-16-0_8-0-220-6-20-220_2-6-4") == round
}

test "a link that's cut short, out of range or ends away from home is refused" {
  expect decode(
    each(
      "",
      "__",
      "80-1-1-8-16-0_8-0-220-6-20",
      "80-1-1-8-16-0_8-0-220-6-20-220_",
      "80-1-1-8-16-0_8-0-220-6-20-220_2-6",
      "80-0-1-8-16-0_8-0-220-6-20-220_2-6-4",
      "80-1-1-8-16-0_8-0-0-6-20-220_2-6-4",
      "80-1-1-8-16-0_8-0-220-6-20-220_2-6-5",
      "80-1-1-8-16-0_8-0-220-6-20-220_9223372036854775807-6-4",
    )
  ) is none
}

test "each scale, shift and rest keeps the number that links have for it" {
  shifts =
    "octave_up fifth_up fourth_up third_up same third_down fourth_down fifth_down octave_down"
  for number, name in shifts.words().list() {
    shift = Shift.from_name(name) else panic("links may still name {name}")
    expect read_transform(2 * number) == Transform { shift }
    expect read_transform(2 * number + 1) == Transform { shift, is_upside_down: true }
  }

  for number, scale in [Scale.major, :minor, :dorian, :lydian] {
    expect read_setup([80, 4, number, 8, 16, 0]) == Setup { scale }
  }

  expect read_ending([5, 1, 0, 11]) == Ending { first_beat: 5, phrase: [-3, none, 7] }
}
