import random
import ./clash { is_smooth }
import ./judge { can_end, clashing, could_fill_a_rest, is_good, spares_the_phrase }
import ./melody { Melody, Press }
import ./setup { Setup, Transform }
import ./tunes { Gesture, improvised, ragged_tune, tune }

// Asks the round itself about every phrase that has notes only where the last chord needs them.
fn has_ending(round: Round, first_beat: Size) -> Bool {
  for length in 1..=16 {
    blank = Ending { first_beat, phrase: List.filled(length, none) }
    if can_complete(round, blank, length - 1, 0) { return true }
  }

  false
}

fn can_complete(take round: Round, take ending: Ending, position: Int, place: Int) -> Bool {
  if position < 0 or place == 4 { return round.end_with(ending) }
  for key in -3..=7 {
    if degree(round.setup.transform(Voice.all[place]).apply(key)) is not 0 | 2 | 4 { continue }
    ending.phrase[position] = key
    if can_complete(round, ending, position - round.setup.gap, place + 1) { return true }
  }

  false
}

test "the search finds an ending that the round accepts, unless there's none" (
  setup: Setup,
  gestures: List<Gesture>,
  pause: u8,
) {
  set_time_limit(120s)
  var round = Round(setup, melody: ragged_tune(gestures))
  now = round.melody.end() + pause
  if find_ending(round, now) is some(ending) {
    expect now < ending.start() <= now + 300
    expect round.end_with(ending)
  } else {
    expect not has_ending(round, beat_of(now) + 1)
  }
}

test "the search finds a good ending just when there is one, at every gap" {
  set_time_limit(120s)
  gap = each(1..9)
  var dice = random.new(u64(gap)), failures = 0
  for _ in 0..20 {
    (setup, melody) = improvised(edit dice, gap)
    now = melody.end() + dice.below(300)
    first = (now + 60) / 240 + 1
    var round = Round(setup, melody: melody)
    if find_ending(round, now) is some(ending) {
      expect round.end_with(ending)
      expect is_good(setup, round.melody.presses, first, first + ending.phrase.size - 1)
    } else {
      failures += 1
      for last in first..first + 16 { expect not can_end(setup, melody.presses, first, last, 3) }
    }
  }

  // The wide gaps have to try both answers.
  expect gap < 6 or 0 < failures < 20
}

test "the search finds a smooth ending just when there is one, and rests only where it must" {
  set_time_limit(180s)
  gap = each(1..9)
  var dice = random.new(u64(100 + gap)), rough = 0
  for _ in 0..120 {
    (setup, melody) = improvised(edit dice, gap)
    var round = Round(setup, melody: melody)
    ending = find_ending(round, melody.end()) else continue
    expect round.end_with(ending)
    first = Int(ending.first_beat)
    is_spared = spares_the_phrase(setup, round.melody.presses, first, ending.last_beat())
    expect is_smooth(round, ending) == is_spared
    if is_spared {
      expect not could_fill_a_rest(setup, round.melody.presses, first, ending.last_beat())
    } else {
      rough += 1
      for last in first..first + 16 {
        expect not can_end(setup, melody.presses, first, last, 3, smoothly: true)
      }
    }
  }

  // Few rounds have only rough endings, so make sure that some were tried.
  expect gap is not 5 | 7 or 0 < rough < 20
}

test "given room, the phrase has no rests and ends on do, over do in the bass" {
  var round = Round(Setup { gap: each(1, 2, 3, 4) }, melody: tune([0, 1, 2, 0, 2, 3, 4, 4]))
  ending = find_ending(round, 1900) else panic("there's an ending")
  expect round.end_with(ending)
  expect ending.phrase.size >= 4 and not ending.phrase.has(none)
  expect round.part(:player).last().map(note => degree(note.step)) == 0
  expect round.part(:martin).last().map(note => degree(note.step)) == 0
}

test "there's no ending while the last follower has only re to sing" {
  round = Round(Setup { gap: 8 }, melody: tune(List.filled(30, 1)))
  expect find_ending(round, 30 * 240) is none
}

test "the search finds the one beat on which two distant followers pass through the chord" {
  var keys: List<Key> = List.filled(24, 1)
  keys[15] = 4
  keys[23] = 2
  ending = find_ending(Round(Setup { gap: 8 }, melody: tune(keys)), 24 * 240 - 20)
  expect ending?.last_beat() == 15 + 24
}

test "a distant follower can end on a note that was played on the beat, but not on a short, late one" {
  lateness = each(0, 59, 60)
  var melody = Melody()
  for beat in 0..30 {
    start = beat * 240 + lateness
    melody.play(Press { key: 2 * (beat % 3), start, end: start + 150 })
  }

  ending = find_ending(Round(Setup { gap: 8 }, melody: melody), 30 * 240)
  expect (ending is none) == (lateness == 60)
}

test "the only smooth ending may be one that stops just before a clashing note is sung" {
  var melody = Melody()
  melody.play(Press { key: 2, start: 0, end: 100 })
  melody.play(Press { key: 3, start: 100, end: 170 })
  setup = Setup { gap: 6, martin: Transform { shift: :fifth_up }, finch: Transform {} }
  var round = Round(setup, melody: melody)
  ending = find_ending(round, 480) else panic("there's an ending")
  expect round.end_with(ending) and ending.last_beat() == 18
  expect spares_the_phrase(setup, round.melody.presses, 3, 18)

  // Finch's fa is due on that beat, and would clash if it were sung.
  expect clashing(setup, round.melody.presses, none, 18).has((3, melody.presses[1]))
}
