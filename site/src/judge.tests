// Judges clashes and endings as README.md describes them, without asking the round, and holds the
// search to that.
import random
import ./clash { is_smooth }
import ./melody { Melody, Press }
import ./pitch { Scale }
import ./round { Round }
import ./search { find_ending }
import ./setup { Gap, Setup, Shift, Transform }

// Voices are numbered from 0, which is the player.
fn step_sung(setup: Setup, place: Int, key: Int) -> Int {
  if place == 0 { return key }
  transform = [setup.jay, setup.martin, setup.finch][place - 1]
  transform.shift.steps + if transform.is_upside_down { 4 - key } else { key }
}

// `beat` is the one on which the player had the note, and not the one on which a bird has it.
fn is_on_beat(press: Press, beat: Int) -> Bool {
  tick = beat * 240
  press.start < tick + 180 and (press.start >= tick - 60 or press.end > tick + 60)
}

fn is_harsh(setup: Setup, presses: [Press], played: Press) -> Bool {
  [1, 2, 3].any(place => presses.any(press => {
    apart = setup.scale.pitch(played.key) - setup.scale.pitch(step_sung(setup, place, press.key))
    is_on_beat(press, played.start / 240 - place * setup.gap) and apart.floor_mod(12) is 1 | 6 | 11
  }))
}

// Returns the presses that clash on `beat`, each with the place of the voice that has it then.
// `last` is the ending's last beat, if there is one.
pub fn clashing(setup: Setup, presses: [Press], last: Int?, beat: Int) -> List<(Int, Press)> {
  var due = List<(Int, Press)>()
  for place in 0..4 {
    for press in presses {
      if last is some(end) and (beat > end or press.start >= (end - place * setup.gap) * 240 + 60) {
        continue
      }

      if is_on_beat(press, beat - place * setup.gap) { due.push((place, press)) }
    }
  }

  due.filter(((place, press)) => due.any(((other_place, other)) => {
    apart = setup.scale.pitch(step_sung(setup, place, press.key))
      - setup.scale.pitch(step_sung(setup, other_place, other.key))
    place != other_place and apart.floor_mod(12) is 1 | 6 | 11
  }))
}

// `presses` includes the phrase, which runs from the beat `first` to the beat `last`.
fn is_good(setup: Setup, presses: [Press], first: Int, last: Int) -> Bool {
  var chord = Set<Int>()
  for place in 0..4 {
    beat = last - place * setup.gap
    reached = presses.last_where(press => press.start < beat * 240 + 60) else return false
    if not is_on_beat(reached, beat) { return false }
    chord.add(step_sung(setup, place, reached.key).floor_mod(7))
  }

  chord == Set.of([0, 2, 4])
    and not presses.any(press => press.start >= first * 240 and is_harsh(setup, presses, press))
}

// Whether no note from the beat `first` on is in a clash, in any voice.
pub fn spares_the_phrase(setup: Setup, presses: [Press], first: Int, last: Int) -> Bool {
  for beat in first..=last {
    if clashing(setup, presses, last, beat).any(((_, press)) => press.start >= first * 240) {
      return false
    }
  }

  true
}

// Tries each key for the last note of the voice at `place`, and of those that are ahead of it.
fn can_end(
  setup: Setup,
  presses: [Press],
  first: Int,
  last: Int,
  place: Int,
  smoothly: Bool = false,
) -> Bool {
  if place < 0 {
    return is_good(setup, presses, first, last)
      and (not smoothly or spares_the_phrase(setup, presses, first, last))
  }

  start = (last - place * setup.gap) * 240
  if start < first * 240 {
    return can_end(setup, presses, first, last, place - 1, smoothly: smoothly)
  }

  for key in -3..=7 {
    if step_sung(setup, place, key).floor_mod(7) is not 0 | 2 | 4 { continue }
    longer = presses + [Press { key, start, end: start + 210 }]
    if can_end(setup, longer, first, last, place - 1, smoothly: smoothly) { return true }
  }

  false
}

// Whether a phrase has a rest that a key could take, and leave it a smooth ending.
fn could_fill_a_rest(setup: Setup, presses: [Press], first: Int, last: Int) -> Bool {
  for beat in first..=last {
    start = beat * 240
    if presses.any(press => press.start == start) { continue }
    for key in -3..=7 {
      fuller = (presses + [Press { key, start, end: start + 210 }]).sorted_by(press => press.start)
      if is_good(setup, fuller, first, last) and spares_the_phrase(setup, fuller, first, last) {
        return true
      }
    }
  }

  false
}

fn improvised(edit dice: random.Rng, gap: Gap) -> (Setup, Melody) {
  birds = List.filled_by(3, _ => {
    Transform { shift: Shift.all[dice.below(9)], is_upside_down: dice.below(2) == 0 }
  })

  scale = Scale.all[dice.below(4)]
  setup = Setup { gap, scale, jay: birds[0], martin: birds[1], finch: birds[2] }
  var melody = Melody()
  for _ in 0..dice.below(60) {
    start = melody.end() + [0, 1, 30, 200][dice.below(4)]
    end = start + 1 + dice.below([5, 120, 300, 900][dice.below(4)])
    melody.play(Press { key: dice.below(11) - 3, start, end })
  }

  (setup, melody)
}

test "the search finds a good ending just when there is one, at every gap" {
  set_time_limit(120s)
  gap = each(1..9)
  var dice = random.new(u64(gap)), failures = 0
  for _ in 0..20 {
    (setup, melody) = improvised(edit dice, gap)
    now = melody.end() + dice.below(300)
    first = (now + 60) / 240 + 1
    var round = Round(setup, melody: melody)
    if find_ending(round, now) is some(ending) {
      expect round.end_with(ending)
      expect is_good(setup, round.melody.presses, first, first + ending.phrase.size - 1)
    } else {
      failures += 1
      for last in first..first + 16 { expect not can_end(setup, melody.presses, first, last, 3) }
    }
  }

  // The wide gaps have to try both answers.
  expect gap < 6 or 0 < failures < 20
}

test "the search finds a smooth ending just when there is one, and rests only where it must" {
  set_time_limit(180s)
  gap = each(1..9)
  var dice = random.new(u64(100 + gap)), rough = 0
  for _ in 0..120 {
    (setup, melody) = improvised(edit dice, gap)
    var round = Round(setup, melody: melody)
    ending = find_ending(round, melody.end()) else continue
    expect round.end_with(ending)
    first = Int(ending.first_beat)
    is_spared = spares_the_phrase(setup, round.melody.presses, first, ending.last_beat())
    expect is_smooth(round, ending) == is_spared
    if is_spared {
      expect not could_fill_a_rest(setup, round.melody.presses, first, ending.last_beat())
    } else {
      rough += 1
      for last in first..first + 16 {
        expect not can_end(setup, melody.presses, first, last, 3, smoothly: true)
      }
    }
  }

  // Few rounds have only rough endings, so make sure that some were tried.
  expect gap is not 5 | 7 or 0 < rough < 20
}
