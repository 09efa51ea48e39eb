// Judges clashes and endings as README.md describes them, without asking the round. Other tests
// hold the page's rules and its search to this.
import ./melody { Press }
import ./setup { Setup }

// Voices are numbered from 0, which is the player.
fn step_sung(setup: Setup, place: Int, key: Int) -> Int {
  if place == 0 { return key }
  transform = [setup.jay, setup.martin, setup.finch][place - 1]
  transform.shift.steps + if transform.is_upside_down { 4 - key } else { key }
}

// `beat` is the one on which the player had the note, and not the one on which a bird has it.
fn is_on_beat(press: Press, beat: Int) -> Bool {
  tick = beat * 240
  press.start < tick + 180 and (press.start >= tick - 60 or press.end > tick + 60)
}

fn is_harsh(setup: Setup, presses: [Press], played: Press) -> Bool {
  [1, 2, 3].any(place => presses.any(press => {
    apart = setup.scale.pitch(played.key) - setup.scale.pitch(step_sung(setup, place, press.key))
    is_on_beat(press, played.start / 240 - place * setup.gap) and apart.floor_mod(12) is 1 | 6 | 11
  }))
}

// Returns the presses that clash on `beat`, each with the place of the voice that has it then.
// `last` is the ending's last beat, if there is one.
pub fn clashing(setup: Setup, presses: [Press], last: Int?, beat: Int) -> List<(Int, Press)> {
  var due = List<(Int, Press)>()
  for place in 0..4 {
    for press in presses {
      if last is some(end) and (beat > end or press.start >= (end - place * setup.gap) * 240 + 60) {
        continue
      }

      if is_on_beat(press, beat - place * setup.gap) { due.push((place, press)) }
    }
  }

  due.filter(((place, press)) => due.any(((other_place, other)) => {
    apart = setup.scale.pitch(step_sung(setup, place, press.key))
      - setup.scale.pitch(step_sung(setup, other_place, other.key))
    place != other_place and apart.floor_mod(12) is 1 | 6 | 11
  }))
}

// `presses` includes the phrase, which runs from the beat `first` to the beat `last`.
pub fn is_good(setup: Setup, presses: [Press], first: Int, last: Int) -> Bool {
  var chord = Set<Int>()
  for place in 0..4 {
    beat = last - place * setup.gap
    reached = presses.last_where(press => press.start < beat * 240 + 60) else return false
    if not is_on_beat(reached, beat) { return false }
    chord.add(step_sung(setup, place, reached.key).floor_mod(7))
  }

  chord == Set.of([0, 2, 4])
    and not presses.any(press => press.start >= first * 240 and is_harsh(setup, presses, press))
}

// Whether no note from the beat `first` on is in a clash, in any voice.
pub fn spares_the_phrase(setup: Setup, presses: [Press], first: Int, last: Int) -> Bool {
  for beat in first..=last {
    if clashing(setup, presses, last, beat).any(((_, press)) => press.start >= first * 240) {
      return false
    }
  }

  true
}

// Tries each key for the last note of the voice at `place`, and of those that are ahead of it.
pub fn can_end(
  setup: Setup,
  presses: [Press],
  first: Int,
  last: Int,
  place: Int,
  smoothly: Bool = false,
) -> Bool {
  if place < 0 {
    return is_good(setup, presses, first, last)
      and (not smoothly or spares_the_phrase(setup, presses, first, last))
  }

  start = (last - place * setup.gap) * 240
  if start < first * 240 {
    return can_end(setup, presses, first, last, place - 1, smoothly: smoothly)
  }

  for key in -3..=7 {
    if step_sung(setup, place, key).floor_mod(7) is not 0 | 2 | 4 { continue }
    longer = presses + [Press { key, start, end: start + 210 }]
    if can_end(setup, longer, first, last, place - 1, smoothly: smoothly) { return true }
  }

  false
}

// Whether a phrase has a rest that a key could take, and leave it a smooth ending.
pub fn could_fill_a_rest(setup: Setup, presses: [Press], first: Int, last: Int) -> Bool {
  for beat in first..=last {
    start = beat * 240
    if presses.any(press => press.start == start) { continue }
    for key in -3..=7 {
      fuller = (presses + [Press { key, start, end: start + 210 }]).sorted_by(press => press.start)
      if is_good(setup, fuller, first, last) and spares_the_phrase(setup, fuller, first, last) {
        return true
      }
    }
  }

  false
}
