// Chooses the stretch of time and pitch that the score shows.
import ./canon { Note }
import ./clash { Clash }
import ./melody { ticks_per_beat }
import ./pitch { Step, highest_key, lowest_key }
import ./setup { Setup, Voice }

// In steps, roughly.
const bird_height = 3

// `from` and `to` are ticks.
pub data Frame { from: Int, to: Int, lowest: Step, highest: Step }

fn spanning(setup: Setup, from: Int, to: Int) -> Frame {
  shifts = Voice.all.map(voice => setup.transform(voice).shift.steps).sorted()
  Frame { from, to, lowest: lowest_key + shifts[0], highest: highest_key + shifts[shifts.size - 1] }
}

// Puts the present a third of the way along, with room for the last follower's copy of a new note.
pub fn around(setup: Setup, now: Int) -> Frame {
  ahead = max(10, setup.beats_behind(:finch) + 4) * ticks_per_beat
  spanning(setup, now - ahead / 2, now + ahead)
}

// Shows all of a round that stops at `close`, with a margin on each side.
pub fn whole(setup: Setup, close: Int) -> Frame { spanning(setup, -close / 7, close + close / 12) }

pub fn Frame.percent_across(self, tick: Int) -> F64 { 100.0 * F64(tick - @from) / F64(@to - @from) }

pub fn Frame.percent_down(self, step: Step) -> F64 {
  100.0 * F64(Int(@highest) - step) / F64(Int(@highest) - @lowest)
}

pub fn Frame.shows(self, note: Note) -> Bool {
  @from - ticks_per_beat < note.end and note.start < @to + ticks_per_beat
}

// Returns an SVG path that joins each note to the next, except across a rest of a beat or more.
pub fn Frame.slurs(self, notes: [Note]) -> Text {
  var path = ""
  for i in 1..notes.size {
    (left, right) = (notes[i - 1], notes[i])
    if right.start - left.end >= ticks_per_beat { continue }
    path.add("M{left.end} {@percent_down(left.step)}L{right.start} {@percent_down(right.step)}")
  }

  path
}

// Returns an SVG path that zigzags up a clash's first beat, from its lowest note to its highest.
pub fn Frame.bolt(self, clash: Clash) -> Text {
  notes = clash.notes.map(sung => sung.note).sorted_by(note => note.step)
  (lowest, highest) = (notes[0], notes[notes.size - 1])
  middle = clash.from * ticks_per_beat + ticks_per_beat / 3
  var path = "M{middle.clamp(lowest.start, lowest.end)} {@percent_down(lowest.step)}"
  for step in lowest.step + 1..highest.step {
    sway = if step % 2 == 0 { ticks_per_beat / 5 } else { -ticks_per_beat / 5 }
    path.add("L{middle + sway} {@percent_down(step)}")
  }

  "{path}L{middle.clamp(highest.start, highest.end)} {@percent_down(highest.step)}"
}

// Says how far each bird stands behind the present moment, so that none hides another.
pub fn queue_places(steps: [Step]) -> List<Int> {
  var places = List<Int>()
  for i, step in steps {
    var taken = Set<Int>()
    for other in 0..i {
      if (Int(steps[other]) - step).abs() < bird_height { taken.add(places[other]) }
    }

    var place = 0
    while taken.has(place) { place += 1 }
    places.push(place)
  }

  places
}

expect queue_places([0, 1, -7, 2]) == [0, 1, 0, 2]
