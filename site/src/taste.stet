// Scores closing phrases, so that the search can choose among those that would do. A lower cost is
// better. Clashes come first. The other numbers are a matter of taste, and no rule depends on them.
import ./beats { is_due, just_after }
import ./ending { longest_phrase }
import ./harmony { blend, roughest }
import ./pitch { Key, Scale, Step, degree }
import ./round { Round }
import ./setup { Setup, followers }

// A draft is mostly rests, so this is also what makes the search prefer a short phrase.
const rest_cost = 14

// A phrase that's shorter than this sounds abrupt.
const unhurried_length = 4

// `clashes` counts the beats on which a note of the phrase is in one, so it's 0 if that's smooth.
// Costs are compared by it first, since no tune makes up for a clash.
pub data Cost { clashes: Int, taste: Int }
Cost is Ordered

// What a phrase will be heard against. For each of its beats, `due` has the notes that the
// followers still owe from before it, and `on_time` has those that are sung even if it's the last.
pub type Backdrop { setup: Setup, last_key: Key?, due: List<List<Step>>, on_time: List<List<Step>> }

pub fn Backdrop.new(round: Round, first_beat: Int) -> Backdrop {
  notes = followers.flat_map(voice => round.part(voice))
  var due = List<List<Step>>(), on_time = List<List<Step>>()
  for beat in first_beat..first_beat + longest_phrase {
    owed = notes.filter(note => is_due(note, beat))
    due.push(owed.map(note => note.step))
    on_time.push(owed.filter(note => note.start < just_after(beat)).map(note => note.step))
  }

  Backdrop { setup: round.setup, last_key: round.melody.presses.last()?.key, due, on_time }
}

// Returns none if the phrase plays a harsh key.
pub fn Backdrop.cost(self, phrase: [Key?]) -> Cost? {
  var total = tune_cost(@last_key, phrase) + 3 * rest_cost * max(0, unhurried_length - phrase.size)
  var clashes = 0
  for position, choice in phrase {
    var steps = @followers_at(phrase, position)
    copies = steps[@due[position].size..]
    sung = if position == phrase.size - 1 { @on_time[position] } else { @due[position] }
    if has_clash(@setup.scale, copies, sung) { clashes += 1 }
    if choice is some(key) {
      if roughest(@setup.scale, key, steps) == :harsh { return none }
      steps.push(key)
    }

    total += friction(@setup.scale, steps)
  }

  Cost { clashes, taste: total }
}

// Whether a bird's copy of a phrase's note meets another copy, or an older note, harshly. A bird
// that has reached the phrase owes no older note, so these are always two voices.
fn has_clash(scale: Scale, copies: [Step], older: [Step]) -> Bool {
  copies.any(one => {
    copies.any(other => blend(scale, one, other) == :harsh)
      or older.any(other => blend(scale, one, other) == :harsh)
  })
}

// Returns the notes that are owed at `position`, and then the birds' copies of the phrase's.
fn Backdrop.followers_at(self, phrase: [Key?], position: Int) -> List<Step> {
  var steps = @due[position]
  for voice in followers {
    earlier = position - @setup.beats_behind(voice)
    if earlier >= 0 and phrase[earlier] is some(key) {
      steps.push(@setup.transform(voice).apply(key))
    }
  }

  steps
}

fn friction(scale: Scale, steps: [Step]) -> Int {
  var total = 0
  for i, one in steps {
    for other in steps[..i] {
      total += match blend(scale, one, other) {
        :harsh => 8
        :tense => 3
        // Two voices on the same note sound thinner than a third does.
        :sweet => if degree(one) == degree(other) { 1 } else { 0 }
      }
    }
  }

  total
}

fn tune_cost(last_key: Key?, phrase: [Key?]) -> Int {
  var total = rest_cost * phrase.count(choice => choice is none)
  var previous = last_key, previous_position = -1
  for position, choice in phrase {
    key = choice else continue
    if previous is some(from) {
      total += leap_cost((key - from).abs().ceil_div(position - previous_position))
    }

    previous = key
    previous_position = position
  }

  total
}

table leap_cost(steps: Int) -> Int {
  0      => 4
  1      => 0
  2      => 2
  3 or 4 => 5
  else   => 12
}

// A last chord is most restful with do in the player's voice, which comes first, and in the bass.
pub fn chord_cost(chord: [Step]) -> Int {
  is_tune_home = chord.first().map(degree) == 0
  is_bass_home = chord.min().map(degree) == 0
  (if is_tune_home { 0 } else { 8 * rest_cost }) + (if is_bass_home { 0 } else { 12 * rest_cost })
}
