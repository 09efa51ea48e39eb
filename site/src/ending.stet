// What makes an ending. As when people sing a round, it ends on a signal: on the last beat each
// voice holds whichever note it has reached, and then they all stop together.
//
// A claim's 240 is a beat, in ticks. melody.stet says why claims write such numbers out.
import ./beats { is_due, just_after }
import ./canon { Note, part }
import ./harmony { key_color }
import ./melody { Melody, Press, breath, ticks_per_beat }
import ./pitch { Key, Step, degree, home_chord, is_in_home_chord }
import ./setup { Setup, Voice }

pub const longest_phrase = 16
const last_chord_beats = 3

// A closing phrase for the player's voice, with a key or a rest for each beat.
pub data Ending { first_beat: Size, phrase: List<Key?> }

pub fn Ending.last_beat(self) -> Int { @first_beat + @phrase.size - 1 }

// These two are the ticks at which the phrase starts and the last chord stops.
pub fn Ending.start(self) -> Int { Int(@first_beat) * ticks_per_beat }
pub fn Ending.close(self) -> Int { (@last_beat() + last_chord_beats) * ticks_per_beat }

// Whether `press` is the phrase's key at `position`, from its beat until a breath before the next.
pub spec fn Ending.calls_for(self, press: Press, position: Int) -> Bool {
  0 <= position < @phrase.size
    and @phrase[position] == press.key
    and press.start == (@first_beat + position) * 240
    and press.end == press.start + 210
}

// Whether the melody has all of the phrase, and nothing else from the phrase's first beat on.
pub spec fn Ending.concludes(self, melody: Melody) -> Bool {
  has_every_key = every position, choice in @phrase {
    choice is none or any press in melody.presses { @calls_for(press, position) }
  }

  has_every_key and every press in melody.presses {
    press.end <= @first_beat * 240 or @calls_for(press, press.start / 240 - @first_beat)
  }
}

// Returns the melody with the phrase played after it.
pub fn Ending.added_to(self, melody: Melody) -> Melody {
  proved require melody.end() <= @start()
  claim @concludes(result)

  // Nothing is changed or added before the phrase.
  claim every at, press in melody.presses { result.presses.get(at) == press }
  claim every at in melody.presses.size..result.presses.size {
    result.presses[at].start >= @first_beat * 240
  }

  var whole = melody
  for i, choice in @phrase {
    key = choice else continue
    start = @start() + i * ticks_per_beat
    whole.play(Press { key, start, end: start + ticks_per_beat - breath })
  }

  whole
}

// Counts the notes of a part that its voice has reached by the last beat.
fn Ending.count_reached(self, notes: [Note]) -> Int {
  notes.find_where(note => note.start >= just_after(@last_beat())) else notes.size
}

// Returns a part as far as the last beat, with its final note held to the close.
pub fn Ending.stop(self, notes: [Note]) -> List<Note> {
  count = @count_reached(notes)
  var reached: List<Note> = notes[..count]
  if count > 0 { reached[count - 1].end = @close() }
  reached
}

// Returns what a part holds in the last chord, or none if its voice is resting then.
pub fn Ending.landing(self, notes: [Note]) -> Step? {
  note = try notes[..@count_reached(notes)].last()
  if is_due(note, @last_beat()) { note.step } else { none }
}

// Whether these are do, mi and sol, with none missing and nothing else.
pub fn is_home_chord(steps: [Step]) -> Bool {
  steps.all(is_in_home_chord) and home_chord.all(tone => steps.any(step => degree(step) == tone))
}

// `whole` is the melody with the phrase added.
pub fn Ending.comes_home(self, setup: Setup, whole: Melody) -> Bool {
  player = @landing(part(setup, whole, :player)) else return false
  jay = @landing(part(setup, whole, :jay)) else return false
  martin = @landing(part(setup, whole, :martin)) else return false
  finch = @landing(part(setup, whole, :finch)) else return false
  is_home_chord([player, jay, martin, finch])
}

// Whether the phrase keeps off the keys that would be colored harsh.
pub fn Ending.is_gentle(self, setup: Setup, whole: Melody) -> Bool {
  claim result == every i, choice in @phrase {
    if choice is some(key) { key_color(setup, whole, key, @first_beat + i) != :harsh }
  }

  for i, choice in @phrase {
    if choice is some(key) and key_color(setup, whole, key, @first_beat + i) == :harsh {
      return false
    }
  }

  true
}
