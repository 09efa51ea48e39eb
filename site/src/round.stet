// A whole round. Everything that the page sounds or draws comes from `Round.part`.
//
// A claim's 240 is a beat, in ticks. melody.stet says why claims write such numbers out.
import ./beats { is_due, just_after }
import ./canon { Note, echoes }
import ./ending { Ending, longest_phrase }
import ./harmony { key_color }
import ./melody { Melody, Press, without }
import ./pitch { degree }
import ./setup { Setup, Voice }

// The melody includes the closing phrase, if there is one.
pub type Round {
  pub readonly setup: Setup,
  pub readonly melody: Melody,
  pub readonly ending: Ending?,
}
  claim if @ending is some(ending) {
    1 <= ending.phrase.size <= longest_phrase
      and ending.comes_home(@setup, @melody)
      and ending.is_gentle(@setup, @melody)
  }
  // The phrase that the page shows is the one that the voices sing.
  claim if @ending is some(ending) { ending.concludes(@melody) }

pub fn Round.new(setup: Setup, take melody: Melody = Melody()) -> Round {
  Round { setup, melody, ending: none }
}

// An ending only suits the notes and the setup that it was found for, so these three do nothing
// while there is one.
pub fn Round.play(edit self, press: Press) {
  if @ending is none { @melody.play(press) }
}

pub fn Round.cut(edit self, at: Int) {
  if @ending is none { @melody.cut(at) }
}

pub fn Round.arrange(edit self, setup: Setup) {
  if @ending is none { @setup = setup }
}

// Accepts an ending only if it's a good one, so whatever proposes it needs no proof.
pub fn Round.end_with(edit self, ending: Ending) -> Bool {
  claim if result { @ending == ending and @setup == old @setup } else { identical(self, old self) }

  // An ending never changes what the player has played, or adds a note before its phrase.
  claim every i, press in old @melody.presses { @melody.presses.get(i) == press }
  claim if result {
    every i, press in @melody.presses {
      (i < old @melody.presses.size) == (press.start < ending.first_beat * 240)
    }
  }

  if not 1 <= ending.phrase.size <= longest_phrase or ending.start() < @melody.end() {
    return false
  }

  whole = ending.added_to(@melody)
  if not ending.comes_home(@setup, whole) or not ending.is_gentle(@setup, whole) { return false }
  @melody = whole
  @ending = ending
  true
}

// Takes out a note that's no part of the closing phrase. A bird may have been going to end on it,
// so the ending is checked again, and stays only if it's still a good one.
pub fn Round.remove(edit self, position: Int) {
  require 0 <= position < @melody.presses.size
  require @ending is not some(ending) or @melody.presses[position].start < ending.start()
  claim @melody.presses == without(old @melody.presses, position) and @setup == old @setup
  claim @ending is none or @ending == old @ending
  claim if old @ending is some(ending) {
    (@ending is not none)
      == (ending.comes_home(@setup, @melody) and ending.is_gentle(@setup, @melody))
  }

  @melody.remove(position)
  ending = @ending else return
  if not ending.comes_home(@setup, @melody) or not ending.is_gentle(@setup, @melody) {
    @ending = none
  }
}

pub fn Round.drop_ending(edit self) { @ending = none }

// Returns the starts of the notes from `tick` on, short of the closing phrase.
pub fn Round.starts_from(self, tick: Int) -> List<Int> {
  until = @ending?.start() else @melody.end()
  @melody.presses.map(press => press.start).filter(start => tick <= start < until)
}

pub fn Round.part(self, voice: Voice) -> List<Note> {
  // A voice sings the player's notes in order. Only its note in the last chord changes length.
  claim result.size <= @melody.presses.size
  claim every i, note in result {
    press = @melody.presses[i]
    is_last_chord = @ending is not none and i == result.size - 1
    echoes(note, press, @setup, voice)
      and (is_last_chord or note.end - note.start == press.end - press.start)
  }

  // It leaves out only what would have come after the last beat.
  claim every i in result.size..@melody.presses.size {
    @ending is some(ending)
      and canon.sung(@setup, @melody.presses[i], voice).start >= just_after(ending.last_beat())
  }

  notes = canon.part(@setup, @melody, voice)
  if @ending is some(ending) { ending.stop(notes) } else { notes }
}

// Every voice is on do, mi or sol by the last beat, and they all stop at the same moment.
pub proof fn everyone_rests_at_home(round: Round, ending: Ending, voice: Voice) {
  require round.ending == ending
  claim round.part(voice).last() is some(note)
    and degree(note.step) is 0 | 2 | 4
    and note.start < just_after(ending.last_beat())
    and note.end == ending.close()
}

pub proof fn the_last_chord_is_whole(round: Round, tone: Int) {
  require round.ending is not none and tone is 0 | 2 | 4
  claim any voice: Voice {
    round.part(voice).last() is some(note) and degree(note.step) == tone
  }
}

// The claims above take an ending's length and times from its own methods. These give the numbers.
pub proof fn an_ending_is_short(round: Round, ending: Ending) {
  require round.ending == ending
  claim ending.phrase.size <= 16
  claim ending.last_beat() == ending.first_beat + ending.phrase.size - 1
  claim ending.close() == (ending.last_beat() + 3) * 240
}

// The last chord holds only notes that were due anyway, and never brings back one that had ended.
pub proof fn the_last_chord_was_due(round: Round, ending: Ending, voice: Voice) {
  require round.ending == ending
  claim round.melody.presses.get(round.part(voice).size - 1) is some(press)
    and is_due(canon.sung(round.setup, press, voice), ending.last_beat())
}

// The player's voice gets to the end of the phrase, and is never made to sing a harsh key.
pub proof fn the_player_sings_a_gentle_phrase(round: Round, ending: Ending) {
  require round.ending == ending
  claim round.part(:player).size == round.melody.presses.size
  claim every press in round.melody.presses {
    press.start < ending.start()
      or key_color(round.setup, round.melody, press.key, press.start / 240) != :harsh
  }
}

// A synthesizer's voice has one pitch, so a note that overlapped the next would cut it short.
pub proof fn a_voice_sings_one_note_at_a_time(round: Round, voice: Voice) {
  spec notes = round.part(voice)
  claim every i, note in notes {
    note.start < note.end and (i == 0 or notes[i - 1].end <= note.start)
  }
}
