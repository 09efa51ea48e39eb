// A round as it's being played: how far it has got, which key is down, and which sounds have been
// sent to the synthesizer already.
import ./beats { just_after }
import ./cues { Cue, cues_between, sounding }
import ./melody { Press, ticks_per_beat }
import ./pitch { Key, Step }
import ./round { Round }
import ./search { find_ending }
import ./setup { Setup, Voice }

// Sounds are sent this far ahead, so that a slow frame doesn't upset the rhythm. It has to be less
// than a beat, or a follower one beat behind would need notes that haven't been played yet.
const lookahead = ticks_per_beat * 3 / 4

pub type Sound = voice(voice: Voice, cue: Cue) | click(beat: Int)

pub type Performance {
  pub readonly round: Round,
  pub readonly now: Size = 0,
  pub readonly is_replay: Bool,
  held: Press? = none,
  sent_until: Size = 0,
}

pub fn Performance.new(take round: Round) -> Performance {
  Performance { is_replay: round.ending is not none, round }
}

pub fn Performance.held_key(self) -> Key? { @held?.key }

// Whether the page has notes of its own to play in the player's voice.
pub fn Performance.is_playing_itself(self) -> Bool { @round.melody.end() > @now }

pub fn Performance.press(edit self, key: Key) {
  if @round.ending is not none { return }

  // A press takes a tick, so that keys which are struck together each get a note.
  press = Press { key, start: @now, end: @now + 1 }
  @now += 1
  @held = press
  @round.play(press)
}

pub fn Performance.release(edit self) { @held = none }

pub fn Performance.arrange(edit self, setup: Setup) { @round.arrange(setup) }

// Looks for an ending from here. If there's none, it returns false and the round goes on.
pub fn Performance.finish(edit self) -> Bool {
  claim if result { @round.ending is not none } else { identical(self, old self) }

  var closing = @round
  closing.cut(@now)
  ending = find_ending(closing, @now) else return false
  if not closing.end_with(ending) { panic("the search proposes only good endings") }
  @round = closing
  @held = none
  true
}

// An ending can be turned down until its last chord.
pub fn Performance.can_decline(self) -> Bool {
  not @is_replay and @round.ending is some(ending) and @now < just_after(ending.last_beat())
}

// The notes of the phrase that have been heard stay in the melody, for the followers to sing.
pub fn Performance.decline_ending(edit self) {
  if not @can_decline() { return }
  @round.drop_ending()
  @round.cut(@now)
}

pub fn Performance.is_over(self) -> Bool {
  @round.ending is some(ending) and @now >= ending.close()
}

pub fn Performance.skip_to_end(edit self) {
  if @round.ending is some(ending) { @now = ending.close() }
}

// Time never runs past the sounds that have been sent. So if the page stalls, the round is late,
// but no note is skipped.
pub fn Performance.advance_to(edit self, tick: Int) {
  @now = max(@now, min(tick, @sent_until))
  if @held is some(press) { @round.play(Press { ..press, end: @now }) }
}

// Returns the sounds that have come within reach since the last call.
pub fn Performance.next_sounds(edit self) -> List<Sound> {
  (from, to) = (@sent_until, @now + lookahead)
  @sent_until = to

  var sounds = List<Sound>()
  for beat in from.ceil_div(ticks_per_beat)..to.ceil_div(ticks_per_beat) {
    if @is_counted(beat) { sounds.push(:click(beat)) }
  }

  for voice in Voice.all {
    // A held note is written as ending now, but only its release should stop it.
    if voice == :player and @held is not none { continue }
    for cue in cues_between(@round.part(voice), from, to) { sounds.push(:voice(voice, cue)) }
  }

  sounds
}

// The metronome is there to play along with, so it stays out of a replay and of the last chord.
fn Performance.is_counted(self, beat: Int) -> Bool {
  ending = @round.ending else return true
  not @is_replay and beat < ending.last_beat()
}

// Returns what a synthesizer that has been hushed needs, to pick up from the present moment.
pub fn Performance.fresh_sounds(edit self) -> List<Sound> {
  var sounds = List<Sound>()
  for voice in Voice.all {
    if @round.part(voice).last_where(note => note.start < @now < note.end) is some(note) {
      sounds.push(:voice(voice, Cue { at: @now, step: note.step }))
    }
  }

  @sent_until = @now
  sounds.append(@next_sounds())
  if @held is some(press) {
    sounds.push(:voice(:player, Cue { at: @now, step: press.key }))
  }

  sounds
}

pub fn Performance.singing(self, voice: Voice) -> Step? {
  if voice == :player and @held is some(press) { return press.key }
  sounding(@round.part(voice), @now)
}
