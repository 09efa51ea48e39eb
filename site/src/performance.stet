// A round as it's being played: how far it has got, which key is down, and which sounds have been
// sent to the synthesizer already. This file records her keys and moves time on.
//
// A claim's 240 is a beat, in ticks. melody.stet says why claims write such numbers out.
import ./beats { just_after }
import ./canon
import ./cues { Cue, cues_between, sounding }
import ./leftovers { Leftovers }
import ./melody { Press, is_past_of, ticks_per_beat, without }
import ./pitch { Key, Step }
import ./round { Round }
import ./search { find_ending }
import ./setup { Setup, Voice }

part performance/finish, performance/take_back, performance/sounds

pub type Performance {
  pub readonly round: Round,
  pub readonly now: Size = 0,
  pub readonly is_replay: Bool,
  // Whether she has played a key in it or turned an ending down, as she hasn't in a friend's round
  // or the bare example.
  pub readonly is_her_own: Bool = false,
  pub readonly leftovers: Leftovers = Leftovers {},
  held: Press? = none,
  sent_until: Size = 0,
}
  // A key that's down is the melody's last note, and has lasted until now.
  claim if @held is some(press) {
    @round.ending is none
      and @presses().last() is some(last)
      and (last.key, last.start, last.end) == (press.key, press.start, @now)
  }
  // No follower is sent a moment that the player has yet to play.
  claim @sent_until < @now + 240 or @is_over()

spec fn Performance.presses(self) -> [Press] { @round.melody.presses }

pub fn Performance.new(take round: Round) -> Performance {
  Performance { is_replay: round.ending is not none, round }
}

pub fn Performance.left_at(
  take round: Round,
  now: Size,
  is_replay: Bool,
  take leftovers: Leftovers,
) -> Performance {
  Performance { round, now, is_replay, is_her_own: true, leftovers }
}

pub fn Performance.rewound(self) -> Performance {
  Performance { ..Performance(@round), is_her_own: @is_her_own }
}

pub fn Performance.held_key(self) -> Key? { @held?.key }

// Whether the page has notes of its own to play in the player's voice.
pub fn Performance.is_playing_itself(self) -> Bool { @round.melody.end() > @now }

pub fn Performance.press(edit self, key: Key) {
  // The key is recorded from this moment, after all that has been heard so far.
  claim if old @round.ending is none {
    @held_key() == key
      and @now == old @now + 1
      and @round.setup == old @round.setup
      and @presses().last()?.start == old @now
      and is_past_of(@presses()[..@presses().size - 1], old @presses(), old @now)
  } else {
    identical(self, old self)
  }

  claim @leftovers.starts == old @leftovers.starts

  if @round.ending is not none { return }

  // A press takes a tick, so that keys which are struck together each get a note.
  press = Press { key, start: @now, end: @now + 1 }
  @now += 1
  @held = press
  @is_her_own = true
  @leftovers.adopt()
  @round.play(press)
}

pub fn Performance.release(edit self) {
  claim @held is none and identical(@round, old @round) and @now == old @now

  @held = none
}

pub fn Performance.arrange(edit self, setup: Setup) {
  claim @round.setup == if @round.ending is none { setup } else { old @round.setup }
  claim @presses() == old @presses() and @now == old @now
  claim @round.ending == old @round.ending and @held == old @held and @leftovers == old @leftovers

  @round.arrange(setup)
}

pub fn Performance.is_over(self) -> Bool {
  @round.ending is some(ending) and @now >= ending.close()
}

pub fn Performance.skip_to_end(edit self) {
  if @round.ending is some(ending) { @now = ending.close() }
}

// Time never runs past the sounds that have been sent. So if the page stalls, the round is late,
// but no note is skipped.
pub fn Performance.advance_to(edit self, tick: Int) {
  claim old @now <= @now <= max(old @now, @sent_until)
  claim if old @now <= tick <= @sent_until { @now == tick }
  claim @round.setup == old @round.setup and @round.ending == old @round.ending

  // Time lengthens a note that's held, and changes no other.
  claim @held == old @held and @presses().size == old @presses().size
  claim every i, press in old @presses() {
    @presses()[i] == press or (@held is not none and i == @presses().size - 1)
  }

  @now = max(@now, min(tick, @sent_until))
  if @held is some(press) { @round.play(Press { ..press, end: @now }) }
}

pub fn Performance.singing(self, voice: Voice) -> Step? {
  if voice == :player and @held is some(press) { return press.key }
  sounding(@round.part(voice), @now)
}
