// A round as it's being played: how far it has got, which key is down, and which sounds have been
// sent to the synthesizer already.
import ./beats { just_after }
import ./canon
import ./cues { Cue, cues_between, sounding }
import ./leftovers { Leftovers }
import ./melody { Press, is_past_of, ticks_per_beat, without }
import ./pitch { Key, Step }
import ./round { Round }
import ./search { find_ending }
import ./setup { Setup, Voice }

// Sounds are sent this far ahead, so that a slow frame doesn't upset the rhythm. It has to be less
// than a beat, or a follower one beat behind would need notes that haven't been played yet.
const lookahead = ticks_per_beat * 3 / 4

pub type Sound = voice(voice: Voice, cue: Cue) | click(beat: Int)

pub type Performance {
  pub readonly round: Round,
  pub readonly now: Size = 0,
  pub readonly is_replay: Bool,
  // Whether she has played a key in it or turned an ending down, as she hasn't in a friend's round
  // or the bare example.
  pub readonly is_her_own: Bool = false,
  pub readonly leftovers: Leftovers = Leftovers {},
  held: Press? = none,
  sent_until: Size = 0,
}
  // A key that's down is the melody's last note, and has lasted until now.
  claim if @held is some(press) {
    @round.ending is none
      and @presses().last() is some(last)
      and (last.key, last.start, last.end) == (press.key, press.start, @now)
  }
  // No follower is sent a moment that the player has yet to play.
  claim @sent_until < @now + 240 or @is_over()

spec fn Performance.presses(self) -> [Press] { @round.melody.presses }

pub fn Performance.new(take round: Round) -> Performance {
  Performance { is_replay: round.ending is not none, round }
}

pub fn Performance.left_at(
  take round: Round,
  now: Size,
  is_replay: Bool,
  take leftovers: Leftovers,
) -> Performance {
  Performance { round, now, is_replay, is_her_own: true, leftovers }
}

pub fn Performance.rewound(self) -> Performance {
  Performance { ..Performance(@round), is_her_own: @is_her_own }
}

pub fn Performance.held_key(self) -> Key? { @held?.key }

// Whether the page has notes of its own to play in the player's voice.
pub fn Performance.is_playing_itself(self) -> Bool { @round.melody.end() > @now }

pub fn Performance.press(edit self, key: Key) {
  // The key is recorded from this moment, after all that has been heard so far.
  claim if old @round.ending is none {
    @held_key() == key
      and @now == old @now + 1
      and @round.setup == old @round.setup
      and @presses().last()?.start == old @now
      and is_past_of(@presses()[..@presses().size - 1], old @presses(), old @now)
  } else {
    identical(self, old self)
  }

  claim @leftovers.starts == old @leftovers.starts

  if @round.ending is not none { return }

  // A press takes a tick, so that keys which are struck together each get a note.
  press = Press { key, start: @now, end: @now + 1 }
  @now += 1
  @held = press
  @is_her_own = true
  @leftovers.adopt()
  @round.play(press)
}

pub fn Performance.release(edit self) {
  claim @held is none and identical(@round, old @round) and @now == old @now

  @held = none
}

pub fn Performance.arrange(edit self, setup: Setup) {
  claim @round.setup == if @round.ending is none { setup } else { old @round.setup }
  claim @presses() == old @presses() and @now == old @now
  claim @round.ending == old @round.ending and @held == old @held and @leftovers == old @leftovers

  @round.arrange(setup)
}

// Looks for an ending from here. If there's none, it returns false and the round goes on.
pub fn Performance.finish(edit self) -> Bool {
  require @round.ending is none
  claim if result { @round.ending is not none } else { identical(self, old self) }
  claim @now == old @now and @round.setup == old @round.setup and @leftovers == old @leftovers

  // Finish keeps all that has been heard.
  claim every i, press in old @presses() {
    if press.start < @now {
      @presses().get(i) is some(kept)
        and (kept.key, kept.start) == (press.key, press.start)
        and min(kept.end, @now) == min(press.end, @now)
    }
  }

  // Whatever it adds is still to come.
  claim every i, press in @presses() {
    press.start >= @now or (old @presses()).get(i)?.start == press.start
  }

  var closing = @round
  closing.cut(@now)
  ending = find_ending(closing, @now) else return false
  if not closing.end_with(ending) { panic("the search proposes only good endings") }
  @round = closing
  @held = none
  true
}

// An ending can be turned down until its last chord.
pub fn Performance.can_decline(self) -> Bool {
  not @is_replay and @round.ending is some(ending) and @now < just_after(ending.last_beat())
}

// The notes of the phrase that have been heard stay in the melody, for the followers to sing.
pub fn Performance.decline_ending(edit self) {
  claim if old @can_decline() {
    @round.ending is none and is_past_of(@presses(), old @presses(), @now)
  } else {
    identical(self, old self)
  }

  claim @now == old @now and @round.setup == old @round.setup
  claim @leftovers.starts == old @leftovers.starts

  if not @can_decline() { return }
  @round.drop_ending()
  @round.cut(@now)
  @is_her_own = true
  @leftovers.adopt()
}

spec fn Performance.is_hers(self, press: Press) -> Bool {
  @is_her_own
    and (@round.ending is not some(ending) or press.start < ending.first_beat * 240)
    and (@leftovers.unadopted_from is not some(start) or press.start < start)
}

// Returns the position in the melody of the note that Take back would remove.
fn Performance.note_to_take_back(self) -> Int? {
  spec is_too_late =
    @is_replay or (@round.ending is some(ending) and @now >= ending.last_beat() * 240)
  claim (result is none) == (is_too_late or every press in @presses() { not @is_hers(press) })
  claim if result is some(position) {
    0 <= position < @presses().size
      and @is_hers(@presses()[position])
      and every later in position + 1..@presses().size { not @is_hers(@presses()[later]) }
  }

  if not @is_her_own or @is_replay { return none }
  var hers_until = @leftovers.unadopted_from else Int.max_value()
  if @round.ending is some(ending) {
    if @now >= ending.last_beat() * ticks_per_beat { return none }
    hers_until = min(hers_until, ending.start())
  }

  @round.melody.presses.find_last_where(press => press.start < hers_until)
}

pub fn Performance.can_take_back(self) -> Bool { @note_to_take_back() is not none }

spec fn removed(round: Round, position: Int) -> Round {
  var rest = round
  rest.remove(position)
  rest
}

// Takes her last note out of the round, as if she had rested there. An ending that needed the note
// gives way to another, or to none if there's no other.
pub fn Performance.take_back(edit self) {
  claim if old @can_take_back() { @held is none } else { identical(self, old self) }
  claim @now == old @now and @round.setup == old @round.setup

  // Just that note goes, unless an ending needed it.
  claim if old @note_to_take_back() is some(position) {
    rest = removed(old @round, position)
    if rest.ending == old @round.ending { @round == rest }
  }

  // Even then, every other note that has been heard is as it was, and all that's new is to come.
  claim if old @note_to_take_back() is some(position) {
    others = without(old @presses(), position)
    (every i, press in others {
      if press.end <= @now { @presses().get(i) == press }
    })
      and every i, press in @presses() {
        press.start >= @now or others.get(i)?.start == press.start
      }
  }

  // No voice begins a note during the time that it had for that one.
  claim if old @note_to_take_back() is some(position) and old @presses()[position].end <= @now {
    every voice: Voice {
      gone = canon.sung(@round.setup, old @presses()[position], voice)
      every note in @round.part(voice) { note.start < gone.start or note.start >= gone.end }
    }
  }

  // Each note that stays from a withdrawn phrase is listed, and none comes off the list.
  claim every start in old @leftovers.starts { @leftovers.starts.has(start) }
  claim if old @round.ending is some(ending) and @round.ending != ending {
    every press in @presses() {
      if ending.first_beat * 240 <= press.start < @now { @leftovers.starts.has(press.start) }
    }
  }

  position = @note_to_take_back() else return
  phrase_start = @round.ending?.start()
  @held = none
  @round.remove(position)
  if phrase_start is some(start) and @round.ending is none {
    @round.cut(@now)
    @leftovers.add(start, @round.starts_from(start))
    _ = @finish()
  }
}

pub fn Performance.is_over(self) -> Bool {
  @round.ending is some(ending) and @now >= ending.close()
}

pub fn Performance.skip_to_end(edit self) {
  if @round.ending is some(ending) { @now = ending.close() }
}

// Time never runs past the sounds that have been sent. So if the page stalls, the round is late,
// but no note is skipped.
pub fn Performance.advance_to(edit self, tick: Int) {
  claim old @now <= @now <= max(old @now, @sent_until)
  claim if old @now <= tick <= @sent_until { @now == tick }
  claim @round.setup == old @round.setup and @round.ending == old @round.ending

  // Time lengthens a note that's held, and changes no other.
  claim @held == old @held and @presses().size == old @presses().size
  claim every i, press in old @presses() {
    @presses()[i] == press or (@held is not none and i == @presses().size - 1)
  }

  @now = max(@now, min(tick, @sent_until))
  if @held is some(press) { @round.play(Press { ..press, end: @now }) }
}

spec fn cues_for(voice: Voice, sounds: [Sound]) -> [Cue] {
  sounds.flat_map(sound => if sound is :voice(singer, cue) and singer == voice {
    [cue]
  } else {
    []
  })
}

// Returns the sounds that have come within reach since the last call.
pub fn Performance.next_sounds(edit self) -> List<Sound> {
  // Every follower gets the next stretch of its own part, from just where the last one stopped.
  claim every voice: Voice {
    voice == :player
      or cues_for(voice, result) == cues_between(@round.part(voice), old @sent_until, @sent_until)
  }

  claim @now < @sent_until < @now + 240
  claim identical(self, Performance { ..old self, sent_until: @sent_until })

  (from, to) = (@sent_until, @now + lookahead)
  @sent_until = to

  var sounds = List<Sound>()
  for beat in from.ceil_div(ticks_per_beat)..to.ceil_div(ticks_per_beat) {
    if @is_counted(beat) { sounds.push(:click(beat)) }
  }

  for done, voice in Voice.all {
    invariant every bird: Voice {
      bird == :player
        or cues_for(bird, sounds)
          == if Int(bird) < done { cues_between(@round.part(bird), from, to) } else { [] }
    }

    // A held note is written as ending now, but only its release should stop it.
    if voice == :player and @held is not none { continue }
    due = cues_between(@round.part(voice), from, to)
    spec earlier = sounds
    for sent, cue in due {
      invariant cues_for(voice, sounds) == cues_for(voice, earlier) + due[..sent]
      invariant every other: Voice {
        other == voice or cues_for(other, sounds) == cues_for(other, earlier)
      }

      sounds.push(:voice(voice, cue))
    }
  }

  sounds
}

// The metronome is there to play along with, so it stays out of a replay and of the last chord.
fn Performance.is_counted(self, beat: Int) -> Bool {
  ending = @round.ending else return true
  not @is_replay and beat < ending.last_beat()
}

// Returns what a synthesizer that has been hushed needs, to pick up from the present moment.
pub fn Performance.fresh_sounds(edit self) -> List<Sound> {
  claim identical(self, Performance { ..old self, sent_until: @sent_until })

  var sounds = List<Sound>()
  for voice in Voice.all {
    if @round.part(voice).last_where(note => note.start < @now < note.end) is some(note) {
      sounds.push(:voice(voice, Cue { at: @now, step: note.step }))
    }
  }

  @sent_until = @now
  sounds.append(@next_sounds())
  if @held is some(press) {
    sounds.push(:voice(:player, Cue { at: @now, step: press.key }))
  }

  sounds
}

pub fn Performance.singing(self, voice: Voice) -> Step? {
  if voice == :player and @held is some(press) { return press.key }
  sounding(@round.part(voice), @now)
}
