// Hands out the sounds for the synthesizer, a stretch of time at a time.
part of performance

// Sounds are sent this far ahead, so that a slow frame doesn't upset the rhythm. It has to be less
// than a beat, or a follower one beat behind would need notes that haven't been played yet.
const lookahead = ticks_per_beat * 3 / 4

pub type Sound = voice(voice: Voice, cue: Cue) | click(beat: Int)

spec fn cues_for(voice: Voice, sounds: [Sound]) -> [Cue] {
  sounds.flat_map(sound => if sound is :voice(singer, cue) and singer == voice {
    [cue]
  } else {
    []
  })
}

// Returns the sounds that have come within reach since the last call.
pub fn Performance.next_sounds(edit self) -> List<Sound> {
  // Every follower gets the next stretch of its own part, from just where the last one stopped.
  claim every voice: Voice {
    voice == :player
      or cues_for(voice, result) == cues_between(@round.part(voice), old @sent_until, @sent_until)
  }

  claim @now < @sent_until < @now + 240
  claim identical(self, Performance { ..old self, sent_until: @sent_until })

  (from, to) = (@sent_until, @now + lookahead)
  @sent_until = to

  var sounds = List<Sound>()
  for beat in from.ceil_div(ticks_per_beat)..to.ceil_div(ticks_per_beat) {
    if @is_counted(beat) { sounds.push(:click(beat)) }
  }

  for done, voice in Voice.all {
    invariant every bird: Voice {
      bird == :player
        or cues_for(bird, sounds)
          == if Int(bird) < done { cues_between(@round.part(bird), from, to) } else { [] }
    }

    // A held note is written as ending now, but only its release should stop it.
    if voice == :player and @held is not none { continue }
    due = cues_between(@round.part(voice), from, to)
    spec earlier = sounds
    for sent, cue in due {
      invariant cues_for(voice, sounds) == cues_for(voice, earlier) + due[..sent]
      invariant every other: Voice {
        other == voice or cues_for(other, sounds) == cues_for(other, earlier)
      }

      sounds.push(:voice(voice, cue))
    }
  }

  sounds
}

// The metronome is there to play along with, so it stays out of a replay and of the last chord.
fn Performance.is_counted(self, beat: Int) -> Bool {
  ending = @round.ending else return true
  not @is_replay and beat < ending.last_beat()
}

// Returns what a synthesizer that has been hushed needs, to pick up from the present moment.
pub fn Performance.fresh_sounds(edit self) -> List<Sound> {
  claim identical(self, Performance { ..old self, sent_until: @sent_until })

  var sounds = List<Sound>()
  for voice in Voice.all {
    if @round.part(voice).last_where(note => note.start < @now < note.end) is some(note) {
      sounds.push(:voice(voice, Cue { at: @now, step: note.step }))
    }
  }

  @sent_until = @now
  sounds.append(@next_sounds())
  if @held is some(press) {
    sounds.push(:voice(:player, Cue { at: @now, step: press.key }))
  }

  sounds
}
