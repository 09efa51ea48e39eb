// Take back: which note it removes, and what then becomes of an ending.
part of performance

spec fn Performance.is_hers(self, press: Press) -> Bool {
  @is_her_own
    and (@round.ending is not some(ending) or press.start < ending.first_beat * 240)
    and (@leftovers.unadopted_from is not some(start) or press.start < start)
}

// Returns the position in the melody of the note that Take back would remove.
fn Performance.note_to_take_back(self) -> Int? {
  spec is_too_late =
    @is_replay or (@round.ending is some(ending) and @now >= ending.last_beat() * 240)
  claim (result is none) == (is_too_late or every press in @presses() { not @is_hers(press) })
  claim if result is some(position) {
    0 <= position < @presses().size
      and @is_hers(@presses()[position])
      and every later in position + 1..@presses().size { not @is_hers(@presses()[later]) }
  }

  if not @is_her_own or @is_replay { return none }
  var hers_until = @leftovers.unadopted_from else Int.max_value()
  if @round.ending is some(ending) {
    if @now >= ending.last_beat() * ticks_per_beat { return none }
    hers_until = min(hers_until, ending.start())
  }

  @round.melody.presses.find_last_where(press => press.start < hers_until)
}

pub fn Performance.can_take_back(self) -> Bool { @note_to_take_back() is not none }

spec fn removed(round: Round, position: Int) -> Round {
  var rest = round
  rest.remove(position)
  rest
}

// Takes her last note out of the round, as if she had rested there. An ending that needed the note
// gives way to another, or to none if there's no other.
pub fn Performance.take_back(edit self) {
  claim if old @can_take_back() { @held is none } else { identical(self, old self) }
  claim @now == old @now and @round.setup == old @round.setup

  // Just that note goes, unless an ending needed it.
  claim if old @note_to_take_back() is some(position) {
    rest = removed(old @round, position)
    if rest.ending == old @round.ending { @round == rest }
  }

  // Even then, every other note that has been heard is as it was, and all that's new is to come.
  claim if old @note_to_take_back() is some(position) {
    others = without(old @presses(), position)
    (every i, press in others {
      if press.end <= @now { @presses().get(i) == press }
    })
      and every i, press in @presses() {
        press.start >= @now or others.get(i)?.start == press.start
      }
  }

  // No voice begins a note during the time that it had for that one.
  claim if old @note_to_take_back() is some(position) and old @presses()[position].end <= @now {
    every voice: Voice {
      gone = canon.sung(@round.setup, old @presses()[position], voice)
      every note in @round.part(voice) { note.start < gone.start or note.start >= gone.end }
    }
  }

  // Each note that stays from a withdrawn phrase is listed, and none comes off the list.
  claim every start in old @leftovers.starts { @leftovers.starts.has(start) }
  claim if old @round.ending is some(ending) and @round.ending != ending {
    every press in @presses() {
      if ending.first_beat * 240 <= press.start < @now { @leftovers.starts.has(press.start) }
    }
  }

  position = @note_to_take_back() else return
  phrase_start = @round.ending?.start()
  @held = none
  @round.remove(position)
  if phrase_start is some(start) and @round.ending is none {
    @round.cut(@now)
    @leftovers.add(start, @round.starts_from(start))
    _ = @finish()
  }
}
