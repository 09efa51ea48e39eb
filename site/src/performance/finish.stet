// Finish, and Keep playing, which turns its ending down.
part of performance

// Looks for an ending from here. If there's none, it returns false and the round goes on.
pub fn Performance.finish(edit self) -> Bool {
  require @round.ending is none
  claim if result { @round.ending is not none } else { identical(self, old self) }
  claim @now == old @now and @round.setup == old @round.setup and @leftovers == old @leftovers

  // Finish keeps all that has been heard.
  claim every i, press in old @presses() {
    if press.start < @now {
      @presses().get(i) is some(kept)
        and (kept.key, kept.start) == (press.key, press.start)
        and min(kept.end, @now) == min(press.end, @now)
    }
  }

  // Whatever it adds is still to come.
  claim every i, press in @presses() {
    press.start >= @now or (old @presses()).get(i)?.start == press.start
  }

  var closing = @round
  closing.cut(@now)
  ending = find_ending(closing, @now) else return false
  if not closing.end_with(ending) { panic("the search proposes only good endings") }
  @round = closing
  @held = none
  true
}

// An ending can be turned down until its last chord.
pub fn Performance.can_decline(self) -> Bool {
  not @is_replay and @round.ending is some(ending) and @now < just_after(ending.last_beat())
}

// The notes of the phrase that have been heard stay in the melody, for the followers to sing.
pub fn Performance.decline_ending(edit self) {
  claim if old @can_decline() {
    @round.ending is none and is_past_of(@presses(), old @presses(), @now)
  } else {
    identical(self, old self)
  }

  claim @now == old @now and @round.setup == old @round.setup
  claim @leftovers.starts == old @leftovers.starts

  if not @can_decline() { return }
  @round.drop_ending()
  @round.cut(@now)
  @is_her_own = true
  @leftovers.adopt()
}
