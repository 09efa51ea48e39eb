// A sentence or two over the score that say what's happening.
import ./clash { count_clashing_beats, is_smooth, will_clash }
import ./ending { longest_phrase }
import ./keyboard
import ./melody { ticks_per_beat }
import ./session
import ./setup { followers }

live round = session.performance.round
live is_ending_rough = @round.ending is some(ending) and not is_smooth(@round, ending)
live leftovers = session.performance.leftovers.starts
live beat_now = session.now / ticks_per_beat
live will_leftovers_clash = will_clash(@round, @leftovers, @beat_now)

live is_offer_rough = @round.ending is not none
  and not session.performance.is_replay
  and (@is_ending_rough or @will_leftovers_clash)

// What's said of an ending covers these clashes too.
live sentence = if @will_leftovers_clash and @round.ending is none {
  "{describe()} A withdrawn ending has left some notes behind, and the birds will clash over them."
} else {
  describe()
}

fn describe() -> Text {
  if session.found_no_ending {
    return "No ending of {longest_phrase} beats or fewer brings everyone home from here. Play on for a while with do, mi and sol, on the beat, or bring the voices closer, and try again."
  }

  match session.phase {
    :ready => "Play any key to begin. The birds will follow you like this."
    :paused if @is_offer_rough => "Paused. In this ending, the birds will clash on the way."
    :paused => "Paused."
    :playing | :finished => describe_ending() else describe_playing()
  }
}

fn describe_ending() -> Text? {
  ending = try session.ending
  beat = ending.last_beat() + 1
  if session.phase == :finished {
    count = count_clashing_beats(@round, ending)
    clashes = if count == 0 { "no clash" } else { "a clash on {count.with_noun("beat", "beats")}" }
    return "Everyone came home together on beat {beat}. The round has {clashes}."
  }

  if session.performance.is_replay { return "Here's the whole round." }
  if @is_offer_rough {
    return "Here's an ending, but the birds will clash on the way. Everyone gets home on beat {beat}."
  }

  "Here's an ending, played for you. Everyone reaches the home chord on beat {beat}."
}

fn describe_playing() -> Text {
  if session.performance.is_playing_itself() {
    return "This is Frère Jacques. Play any key to take over, or turn a bird upside down."
  }

  if keyboard.should_rest {
    return "Every key would clash, so rest on beat {session.advised_beat + 1}."
  }

  next = followers.first_where(voice => session.setup.beats_behind(voice) > @beat_now)
    else return "Follow the glowing keys, and press Finish when you've had enough."
  "Play a key on each beat. {next.label} comes in on beat {session.setup.beats_behind(next) + 1}."
}

pub view Caption() {
  <p class="caption" class.notice={session.found_no_ending} role="status">{@sentence}</p>
}
