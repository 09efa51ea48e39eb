// A sentence or two over the score that say what's happening.
import ./clash { count_clashing_beats, is_smooth, will_clash }
import ./ending { Ending, longest_phrase }
import ./melody { ticks_per_beat }
import ./session
import ./setup { followers }

// The performance changes with every frame, and these parts of it far less often.
live leftovers = session.performance.leftovers
live is_replay = session.performance.is_replay
live beat_now = session.now / ticks_per_beat
live is_ending_smooth = session.ending is not some(ending) or is_smooth(session.round, ending)

// She's warned of a clash over notes that she didn't choose: a closing phrase's, or leftovers.
live should_warn = not @is_replay
  and (not @is_ending_smooth or will_clash(session.round, @leftovers.starts, @beat_now))

live sentence = session.ending.map(ending => describe_ending(ending)) else describe_open_round()

fn describe_ending(ending: Ending) -> Text {
  beat = ending.last_beat() + 1
  match session.phase {
    :finished => "Everyone came home together on beat {beat}. The round has {clashes_in(ending)}."
    :paused if @should_warn => "Paused. In this ending, the birds will clash on the way."
    :paused => "Paused."
    _ if @is_replay => "Here's the whole round."
    _ if @should_warn =>
      "Here's an ending, but the birds will clash on the way. Everyone gets home on beat {beat}."
    else => "Here's an ending, played for you. Everyone reaches the home chord on beat {beat}."
  }
}

fn clashes_in(ending: Ending) -> Text {
  count = count_clashing_beats(session.round, ending)
  if count == 0 { "no clash" } else { "a clash on {count.with_noun("beat", "beats")}" }
}

fn describe_open_round() -> Text {
  news = match session.phase {
    _ if session.found_no_ending => "No ending of {longest_phrase} beats or fewer brings everyone home from here. Play on for a while with do, mi and sol, on the beat, or bring the voices closer, and try again."
    :ready => "Play any key to begin. The birds will follow you like this."
    :paused => "Paused."
    else => describe_playing()
  }

  if not @should_warn { return news }
  "{news} A withdrawn ending has left some notes behind, and the birds will clash over them."
}

fn describe_playing() -> Text {
  if session.performance.is_playing_itself() {
    return "This is Frère Jacques. Play any key to take over, or turn a bird upside down."
  }

  if session.should_rest {
    return "Every key would clash, so rest on beat {session.advised_beat + 1}."
  }

  next = followers.first_where(voice => session.setup.beats_behind(voice) > @beat_now)
    else return "Follow the glowing keys, and press Finish when you've had enough."
  "Play a key on each beat. {next.label} comes in on beat {session.setup.beats_behind(next) + 1}."
}

pub view Caption() {
  <p class="caption" class.notice={session.found_no_ending} role="status">{@sentence}</p>
}
