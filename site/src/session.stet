// The round that's on the page, and the clock that moves it along.
import ./beats { beat_of, coming_beat }
import ./keeping
import ./melody { ticks_per_beat }
import ./performance { Performance, Sound }
import ./pitch { Key }
import ./preferences
import ./round { Round }
import ./setup { Choice }
import ./speaker { Speaker, seconds_now }
import ./undo

pub type Phase = ready | playing | paused | finished

pub var phase = Phase.ready
pub var performance = Performance(Round(preferences.last_setup))

// When tick 0 would have been, had the round always run at its present tempo with no pauses.
var origin = 0.0

pub live setup = @performance.round.setup
pub live now = @performance.now
pub live ending = @performance.round.ending
pub live can_finish = @phase != :ready and @ending is none
pub live found_no_ending = say_no_ending.running

// The beat that the keys advise on. While the round runs, she needs time to read them. While it's
// paused, it's the beat that a key would count on.
pub live advised_beat = if @phase == :paused { beat_of(@now) } else { coming_beat(@now) }

pub fn press(key: Key) {
  if @ending is not none { return }

  // The key that ends a pause starts just where the round stood, on the beat that it advised on.
  if @phase == :playing { catch_up() } else { resume() }
  is_taking_over = @performance.is_playing_itself()
  @performance.press(key)
  if is_taking_over {
    resend()
  } else {
    Speaker.sing(:player, @setup.scale.pitch(key), seconds_now())
  }

  keeping.keep_change()
}

// A key that another has taken over from has nothing left to release.
pub fn release(key: Key) {
  if @performance.held_key() != key { return }
  let_go()
  keeping.keep_progress()
}

fn let_go() {
  if @performance.held_key() is none { return }
  catch_up()
  @performance.release()
  Speaker.sing(:player, none, seconds_now())
}

pub fn take_back() {
  catch_up()
  if not @performance.can_take_back() { return }
  had_ending = @ending is not none
  @performance.take_back()
  if had_ending and @ending is none { say_no_ending() }
  resend()
  keeping.keep_change()
}

pub fn pause() {
  if @phase != :playing { return }
  catch_up()
  let_go()
  @phase = :paused
  Speaker.hush(seconds_now())
}

pub fn pause_or_resume() {
  if @phase == :paused { resume() } else { pause() }
}

fn resume(after_seconds: F64 = 0.0) {
  if @phase == :playing { return }

  // The speaker's first call can take a tenth of a second, which mustn't make the first note late.
  Speaker.hush(seconds_now())
  @phase = :playing
  set_clock()
  @origin += after_seconds
  resend()
}

pub fn arrange(choice: Choice) {
  catch_up()
  @performance.arrange(@setup.with_choice(choice))
  say_no_ending.stop()
  set_clock()
  resend()
  preferences.remember(choice)
  keeping.keep_change()
}

pub fn finish() {
  if not @can_finish { return }
  catch_up()
  if @performance.finish() {
    say_no_ending.stop()
    if @phase == :paused { resume() } else { resend() }
    keeping.keep_change()
  } else {
    say_no_ending()
  }
}

action say_no_ending() {
  restart if running

  await sleep(8s)
}

pub fn decline_ending() {
  catch_up()
  if not @performance.can_decline() { return }
  @performance.decline_ending()
  resend()
  keeping.keep_change()
}

pub fn play_from_start(take other: Performance) {
  restore(other.rewound())

  // Notes that were due before any sound could reach the ear would be lost.
  resume(after_seconds: Speaker.delay())
}

pub fn skip_to_end() {
  var skipped = @performance
  skipped.skip_to_end()
  restore(skipped)
}

pub fn clear() {
  restore(Performance(Round(preferences.last_setup)))
  @phase = :ready
}

// Puts another performance on the page, at a standstill. It's the only way to replace a round.
pub fn restore(take other: Performance) {
  pause()
  if other.round != @performance.round { undo.offer(@performance) }
  if not other.is_her_own { keeping.part_with_round() }
  say_no_ending.stop()
  @phase = if other.is_over() { :finished } else { :paused }
  @performance = other
}

// Sounds are sent ahead of time, so they have to be sent again when what's coming changes.
fn resend() {
  if @phase != :playing { return }
  Speaker.hush(seconds_now())
  send(@performance.fresh_sounds())
}

fn set_clock() { @origin = seconds_now() - @setup.seconds(@now) }

fn catch_up() {
  if @phase != :playing { return }
  tick = @setup.ticks(seconds_now() - @origin)
  @performance.advance_to(tick)
  if @now < tick { set_clock() }
  send(@performance.next_sounds())
}

fn send(sounds: [Sound]) {
  for sound in sounds {
    match sound {
      :voice(voice, cue) => {
        pitch = cue.step.map(step => @setup.scale.pitch(step))
        Speaker.sing(voice, pitch, @origin + @setup.seconds(cue.at))
      }
      :click(beat) => {
        if not preferences.has_metronome { continue }
        Speaker.click(beat % @setup.gap == 0, @origin + @setup.seconds(beat * ticks_per_beat))
      }
    }
  }
}

task keep_time {
  run while @phase == :playing

  while not @performance.is_over() {
    _ = await Window.next_frame()
    catch_up()
  }

  @phase = :finished
}

// A key that's let go in another window is never reported, and a hidden tab gets no frames. Either
// would leave a note droning.
task mind_the_window {
  loop {
    await Window.wait_for(["blur", "visibilitychange"])
    let_go()
    if not Window.is_visible() { pause() }

    // The browser may freeze or discard a hidden tab at once.
    keeping.keep_progress()
  }
}
