// The round that's on the page, and the clock that moves it along. The page changes or replaces
// that round by way of keeping.stet, so that none is lost.
import ./advice
import ./beats { beat_of, coming_beat }
import ./melody { ticks_per_beat }
import ./performance { Performance, Sound }
import ./pitch { Key }
import ./preferences
import ./round { Round }
import ./setup { Choice }
import ./speaker { Speaker, seconds_now }

pub type Phase = ready | playing | paused | finished

pub var phase = Phase.ready
pub var performance = Performance(Round(preferences.last_setup))

// When tick 0 would have been, had the round always run at its present tempo with no pauses.
var origin = 0.0

pub live round = @performance.round
pub live setup = @performance.round.setup
pub live now = @performance.now
pub live ending = @performance.round.ending
pub live can_finish = @phase != :ready and @ending is none
pub live found_no_ending = say_no_ending.running

// The beat that the keys advise on. While the round runs, she needs time to read them. While it's
// paused, it's the beat that a key would count on.
pub live advised_beat = if @phase == :paused { beat_of(@now) } else { coming_beat(@now) }
pub live key_advice = advice.for_each_key(@round, @advised_beat)
pub live should_rest = advice.should_rest(@key_advice)

// All that she can do to a round itself. Pausing and listening only move her through it.
pub type Change = press(Key) | take_back | arrange(Choice) | finish | decline_ending

// Returns false if the change couldn't be made.
pub fn make(change: Change) -> Bool {
  match change {
    :press(key) => press(key)
    :take_back => take_back()
    :arrange(choice) => {
      arrange(choice)
      true
    }
    :finish => finish()
    :decline_ending => decline_ending()
  }
}

fn press(key: Key) -> Bool {
  if @ending is not none { return false }

  // The key that ends a pause starts just where the round stood, on the beat that it advised on.
  if @phase == :playing { catch_up() } else { resume() }
  is_taking_over = @performance.is_playing_itself()
  @performance.press(key)
  if is_taking_over {
    resend()
  } else {
    Speaker.sing(:player, @setup.scale.pitch(key), seconds_now())
  }

  true
}

pub fn let_go() {
  if @performance.held_key() is none { return }
  catch_up()
  @performance.release()
  Speaker.sing(:player, none, seconds_now())
}

fn take_back() -> Bool {
  catch_up()
  if not @performance.can_take_back() { return false }
  had_ending = @ending is not none
  @performance.take_back()
  if had_ending and @ending is none { say_no_ending() }
  resend()
  true
}

pub fn pause() {
  if @phase != :playing { return }
  catch_up()
  let_go()
  @phase = :paused
  Speaker.hush(seconds_now())
}

pub fn pause_or_resume() {
  if @phase == :paused { resume() } else { pause() }
}

fn resume(after_seconds: F64 = 0.0) {
  if @phase == :playing { return }

  // The speaker's first call can take a tenth of a second, which mustn't make the first note late.
  Speaker.hush(seconds_now())
  @phase = :playing
  set_clock()
  @origin += after_seconds
  resend()
}

fn arrange(choice: Choice) {
  catch_up()
  @performance.arrange(@setup.with_choice(choice))
  say_no_ending.stop()
  set_clock()
  resend()
  preferences.remember(choice)
}

fn finish() -> Bool {
  if not @can_finish { return false }
  catch_up()
  if not @performance.finish() {
    say_no_ending()
    return false
  }

  say_no_ending.stop()
  if @phase == :paused { resume() } else { resend() }
  true
}

action say_no_ending() {
  restart if running

  await sleep(8s)
}

fn decline_ending() -> Bool {
  catch_up()
  if not @performance.can_decline() { return false }
  @performance.decline_ending()
  resend()
  true
}

pub fn play_from_start() {
  restore(@performance.rewound())

  // Notes that were due before any sound could reach the ear would be lost.
  resume(after_seconds: Speaker.delay())
}

pub fn skip_to_end() {
  var skipped = @performance
  skipped.skip_to_end()
  restore(skipped)
}

pub fn wait_for_first_key() { @phase = :ready }

// Puts another performance on the page, at a standstill.
pub fn restore(take other: Performance) {
  pause()
  say_no_ending.stop()
  @phase = if other.is_over() { :finished } else { :paused }
  @performance = other
}

// Sounds are sent ahead of time, so they have to be sent again when what's coming changes.
fn resend() {
  if @phase != :playing { return }
  Speaker.hush(seconds_now())
  send(@performance.fresh_sounds())
}

fn set_clock() { @origin = seconds_now() - @setup.seconds(@now) }

fn catch_up() {
  if @phase != :playing { return }
  tick = @setup.ticks(seconds_now() - @origin)
  @performance.advance_to(tick)
  if @now < tick { set_clock() }
  send(@performance.next_sounds())
}

fn send(sounds: [Sound]) {
  for sound in sounds {
    match sound {
      :voice(voice, cue) => {
        pitch = cue.step.map(step => @setup.scale.pitch(step))
        Speaker.sing(voice, pitch, @origin + @setup.seconds(cue.at))
      }
      :click(beat) => {
        if not preferences.has_metronome { continue }
        Speaker.click(beat % @setup.gap == 0, @origin + @setup.seconds(beat * ticks_per_beat))
      }
    }
  }
}

task keep_time {
  run while @phase == :playing

  while not @performance.is_over() {
    _ = await Window.next_frame()
    catch_up()
  }

  @phase = :finished
}

// A key that's let go in another window is never reported, and a hidden tab gets no frames. Either
// would leave a note droning.
pub fn look_away() {
  let_go()
  if not Window.is_visible() { pause() }
}
