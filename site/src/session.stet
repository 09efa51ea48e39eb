// The round that's on the page, and the clock that moves it along.
import ./melody { ticks_per_beat }
import ./performance { Performance, Sound }
import ./pitch { Key }
import ./preferences
import ./round { Round }
import ./setup { Setup }
import ./speaker { Speaker, seconds_now }

pub type Phase = ready | playing | paused

pub var phase = Phase.ready
pub var performance = Performance(Round(preferences.last_setup))

// When tick 0 would have been, had the round always run at its present tempo with no pauses.
var origin = 0.0

pub live setup = @performance.round.setup
pub live now = @performance.now

pub fn press(key: Key) {
  resume()
  catch_up()
  @performance.press(key)
  Speaker.sing(:player, @setup.scale.pitch(key), seconds_now())
}

// A key that another has taken over from has nothing left to release.
pub fn release(key: Key) {
  if @performance.held_key() == key { let_go() }
}

fn let_go() {
  if @performance.held_key() is none { return }
  catch_up()
  @performance.release()
  Speaker.sing(:player, none, seconds_now())
}

pub fn pause() {
  if @phase != :playing { return }
  let_go()
  @phase = :paused
  Speaker.hush()
}

pub fn resume() {
  if @phase == :playing { return }
  @phase = :playing
  resend()
}

pub fn arrange(chosen: Setup) {
  catch_up()
  @performance.arrange(chosen)
  resend()
  preferences.remember(chosen)
}

// Sounds are sent ahead of time, so they have to be sent again when what's coming changes.
fn resend() {
  if @phase != :playing { return }
  set_clock()
  Speaker.hush()
  send(@performance.fresh_sounds())
}

fn set_clock() { @origin = seconds_now() - @setup.seconds(@now) }

fn catch_up() {
  if @phase != :playing { return }
  tick = @setup.ticks(seconds_now() - @origin)
  @performance.advance_to(tick)
  if @now < tick { set_clock() }
  send(@performance.next_sounds())
}

fn send(sounds: [Sound]) {
  for sound in sounds {
    match sound {
      :voice(voice, cue) => {
        pitch = cue.step.map(step => @setup.scale.pitch(step))
        Speaker.sing(voice, pitch, @origin + @setup.seconds(cue.at))
      }
      :click(beat) => {
        if not preferences.has_metronome { continue }
        Speaker.click(beat % @setup.gap == 0, @origin + @setup.seconds(beat * ticks_per_beat))
      }
    }
  }
}

task keep_time {
  run while @phase == :playing

  loop {
    _ = await Window.next_frame()
    catch_up()
  }
}

// A key that's let go in another window is never reported, and a hidden tab gets no frames. Either
// would leave a note droning.
task mind_the_window {
  loop {
    await Window.wait_for(["blur", "visibilitychange"])
    let_go()
    if not Window.is_visible() { pause() }
  }
}
