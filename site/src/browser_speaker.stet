// Plays the Speaker's sounds through the browser's Web Audio, if it has that.
import browser
import ./setup { Voice }
import ./speaker { Speaker, seconds_now }
import ./synth { Synth }

data Audio { context: AudioContext, synth: Synth }

// A browser allows sound only after a click or a key press, so this is made for the first note.
var audio: Audio? = none

// When each voice makes the last change that it has been sent, on the audio context's clock.
var last_change = List.filled(Voice.all.size, 0.0)

pub data BrowserSpeaker {}

pub BrowserSpeaker is Speaker {
  fn sing(self, voice: Voice, pitch: Int?, at: F64) {
    output = start_audio() else return

    // The audio clock moves in jumps, so the same moment can come out earlier the second time that
    // it's converted. A note that started just before the last one's stop would never be heard.
    time = max(audio_time(output.context, at), browser_speaker.last_change[Int(voice)])
    browser_speaker.last_change[Int(voice)] = time
    output.synth.sing(voice, pitch, time)
  }

  fn click(self, is_strong: Bool, at: F64) {
    output = start_audio() else return
    output.synth.click(is_strong, audio_time(output.context, at))
  }

  fn hush(self, at: F64) {
    output = start_audio() else return
    time = audio_time(output.context, at)
    browser_speaker.last_change.fill(time)
    output.synth.hush(time)
  }

  fn is_asleep(self) -> Bool {
    output = browser_speaker.audio else return window.supports("AudioContext")
    output.context.state != :running
  }

  fn delay(self) -> F64 { latency((start_audio() else return 0.0).context) }
}

fn start_audio() -> Audio? {
  if @audio is none and window.supports("AudioContext") {
    context = AudioContext()
    @audio = Audio { context, synth: Synth(context) }
  }

  if @audio is some(audio) and audio.context.state != :running { wake(audio.context) }
  @audio
}

// A try that the browser doesn't allow is never answered, and mustn't hold up the next.
action wake(context: AudioContext) {
  restart if running

  await context.resume()
}

// A sound is sent early by as long as it takes to reach the ear, so that it keeps time with the
// picture and with the player, even through wireless headphones.
fn audio_time(context: AudioContext, at: F64) -> F64 {
  context.current_time + max(0.0, at - seconds_now() - latency(context))
}

fn latency(context: AudioContext) -> F64 {
  if context.supports("outputLatency") { context.output_latency } else { 0.0 }
}
