// Saves a finished round as a sound file, by running the synthesizer without the speakers.
import browser
import icons { Icon }
import widgets/toasts
import ./round { Round }
import ./session
import ./setup { Voice }
import ./synth { Synth, echo_seconds }
import ./wav

const sample_rate = 32_000

// The whole sound is held in memory several times over, and a phone has to manage that.
const most_minutes = 5

fn render(round: Round, seconds: F64) -> List<u8> {
  context = OfflineAudioContext(2, (seconds * F64(sample_rate)).ceil(), sample_rate)
  choir = Synth(context)
  for voice in Voice.all {
    for note in round.part(voice) {
      choir.sing(voice, round.setup.scale.pitch(note.step), round.setup.seconds(note.start))
      choir.sing(voice, none, round.setup.seconds(note.end))
    }
  }

  sound = await context.start_rendering()
  wav.encode(sound.get_channel_data(0).list(), sound.get_channel_data(1).list(), sample_rate)
}

action save(round: Round) {
  skip if running

  seconds = round.setup.seconds((round.ending else return).close())
  if seconds > F64(most_minutes * 60) {
    toasts.show(
      "A round of over {most_minutes} minutes is too long to save. Copy its link instead.",
      kind: :warning,
    )
    return
  }

  bytes = await render(round, seconds + echo_seconds)
  Files.download(File([Uint8Array(bytes)], "a-round-with-yourself.wav"))
}

pub view SaveSoundButton() {
  <button class="ghost" aria-busy={save.running} on.click={save(session.performance.round)}>
    <Icon name={icons.download}/>"Save sound"
  </button>
}
