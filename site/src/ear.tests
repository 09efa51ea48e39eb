// What the page tests hear.
import ./setup { Voice }
import ./speaker { Speaker }

// A test reads what this was sent from the port's record of its calls.
pub data SilentSpeaker {}

pub SilentSpeaker is Speaker {
  fn sing(self, _voice: Voice, _pitch: Int?, _at: F64) {}
  fn click(self, _is_strong: Bool, _at: F64) {}
  fn hush(self, _at: F64) {}
  fn is_asleep(self) -> Bool { false }
  fn delay(self) -> F64 { 0.0 }
}

data Change { order: Int, at: F64, pitch: Int? = none, is_hush: Bool = false }

fn sent_to(voice: Voice) -> List<Change> {
  sung = Speaker.sing.calls.filter(call => call.args.voice == voice).map(call => {
    Change { order: call.start_index, at: call.args.at, pitch: call.args.pitch }
  })

  hushes = Speaker.hush.calls.map(call => {
    Change { order: call.start_index, at: call.args.at, is_hush: true }
  })

  (sung + hushes).sorted_by(change => change.order)
}

// A hush cancels what hasn't happened yet, and isn't heard itself if a note follows at once.
fn audible(voice: Voice) -> List<Change> {
  var changes = List<Change>()
  for change in sent_to(voice) {
    if change.is_hush { changes.retain(earlier => earlier.at < change.at - 0.001) }
    if changes.last() is some(last) and last.is_hush and change.at < last.at + 0.005 {
      _ = changes.pop()
    }

    if change.pitch != changes.last()?.pitch { changes.push(change) }
  }

  changes
}

// Returns what a voice does, timed in seconds from the first note of all.
pub fn heard(voice: Voice) -> List<Text> {
  start = Speaker.sing.calls[0].args.at
  audible(voice).map(change => {
    what = change.pitch.map(pitch => "{pitch}") else "stop"
    "{what} at {(change.at - start).to_fixed(2)}"
  })
}

pub fn pitches(voice: Voice) -> List<Int> { audible(voice).filter_map(change => change.pitch) }

// Returns what a voice is singing, this many seconds after the first note of all.
pub fn pitch_at(voice: Voice, seconds: F64) -> Int? {
  start = Speaker.sing.calls[0].args.at
  audible(voice).last_where(change => change.at <= start + seconds)?.pitch
}
