// All of the page's sound goes through this port, so that a test can listen to it.
import ./setup { Voice }

// A time `at` is in seconds, on the clock that `seconds_now` reads.
pub port Speaker {
  // The voice moves to this MIDI pitch and stays on it, or falls silent if that's none.
  sing(voice: Voice, pitch: Int?, at: F64)
  click(is_strong: Bool, at: F64)

  // Silences every voice, and forgets the sounds that were to come after `at`.
  hush(at: F64)

  // A browser keeps the speaker asleep until a key or a button goes down, or a finger lifts.
  is_asleep() -> Bool

  // How many seconds a sound takes to reach the ear.
  delay() -> F64
}

pub fn seconds_now() -> F64 { F64(Clock.monotonic_micros()) / 1_000_000.0 }
