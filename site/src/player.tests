// What the page tests do and hear.
import test_tabs { BrowserTab, css, open_tab, wait }
import ./setup { Voice }
import ./speaker { Speaker }

// A test reads what this was sent from the port's record of its calls.
pub data SilentSpeaker {}

pub SilentSpeaker is Speaker {
  fn sing(self, _voice: Voice, _pitch: Int?, _at: F64) {}
  fn click(self, _is_strong: Bool, _at: F64) {}
  fn hush(self) {}
}

// A beat, at the tempo that the page starts with.
pub const beat = 750ms

// Ten frames a second keeps the tests quick, and shows that timing doesn't depend on frames.
pub fn open_page(address: Str = "/") -> BrowserTab {
  tab = open_tab(address)
  tab.set_frame_rate(10)
  tab
}

// Plays one of the computer's keys on each beat, for two thirds of it.
pub fn play(tab: BrowserTab, letters: Str) {
  for letter in letters.words() {
    tab.key_down(letter)
    wait(500ms)
    tab.key_up(letter)
    wait(beat - 500ms)
  }
}

// Returns what a voice has been told to do, timed in seconds from the first note of all.
pub fn heard(voice: Voice) -> List<Text> {
  calls = Speaker.sing.calls
  calls.filter(call => call.args.voice == voice).map(call => {
    what = call.args.pitch.map(pitch => "{pitch}") else "stop"
    "{what} at {(call.args.at - calls[0].args.at).to_fixed(2)}"
  })
}

// Returns the colors of do, re, mi, fa, sol, la and ti.
pub fn colors(tab: BrowserTab) -> Text { tab.texts(css(".key .color"))[3..10].join(" ") }

pub fn caption(tab: BrowserTab) -> Text { tab.texts(css(".caption")).join("") }
