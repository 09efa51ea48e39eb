import math { tau }
import test_tabs { becomes_true, css, open_tab }
import ./player { friends_link, long_link }

with test_tabs

// Returns the left channel between two times, in seconds.
fn samples(file: [u8], from: F64, to: F64) -> List<F64> {
  [first, last] = [from, to].filter_map(seconds => (seconds * 32000.0).to_int()) else return []
  List.filled_by(last - first, i => {
    F64(i16.wrap(file.le16(44 + 4 * (first + i)) else panic("the file is too short"))) / 32767.0
  })
}

// Returns the amplitude of one frequency.
fn strength(sound: [F64], hertz: F64) -> F64 {
  var real = 0.0, imaginary = 0.0
  for i, sample in sound {
    angle = tau * hertz * F64(i) / 32000.0
    real += sample * angle.cos()
    imaginary += sample * angle.sin()
  }

  2.0 * (real * real + imaginary * imaginary).sqrt() / F64(sound.size)
}

test "the synthesizer's own sound ends on the home chord, never clips, and then dies away" {
  set_time_limit(120s)
  tab = open_tab(friends_link)
  tab.click("Save sound")
  expect becomes_true(60s, () => tab.downloads().size == 1)
  file = tab.downloads()[0].body
  expect file.starts_with("RIFF") and file.le32(40) == u32(file.size - 44)

  // The player opens with G and then E flat, and Martin enters on the third beat with a low G.
  for (hertz, start) in [(311.13, 0.75), (196.0, 1.5)] {
    expect strength(samples(file, start - 0.3, start), hertz) < 0.01
    expect strength(samples(file, start, start + 0.3), hertz) > 0.02
  }

  // The voices hold E flat, C, E flat and G, and nobody has the D or the E beside them.
  chord = samples(file, 3.8, 4.3)
  for hertz in [155.56, 261.63, 311.13, 783.99] { expect strength(chord, hertz) > 0.02 }
  for hertz in [293.66, 329.63] { expect strength(chord, hertz) < 0.01 }
  expect samples(file, 0.0, 4.5).all(sample => sample.abs() < 0.9)
  expect samples(file, 6.4, 6.6).all(sample => sample.abs() < 0.005)
}

test "a round that's too long to save says so" {
  tab = open_tab(long_link)
  tab.click("Save sound")
  expect tab.has_text(css(".toast"), "over 5 minutes is too long to save")
    and tab.downloads().is_empty()
}
