import test_tabs { css, in_row, wait }
import ./ear { SilentSpeaker, pitches }
import ./player { beat, caption, harsh_keys, open_page, play, warnings }
import ./speaker { Speaker }

with test_tabs, Speaker = SilentSpeaker {}

test "a sweet key is warned if the birds would clash over it, with who and when" {
  tab = open_page()
  tab.type("Jay's pitch", "A fifth higher")
  play(tab, "f")
  wait(beat * 2)
  expect warnings(tab).is_empty()
  wait(beat)
  expect warnings(tab) == [
    "low ti: sweet, Martin and Finch clash in 8 beats (8)",
    "mi: sweet, Jay and Martin clash in 4 beats (4)",
    "ti: sweet, Martin and Finch clash in 8 beats (8)",
  ]

  wait(beat * 4)
  expect warnings(tab) == ["mi: sweet, Jay and Finch clash in 4 beats (4)"]
  expect harsh_keys(tab) == "ti ti"
}

test "a harsh key shows no warning, though the birds would clash over it too" {
  tab = open_page()
  play(tab, "f")
  wait(beat * 3)
  expect harsh_keys(tab) == "ti ti" and warnings(tab).is_empty()
}

test "a note that's held over counts, and Martin's clash is given before Finch's" {
  tab = open_page()
  tab.type("Voices enter", "2")
  tab.click(in_row("Jay", "Upside down"))
  tab.key_down("j")
  wait(beat * 3 - 50ms)
  tab.key_up("j")
  wait(beat)
  expect harsh_keys(tab) == "ti mi ti"
  expect warnings(tab) == [
    "low la: sweet, Jay and Martin clash in 2 beats (2)",
    "la: sweet, Jay and Martin clash in 2 beats (2)",
  ]
}

test "warnings follow a change of setup, Finish and Keep playing at once" {
  tab = open_page()
  play(tab, "f")
  wait(beat * 3)
  tab.type("Jay's pitch", "A fifth higher")
  shown = warnings(tab)
  expect shown.size == 3
  tab.click("Finish")
  expect warnings(tab).is_empty()
  tab.click("Keep playing")
  expect warnings(tab) == shown
  tab.type("Jay's pitch", "The same pitch")
  expect warnings(tab).is_empty()
}

test "when every key is harsh or warned the page advises a rest, but any key still plays" {
  tab = open_page()
  tab.type("Voices enter", "1")
  tab.click(in_row("Jay", "Upside down"))
  play(tab, "f j")
  expect not tab.screen().lower_ascii().contains("rest on")
  play(tab, ";")
  expect harsh_keys(tab) == "ti mi ti" and warnings(tab).size == 8
  expect warnings(tab)[0].ends_with("Jay and Martin clash in 1 beat (1)")
  expect caption(tab) == "Every key would clash, so rest on beat 4."
  expect tab.texts(css(".count")) == ["Rest on beat 4"]

  tab.click("Finish")
  expect not tab.screen().lower_ascii().contains("rest on")
  tab.click("Keep playing")
  tab.click("Pause")
  expect tab.texts(css(".count")) == ["Rest on beat 4"]

  (name, pitch) = each(("do", 60), ("mi", 64))
  tab.click(name)
  wait(beat / 8)
  expect pitches(:player) == [60, 65, 71, pitch]
}

test "after a pause in mid-beat, the keys advise on the beat that a key would count on" {
  tab = open_page()
  play(tab, "f")
  wait(beat * 7 / 2)
  tab.press("space")
  expect tab.texts(css(".outlook > span")) == ["Due on beat 5", "Jay do", "Martin –", "Finch –"]
  expect harsh_keys(tab) == "ti ti" and tab.texts(css("[data-color=tense] .syllable")) == ["re"]
  expect tab.attribute(css(".coming"), "x") == "960"

  tab.type("Jay's pitch", "A fifth higher")
  expect harsh_keys(tab).is_empty()
  expect tab.texts(css("[data-color=tense] .syllable")) == ["la", "fa", "la"]
  expect warnings(tab) == [
    "low ti: sweet, Martin and Finch clash in 8 beats (8)",
    "mi: sweet, Jay and Martin clash in 4 beats (4)",
    "ti: sweet, Martin and Finch clash in 8 beats (8)",
  ]

  tab.click("Resume")
  expect tab.is_visible("Due on beat 6") and warnings(tab).is_empty()
  expect tab.count(css("[data-color=sweet]")) == 11
}

test "after a pause at the very end of a beat, the keys advise on the next" {
  tab = open_page()
  play(tab, "f")
  wait(beat * 39 / 10)
  for _ in 0..2 {
    tab.press("space")
    expect tab.is_visible("Due on beat 6") and tab.count(css("[data-color=sweet]")) == 11
  }
}

test "the advice to rest is for that beat too" {
  tab = open_page()
  tab.type("Voices enter", "1")
  tab.click(in_row("Jay", "Upside down"))
  play(tab, "f j ;")
  wait(beat / 2)
  tab.click("Pause")
  expect tab.texts(css(".count")) == ["Rest on beat 4"]
}
