// Take back, as the player meets it on the page.
import test_tabs { BrowserTab, css, wait }
import ./ear { SilentSpeaker, heard, pitch_at, pitches }
import ./player { beat, caption, colors, harsh_keys, marked_beats, open_page, play, warnings }
import ./setup { Voice }
import ./speaker { Speaker }

with test_tabs, Speaker = SilentSpeaker {}

// Returns the ticks at which each of a voice's notes starts and ends on the score.
fn drawn(tab: BrowserTab, voice: Voice) -> List<Text> {
  List.filled_by(tab.count(css(".{voice.name} .note")), i => {
    note = css(".{voice.name} .note:nth-of-type({i + 1})")
    ["x1", "x2"].filter_map(name => tab.attribute(note, name)).join(" to ")
  })
}

fn moment(tab: BrowserTab) -> Text? { tab.attribute(css(".now"), "x1") }

// Plays do on beat 1 and ti on beat 5, and returns on beat 6.
fn slip(tab: BrowserTab) {
  play(tab, "f")
  wait(beat * 3)
  play(tab, ";")
  expect marked_beats(tab) == [5, 9, 13]
}

test "a note that's taken back leaves every voice, and the marks and colors follow" {
  tab = open_page()
  slip(tab)
  tab.press("backspace")
  expect marked_beats(tab).is_empty()
  expect Voice.all.map(voice => drawn(tab, voice))
    == [["0 to 160"], ["960 to 1120"], ["1920 to 2080"], ["2880 to 3040"]]
  wait(beat * 5 / 2)
  expect tab.is_visible("Due on beat 9")
  expect colors(tab).starts_with("sweet") and harsh_keys(tab) == "ti ti"
  wait(beat * 12)
  expect pitch_at(:martin, 6.25) == 48 and pitch_at(:jay, 6.25) is none
  expect Voice.all.map(voice => pitches(voice)) == [[60, 71], [60], [48], [72]]
}

test "each press takes back one more note, but holding Backspace takes only one" {
  tab = open_page()
  play(tab, "f g h")
  is_held = each(false, true)
  tab.key_down("backspace")
  if is_held {
    for _ in 0..3 { tab.key_repeat("backspace") }
  }

  tab.key_up("backspace")
  if not is_held { tab.press("backspace") }
  wait(beat)
  play(tab, "k")
  wait(beat * 5)
  re: List<Text> = if is_held { ["62 at 3.75", "stop at 4.25"] } else { [] }
  expect heard(:jay) == ["60 at 3.00", "stop at 3.50"] + re + ["67 at 6.00", "stop at 6.50"]
}

test "a held note falls silent when it's taken back, and letting go adds nothing" {
  tab = open_page()
  tab.type("Jay's pitch", "A fifth higher")
  play(tab, "f")
  wait(beat * 3)
  tab.key_down("h")
  wait(beat / 2)
  expect marked_beats(tab) == [9]
  tab.press("backspace")
  expect marked_beats(tab).is_empty() and tab.count(css(".down")) == 0
  tab.key_repeat("h")
  wait(beat * 3 / 2)
  tab.key_up("h")
  expect drawn(tab, :player) == ["0 to 160"]
  wait(beat * 3 / 2)
  expect tab.is_visible("Due on beat 9")
  expect warnings(tab) == ["mi: sweet, Jay and Finch clash in 4 beats (4)"]
  expect heard(:player) == ["60 at 0.00", "stop at 0.50", "64 at 3.00", "stop at 3.38"]

  // Jay was in the middle of do, and sang on.
  expect heard(:jay) == ["67 at 3.00", "stop at 3.50"]
}

test "a note still ends where the one that was taken back began" {
  tab = open_page()
  tab.key_down("f")
  wait(beat)
  tab.key_down("g")
  wait(500ms)
  tab.key_up("f")
  tab.key_up("g")
  wait(250ms)
  tab.click("Take back")
  expect drawn(tab, :player) == ["0 to 240"]
}

test "a bird stops in the middle of a note that's taken back, or drops it just before it's due" {
  tab = open_page()
  play(tab, "f")
  is_begun = each(true, false)
  wait(if is_begun { 2450ms } else { 2150ms })
  tab.press("backspace")
  wait(beat * 12)
  expect heard(:jay) == if is_begun { ["60 at 3.00", "stop at 3.20"] } else { [] }
  expect pitches(:martin).is_empty() and pitches(:finch).is_empty()
}

test "a paused round stays paused where it was, through a reload and with no notes left" {
  tab = open_page()
  play(tab, "f g")
  tab.click("Pause")
  tab.click("Take back")
  tab.reload()
  expect caption(tab) == "Paused." and moment(tab) == "480" and drawn(tab, :player) == ["0 to 160"]
  tab.click("Take back")
  for _ in 0..2 {
    wait(beat)
    expect caption(tab) == "Paused." and moment(tab) == "480" and tab.count(css(".note")) == 0
    expect tab.is_disabled("Take back")
    tab.reload()
  }
}

test "the round that's kept loses the note at once" {
  tab = open_page()
  play(tab, "f g")
  tab.click("Pause")
  wait(5s)
  tab.click("Take back")
  expect drawn(open_page(), :player) == ["0 to 160"]
}

test "there's nothing to take back on the first screen, or until she takes over the example" {
  tab = open_page()
  first_screen = (tab.screen(), drawn(tab, :player))
  tab.press("backspace")
  expect tab.is_disabled("Take back") and (tab.screen(), drawn(tab, :player)) == first_screen
  tab.click("Hear an example")
  wait(1200ms)
  example = drawn(tab, :player)
  tab.press("backspace")
  expect tab.is_disabled("Take back") and drawn(tab, :player) == example

  play(tab, "l")
  for _ in 0..2 { tab.click("Take back") }
  expect drawn(tab, :player) == ["0 to 210", "240 to 450"]
}
