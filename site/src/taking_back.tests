// Take back, as the player meets it on the page.
import test_tabs { BrowserTab, becomes_true, css, wait }
import ./ear { SilentSpeaker, heard, pitch_at, pitches }
import ./link
import ./player {
  beat, caption, colors, count_all_notes, harsh_keys, marked_beats, notes_drawn, open_page, play,
  warnings,
}
import ./setup { Voice }
import ./speaker { Speaker }

with test_tabs, Speaker = SilentSpeaker {}

// Returns the ticks at which each of a voice's notes starts and ends on the score.
fn spans(tab: BrowserTab, voice: Voice) -> List<Text> {
  notes_drawn(tab, voice).map(note => "{note.start} to {note.end}")
}

fn moment(tab: BrowserTab) -> Text? { tab.attribute(css(".now"), "x1") }

// Plays do on beat 1 and ti on beat 5, and returns on beat 6.
fn slip(tab: BrowserTab) {
  play(tab, "f")
  wait(beat * 3)
  play(tab, ";")
  expect marked_beats(tab) == [5, 9, 13]
}

test "a note that's taken back leaves every voice, and the marks and colors follow" {
  tab = open_page()
  slip(tab)
  tab.press("backspace")
  expect marked_beats(tab).is_empty()
  expect Voice.all.map(voice => spans(tab, voice))
    == [["0 to 160"], ["960 to 1120"], ["1920 to 2080"], ["2880 to 3040"]]
  wait(beat * 5 / 2)
  expect tab.is_visible("Due on beat 9")
  expect colors(tab).starts_with("sweet") and harsh_keys(tab) == "ti ti"
  wait(beat * 12)
  expect pitch_at(:martin, 6.25) == 48 and pitch_at(:jay, 6.25) is none
  expect Voice.all.map(voice => pitches(voice)) == [[60, 71], [60], [48], [72]]
}

test "each press takes back one more note, but holding Backspace takes only one" {
  tab = open_page()
  play(tab, "f g h")
  is_held = each(false, true)
  tab.key_down("backspace")
  if is_held {
    for _ in 0..3 { tab.key_repeat("backspace") }
  }

  tab.key_up("backspace")
  if not is_held { tab.press("backspace") }
  wait(beat)
  play(tab, "k")
  wait(beat * 5)
  re: List<Text> = if is_held { ["62 at 3.75", "stop at 4.25"] } else { [] }
  expect heard(:jay) == ["60 at 3.00", "stop at 3.50"] + re + ["67 at 6.00", "stop at 6.50"]
}

test "a held note falls silent when it's taken back, and letting go adds nothing" {
  tab = open_page()
  tab.type("Jay's pitch", "A fifth higher")
  play(tab, "f")
  wait(beat * 3)
  tab.key_down("h")
  wait(beat / 2)
  expect marked_beats(tab) == [9]
  tab.press("backspace")
  expect marked_beats(tab).is_empty() and tab.count(css(".down")) == 0
  tab.key_repeat("h")
  wait(beat * 3 / 2)
  tab.key_up("h")
  expect spans(tab, :player) == ["0 to 160"]
  wait(beat * 3 / 2)
  expect tab.is_visible("Due on beat 9")
  expect warnings(tab) == ["mi: sweet, Jay and Finch clash in 4 beats (4)"]
  expect heard(:player) == ["60 at 0.00", "stop at 0.50", "64 at 3.00", "stop at 3.38"]

  // Jay was in the middle of do, and sang on.
  expect heard(:jay) == ["67 at 3.00", "stop at 3.50"]
}

test "a note still ends where the one that was taken back began" {
  tab = open_page()
  tab.key_down("f")
  wait(beat)
  tab.key_down("g")
  wait(500ms)
  tab.key_up("f")
  tab.key_up("g")
  wait(250ms)
  tab.click("Take back")
  expect spans(tab, :player) == ["0 to 240"]
}

test "a bird stops in the middle of a note that's taken back, or drops it just before it's due" {
  tab = open_page()
  play(tab, "f")
  is_begun = each(true, false)
  wait(if is_begun { 2450ms } else { 2150ms })
  tab.press("backspace")
  wait(beat * 12)
  expect heard(:jay) == if is_begun { ["60 at 3.00", "stop at 3.20"] } else { [] }
  expect pitches(:martin).is_empty() and pitches(:finch).is_empty()
}

test "a paused round stays paused where it was, through a reload and with no notes left" {
  tab = open_page()
  play(tab, "f g")
  tab.click("Pause")
  tab.click("Take back")
  tab.reload()
  expect caption(tab) == "Paused." and moment(tab) == "480" and spans(tab, :player) == ["0 to 160"]
  tab.click("Take back")
  for _ in 0..2 {
    wait(beat)
    expect caption(tab) == "Paused." and moment(tab) == "480" and count_all_notes(tab) == 0
    expect tab.is_disabled("Take back")
    tab.reload()
  }
}

test "the round that's kept loses the note at once" {
  tab = open_page()
  play(tab, "f g")
  tab.click("Pause")
  wait(5s)
  tab.click("Take back")
  expect spans(open_page(), :player) == ["0 to 160"]
}

test "there's nothing to take back on the first screen, or until she takes over the example" {
  tab = open_page()
  first_screen = (tab.screen(), spans(tab, :player))
  tab.press("backspace")
  expect tab.is_disabled("Take back") and (tab.screen(), spans(tab, :player)) == first_screen
  tab.click("Hear an example")
  wait(1200ms)
  example = spans(tab, :player)
  tab.press("backspace")
  expect tab.is_disabled("Take back") and spans(tab, :player) == example

  play(tab, "l")
  for _ in 0..2 { tab.click("Take back") }
  expect spans(tab, :player) == ["0 to 210", "240 to 450"]
}

fn phrase(tab: BrowserTab) -> Text { tab.texts(css(".phrase")).join("") }

fn expect_to_come_home(tab: BrowserTab) {
  expect becomes_true(beat * 21, () => tab.is_visible("New round"))
  chord = Voice.all.filter_map(voice => pitches(voice).last()).map(pitch => pitch % 12)
  expect chord.size == 4 and Set.of(chord) == Set.of([0, 4, 7])
}

fn expect_nothing_to_take_back(tab: BrowserTab) {
  before = spans(tab, :player)
  tab.press("backspace")
  expect tab.is_disabled("Take back") and spans(tab, :player) == before
}

test "after Finish her slip goes and the phrase plays on, but a finished round can't be changed" {
  set_time_limit(120s)
  tab = open_page()
  slip(tab)
  tab.click("Finish")
  offered = phrase(tab)
  tab.press("backspace")
  expect marked_beats(tab).is_empty() and phrase(tab) == offered
  expect_to_come_home(tab)
  expect caption(tab) == "Everyone came home together on beat 19. The round has no clash."
  expect_nothing_to_take_back(tab)

  tab.click("Copy link")
  (_, some(text)) = (tab.copied() else "").cut('=') else panic("the link is copied")
  round = link.decode(text) else panic("the link holds a round")
  expect round.melody.presses.filter(press => press.start < 6 * 240).map(press => press.key) == [0]
  opened = open_page(address: "/#round={text}")
  expect phrase(opened) == offered and spans(opened, :player) == spans(tab, :player)
  expect_nothing_to_take_back(opened)

  tab.click("Listen")
  wait(beat * 2)
  expect_nothing_to_take_back(tab)
  wait(beat * 3)
  expect pitches(:player).last() == 60
}

test "she can take a note back until the last chord begins, and never one of the phrase" {
  tab = open_page()
  tab.type("Voices enter", "1")
  play(tab, "f g")
  tab.click("Finish")
  expect caption(tab).ends_with("on beat 7.")
  wait(beat * 4 - 100ms)
  before = spans(tab, :player)
  tab.click("Take back")
  expect spans(tab, :player) == before.filter(note => note != "240 to 400") and before.size == 6
  expect tab.is_enabled("Take back")
  wait(200ms)
  expect_nothing_to_take_back(tab)
  expect_to_come_home(tab)
}

test "the notes that stay when an ending is turned down are hers, even in the example" {
  tab = open_page()
  is_example = each(false, true)
  if is_example { tab.click("Hear an example") } else { play(tab, "f") }
  tab.type("Voices enter", "1")
  wait(100ms)
  tab.click("Finish")
  expect tab.is_disabled("Take back") == is_example
  wait(beat * 2)
  tab.click("Keep playing")
  before = spans(tab, :player)
  expect before.size > 1
  for left in reverse 0..before.size {
    tab.click("Take back")
    expect spans(tab, :player) == before[..left]
  }
}

// Finch is to end on her mi, and two notes of the phrase have begun by the time that this returns.
fn begin_an_ending_that_needs_mi(tab: BrowserTab) {
  play(tab, "g f h")
  tab.click("Finish")
  expect caption(tab).ends_with("on beat 15.")
  wait(beat * 5 / 2)
}

test "an ending that needed the note gives way to another, which comes home" {
  tab = open_page()
  begin_an_ending_that_needs_mi(tab)
  tab.press("backspace")
  expect caption(tab)
    == "Here's an ending, played for you. Everyone reaches the home chord on beat 18."
  expect spans(tab, :player)[..4] == ["0 to 160", "240 to 400", "960 to 1170", "1200 to 1320"]
  expect_to_come_home(tab)
  expect pitch_at(:jay, 4.75) is none and pitch_at(:finch, 10.75) is none
}

test "a withdrawn phrase's notes aren't hers, even after a reload, and a pause isn't ended" {
  tab = open_page()
  begin_an_ending_that_needs_mi(tab)
  tab.click("Pause")
  tab.click("Take back")
  expect caption(tab) == "Paused." and moment(tab) == "1320"
  if each(true, false) { tab.reload() }
  for _ in 0..2 { tab.click("Take back") }
  expect spans(tab, :player)[..2] == ["960 to 1170", "1200 to 1320"]
  expect_nothing_to_take_back(tab)

  tab.click("Keep playing")
  tab.click("Take back")
  expect spans(tab, :player) == ["960 to 1170"]
}

test "if no ending is left without the note, the page says so and the round goes on" {
  tab = open_page()
  tab.type("Voices enter", "8")
  play(tab, "f g g g g g g g h")
  tab.click("Finish")
  expect caption(tab).starts_with("Here's an ending")
  tab.press("backspace")
  expect caption(tab).starts_with("No ending of 16 beats or fewer") and phrase(tab).is_empty()
  wait(beat * 3)
  play(tab, "k")
  expect pitches(:player)[8..] == [64, 67]
  tab.press("backspace")
  wait(beat * 10)
  expect pitches(:jay) == [60, 62, 62, 62, 62, 62, 62, 62]
}

test "a round that was kept before there was Take back still opens, and can have a note taken" {
  tab = test_tabs.open_blank_tab()
  tab.store(
    :local,
    "latest round",
    `{"round":"80-4-0-8-16-0_4-0-160-5-80-160_","now":480,"is_replay":false}`,
  )
  tab.visit("/")
  tab.click("Take back")
  expect caption(tab) == "Paused." and spans(tab, :player) == ["0 to 160"]
}

test "if the notes that stay from a withdrawn phrase will clash, the caption says so" {
  tab = open_page()
  tab.type("Jay's pitch", "A fifth higher")
  play(tab, "l f k")
  tab.click("Finish")
  expect marked_beats(tab).is_empty() and not caption(tab).contains("clash")
  wait(beat * 19 / 2)
  tab.press("backspace")
  expect marked_beats(tab) == [17, 21]
  expect caption(tab)
    == "Here's an ending, but the birds will clash on the way. Everyone gets home on beat 22."
  tab.click("Pause")
  expect caption(tab) == "Paused. In this ending, the birds will clash on the way."
  tab.click("Keep playing")
  expect caption(tab)
    == "Paused. A withdrawn ending has left some notes behind, and the birds will clash over them."
}

test "the caption says so too for a round that was kept before such notes were listed" {
  tab = test_tabs.open_blank_tab()
  round = "80-4-0-2-16-0_9-0-160-4-80-160-8-560-210-10-30-210_"
  tab.store(:local, "latest round", `{"round":"` + round + `","now":1440,"withdrawn_from":960}`)
  tab.visit("/")
  expect caption(tab).ends_with("the birds will clash over them.")
}

test "a round that was kept just after an ending was withdrawn still knows which notes are hers" {
  tab = test_tabs.open_blank_tab()
  kept = `{"round":"80-4-0-2-16-0_9-0-168-4-38-163-8-591-210-9-30-210-11-30-210-8-30-210-7-30-210-8-30-210-9-30-210-7-30-210-6-30-87_13-4-8-7-5-2-2-4-5-4","now":3006,"is_replay":false,"withdrawn_from":960,"leftovers":[960,1200,1440,1680,1920,2160,2400,2640,2880]}`
  tab.store(:local, "latest round", kept)
  tab.visit("/")
  expect tab.stored(:session, "round") == kept

  // Her la and do have scrolled off the score, but Finch's copies of them haven't.
  hers: List<Text> = ["2880 to 3048", "3086 to 3249"]
  for left in [2, 1, 0] {
    expect spans(tab, :finch)[..left + 1] == hers[..left] + ["3840 to 4050"]
    expect caption(tab) == "Paused. In this ending, the birds will clash on the way."
    expect phrase(tab) == "do sol fa re la la do re do" and marked_beats(tab) == [17, 21]
    expect tab.is_disabled("Take back") == (left == 0)
    tab.press("backspace")
  }
}
