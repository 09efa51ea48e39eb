import test_tabs { BrowserTab, becomes_true, css, in_row, wait }
import ./ear { SilentSpeaker, heard, pitches }
import ./player { beat, caption, count_notes, marked_beats, open_page, play }
import ./setup { Voice }
import ./speaker { Speaker }

with test_tabs, Speaker = SilentSpeaker {}

fn finish(tab: BrowserTab) {
  tab.click("Finish")
  expect becomes_true(beat * 21, () => tab.is_visible("New round"))
}

test "the bar names the notes that are due on the coming beat" {
  tab = open_page()
  tab.type("Voices enter", "2")
  play(tab, "f g h j k")
  expect tab.texts(css(".outlook > span")) == ["Due on beat 6", "Jay fa", "Martin re", "Finch –"]
  expect caption(tab) == "Play a key on each beat. Finch comes in on beat 7."
}

test "Finish plays the phrase that it shows, and all four voices stop together on the home chord" {
  tab = open_page()
  expect tab.is_disabled("Finish")
  play(tab, "f g h j k l")
  finish(tab)

  names = Map.of(
    [(0, "do"), (2, "re"), (4, "mi"), (5, "fa"), (7, "sol"), (9, "la"), (11, "ti")],
    it => it,
  )
  expect tab.texts(css(".phrase"))
    == [pitches(:player)[6..].map(pitch => names[pitch % 12]).join(" ")]

  chord = Voice.all.filter_map(voice => pitches(voice).last()).map(pitch => pitch % 12)
  expect Set.of(chord) == Set.of([0, 4, 7])

  // Finish came on the seventh beat, which is a rest, and the last chord takes three beats.
  last_beat = pitches(:player).size + 1
  expect caption(tab) == "Everyone came home together on beat {last_beat}. The round has no clash."
  expect tab.attribute(css(".chord"), "x") == "{(last_beat - 1) * 240}"
  wait(beat * 13)
  clicks = Speaker.click.calls.map(call => call.args.at)
  expect ((clicks[clicks.size - 1] - clicks[0]) / 0.75).to_fixed(2) == "{last_beat - 2}.00"
  for voice in Voice.all {
    expect heard(voice).last() == "stop at {(F64(last_beat + 2) * 0.75).to_fixed(2)}"
  }
}

test "when there's no ending the page says so, the round goes on, and its advice works" {
  tab = open_page()
  tab.type("Voices enter", "8")
  play(tab, "g g")
  tab.click("Finish")
  expect caption(tab).starts_with("No ending of 16 beats or fewer")
  play(tab, "f h k f h k f h k f h")
  expect pitches(:jay)[..2] == [62, 62] and not caption(tab).starts_with("No ending")
  finish(tab)
}

test "an ending locks the keys and the setup, until it's turned down" {
  set_time_limit(120s)
  tab = open_page()
  play(tab, "f g")
  tab.double_click("Finish")
  expect tab.is_disabled("Tempo") and tab.is_disabled("Jay's pitch") and tab.is_disabled("do")
  tab.press("h")

  // By now the phrase's first note has been sent to the speaker, but not heard.
  wait(beat / 2)
  tab.click("Keep playing")
  expect tab.is_enabled("Tempo") and tab.is_enabled("Finish")
  wait(beat * 20)
  play(tab, "k")
  wait(beat * 4)
  expect pitches(:player) == [60, 62, 67] and pitches(:jay) == [60, 62, 67]
}

test "Finish ends a held note, and letting go of its key doesn't cut the ending short" {
  tab = open_page()
  tab.key_down("f")
  wait(300ms)
  tab.click("Finish")
  wait(beat)
  before = heard(:player)
  expect before[..2] == ["60 at 0.00", "stop at 0.30"] and before[2].ends_with("at 0.75")
  tab.key_up("f")
  expect heard(:player) == before
}

test "a pause holds the followers back by just as long" {
  tab = open_page()
  play(tab, "f")
  tab.click("Pause")
  wait(10s)
  expect caption(tab) == "Paused." and heard(:jay).is_empty()
  tab.click("Resume")
  wait(3s)
  expect heard(:jay) == ["60 at 13.00", "stop at 13.50"]
}

test "Listen plays the same round again, and can't be made to drop its ending" {
  tab = open_page()
  tab.type("Voices enter", "1")
  play(tab, "f g")
  wait(beat * 4)
  finish(tab)
  first_time = Voice.all.map(voice => pitches(voice))
  clicks = Speaker.click.calls.size
  tab.click("Listen")
  expect not tab.is_visible("Keep playing")
  expect becomes_true(beat * 30, () => tab.is_visible("New round"))
  expect Voice.all.map(voice => pitches(voice)) == first_time.map(part => part + part)
  expect Speaker.click.calls.size == clicks

  tab.click("Listen")
  tab.click("Skip to the end")
  expect tab.is_visible("New round")
}

test "Start over clears the round, and can be undone for ten seconds" {
  tab = open_page()
  play(tab, "f g")
  tab.click("Start over")
  wait(5s)
  expect heard(:jay).is_empty() and tab.is_disabled("Finish")
  tab.click("Undo")
  expect count_notes(tab) == 2 and caption(tab) == "Paused."

  tab.click("Start over")
  play(tab, "k")
  expect count_notes(tab) == 1 and tab.is_visible("Undo")
  wait(10s)
  expect not tab.is_visible("Undo")
}

test "a pause in mid-note silences the follower, who picks the note up afterward" {
  tab = open_page()
  play(tab, "f")
  wait(2450ms)
  tab.click("Pause")
  wait(1s)
  tab.click("Resume")
  wait(1s)
  expect heard(:jay) == ["60 at 3.00", "stop at 3.20", "60 at 4.20", "stop at 4.50"]
}

test "Finish passes over an ending in which the birds would clash" {
  tab = open_page()
  tab.type("Jay's pitch", "A fifth higher")
  play(tab, "k l j")
  tab.click("Finish")
  expect caption(tab).starts_with("Here's an ending") and not caption(tab).contains("clash")
  expect not tab.has_text(css(".phrase"), "–") and marked_beats(tab).is_empty()
  expect becomes_true(beat * 21, () => tab.is_visible("New round"))
  expect caption(tab).ends_with("The round has no clash.") and marked_beats(tab).is_empty()
}

test "a clash between notes that she had already played doesn't count against an ending" {
  tab = open_page()
  tab.type("Jay's pitch", "A fifth higher")
  play(tab, "f")
  wait(beat * 3)
  play(tab, "h")
  tab.click("Finish")
  expect caption(tab).starts_with("Here's an ending") and not caption(tab).contains("clash")
  expect becomes_true(beat * 21, () => tab.is_visible("New round"))
  expect caption(tab).ends_with("a clash on 1 beat.") and marked_beats(tab) == [9]
}

test "when no ending is smooth Finish offers one, and says so for as long as it's on offer" {
  tab = open_page()
  tab.type("Voices enter", "6")
  tab.type("Jay's pitch", "A fourth higher")
  tab.click(in_row("Jay", "Upside down"))
  tab.type("Martin's pitch", "A third lower")
  play(tab, "k h")
  tab.click("Finish")
  expect caption(tab)
    == "Here's an ending, but the birds will clash on the way. Everyone gets home on beat 19."
  expect marked_beats(tab) == [13]
  tab.click("Pause")
  expect caption(tab) == "Paused. In this ending, the birds will clash on the way."
  tab.click("Keep playing")
  expect marked_beats(tab).is_empty() and caption(tab) == "Paused."
}

// This is README.md's example.
test "do, re and mi come home on beat 15, and can be heard again" {
  tab = open_page()
  play(tab, "f g h")
  tab.press("enter")
  expect tab.texts(css(".phrase")) == ["mi re do ti sol la sol ti do re do"]
  expect becomes_true(beat * 21, () => tab.is_visible("New round"))
  expect caption(tab) == "Everyone came home together on beat 15. The round has no clash."
  tab.click("Listen")
  expect caption(tab) == "Here's the whole round."
}
