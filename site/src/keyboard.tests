import test_tabs { css, wait }
import ./ear { SilentSpeaker, heard }
import ./player { beat, colors, open_page, play }
import ./speaker { Speaker }

with test_tabs, Speaker = SilentSpeaker {}

test "each follower sings what was played, four beats after the one before" {
  tab = open_page()
  play(tab, "f h")
  wait(beat * 16)
  expect heard(:player) == ["60 at 0.00", "stop at 0.50", "64 at 0.75", "stop at 1.25"]
  expect heard(:jay) == ["60 at 3.00", "stop at 3.50", "64 at 3.75", "stop at 4.25"]
  expect heard(:martin) == ["48 at 6.00", "stop at 6.50", "52 at 6.75", "stop at 7.25"]
  expect heard(:finch) == ["72 at 9.00", "stop at 9.50", "76 at 9.75", "stop at 10.25"]
}

test "the keys are colored before the beat on which a follower's note is due" {
  tab = open_page()
  play(tab, "f g")
  wait(beat)
  expect colors(tab) == "sweet sweet sweet sweet sweet sweet sweet"
  wait(beat / 3)
  expect colors(tab) == "sweet tense sweet sweet sweet sweet harsh"
  wait(beat)
  expect colors(tab) == "tense sweet tense sweet sweet sweet sweet"
  expect tab.texts(css("[data-color=tense] .syllable")) == ["do", "mi", "do"]
}

test "a key that repeats is one note, and letting go of an earlier key doesn't end a later one" {
  tab = open_page()
  tab.key_down("a")
  wait(100ms)
  tab.key_repeat("a")
  wait(100ms)
  tab.key_down("'")
  tab.key_up("a")
  expect tab.texts(css(".down .syllable")) == ["do"]
  wait(200ms)
  tab.key_up("'")
  wait(4s)
  expect heard(:jay) == ["55 at 3.00", "stop at 3.20", "72 at 3.20", "stop at 3.40"]
}

test "a note ends when the pointer lets go, even if it has slid off the key" {
  tab = open_page()
  tab.hover("re")
  tab.pointer_down()
  wait(300ms)
  tab.hover(css("h1"))
  tab.pointer_up()
  expect heard(:player) == ["62 at 0.00", "stop at 0.30"]
}

test "a note ends when a touch is interrupted" {
  tab = open_page()
  tab.finger_down("re", 10.0, 10.0)
  wait(300ms)
  tab.cancel_touch()
  expect heard(:player) == ["62 at 0.00", "stop at 0.30"]
}

test "a click plays one note, and so does Enter on a key that has the focus" {
  tab = open_page()
  tab.click("re")
  wait(1s)
  tab.press_in("mi", "enter")
  wait(1s)
  expect heard(:player) == ["62 at 0.00", "stop at 0.00", "64 at 1.00", "stop at 1.30"]
}

test "a hidden tab lets go of its key, and waits for the player to come back" {
  tab = open_page()
  tab.key_down("f")
  wait(1s)
  tab.hide()
  wait(60s)
  tab.show()
  expect tab.count(css(".down")) == 0 and heard(:jay).is_empty()
  play(tab, "g")
  wait(3s)
  expect heard(:jay) == ["60 at 63.00", "stop at 64.00", "62 at 64.00", "stop at 64.50"]
}
