import test_tabs { css, wait }
import ./ear { SilentSpeaker, heard, pitches }
import ./player { beat, open_page, play, row_of_letters }
import ./speaker { Speaker }

with test_tabs, Speaker = SilentSpeaker {}

test "the keyboard's middle row plays every key, from low sol to high do" {
  tab = open_page()
  letters = row_of_letters.join(" ")
  play(tab, letters)
  expect pitches(:player) == [55, 57, 59, 60, 62, 64, 65, 67, 69, 71, 72]
  expect tab.texts(css(".key kbd")).join(" ") == letters.upper_ascii()
  expect tab.texts(css(".syllable")).join(" ") == "sol la ti do re mi fa sol la ti do"
}

test "a key that repeats is one note, and letting go of an earlier key doesn't end a later one" {
  tab = open_page()
  tab.key_down("a")
  wait(100ms)
  tab.key_repeat("a")
  wait(100ms)
  tab.key_down("'")
  tab.key_up("a")
  expect tab.texts(css(".down .syllable")) == ["do"]
  wait(200ms)
  tab.key_up("'")
  wait(4s)
  expect heard(:jay) == ["55 at 3.00", "stop at 3.20", "72 at 3.20", "stop at 3.40"]
}

test "a note ends when the pointer lets go, even if it has slid off the key" {
  tab = open_page()
  tab.hover("re")
  tab.pointer_down()
  wait(300ms)
  tab.hover(css("h1"))
  tab.pointer_up()
  expect heard(:player) == ["62 at 0.00", "stop at 0.30"]
}

test "a note ends when a touch is interrupted" {
  tab = open_page()
  tab.finger_down("re", 10.0, 10.0)
  wait(300ms)
  tab.cancel_touch()
  expect heard(:player) == ["62 at 0.00", "stop at 0.30"]
}

test "a click plays one note, and so does Enter on a key that has the focus" {
  tab = open_page()
  tab.click("re")
  wait(1s)
  tab.press_in("mi", "enter")
  wait(1s)
  expect heard(:player) == ["62 at 0.00", "stop at 0.06", "64 at 1.00", "stop at 1.30"]
}

test "a hidden tab lets go of its key, and waits for the player to come back" {
  tab = open_page()
  tab.key_down("f")
  wait(1s)
  tab.hide()
  wait(60s)
  tab.show()
  expect tab.count(css(".down")) == 0 and heard(:jay).is_empty()
  play(tab, "g")
  wait(3s)
  expect heard(:jay) == ["60 at 63.00", "stop at 64.00", "62 at 64.00", "stop at 64.50"]
}

test "a quick tap's late release never cuts short the next note, even on the same key" {
  tab = open_page()
  if each(true, false) { tab.click("do") } else { tab.press_in("do", "enter") }
  wait(20ms)
  tab.key_down("f")
  wait(1s)
  tab.key_up("f")
  expect heard(:player) == ["60 at 0.00", "stop at 1.02"]
}
