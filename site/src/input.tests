import test_tabs { BrowserTab, css, in_row, role, wait }
import ./ear { SilentSpeaker, heard, pitches }
import ./player { beat, caption, count_notes, open_page, play, settings, setup_controls }
import ./speaker { Speaker }

with test_tabs, Speaker = SilentSpeaker {}

test "the shortcuts work once a note is played, wherever the focus was" {
  tab = open_page()
  tab.click("Metronome")
  if each(true, false) { play(tab, "f") } else { tab.click("do") }
  tab.press("space")
  expect caption(tab) == "Paused." and not tab.is_checked("Metronome")
  tab.press("enter")
  expect caption(tab).starts_with("Here's an ending")
  tab.press("escape")
  expect tab.is_enabled("Finish")
}

test "Enter on a button presses that button, and doesn't finish the round" {
  tab = open_page()
  play(tab, "f")
  tab.press_in("Pause", "enter")
  expect caption(tab) == "Paused." and tab.is_enabled("Finish")
}

test "a letter plays its note even if a menu has the focus, but not with Ctrl" {
  tab = open_page()
  tab.focus("Scale")
  play(tab, "d")
  tab.press("ctrl+f")
  expect heard(:player) == ["59 at 0.00", "stop at 0.50"] and tab.is_visible("mi")
}

test "the help pauses the round, and keeps the keys quiet while it's open" {
  tab = open_page()
  play(tab, "f")
  tab.click("How it works")
  expect tab.has_text(role(:dialog), "Pause or resume")
  play(tab, "g")
  tab.press("backspace")
  tab.click("Close")
  expect caption(tab) == "Paused." and pitches(:player) == [60]
  expect count_notes(tab) == 1
}

test "Backspace works whichever control has the focus" {
  tab = open_page()
  play(tab, "f g")
  tab.press_in(each("Scale", "Tempo", "Metronome", "Pause", "Take back", "do"), "backspace")
  expect count_notes(tab) == 1
}

test "neither Space after a click on Take back, nor holding Enter on it, takes a second note" {
  tab = open_page()
  play(tab, "f g h")
  tab.click("Take back")
  tab.press("space")
  expect caption(tab) == "Paused." and count_notes(tab) == 2
  tab.focus("Take back")
  tab.key_down("enter")
  tab.key_repeat("enter")
  tab.key_up("enter")
  expect count_notes(tab) == 1

  // The button is disabled while it has the focus, and the keys still play.
  tab.press("enter")
  expect tab.is_disabled("Take back")
  play(tab, "k")
  expect pitches(:player).last() == 67
}

test "Enter finishes once she has brought the voices closer, and Space then pauses" {
  tab = open_page()
  tab.type("Voices enter", "8")
  play(tab, "g g")
  tab.press("enter")
  expect caption(tab).starts_with("No ending")
  slider = tab.bounding_box("Voices enter")
  tab.point_at("Voices enter", slider.width * 0.3, slider.height / 2.0)
  tab.pointer_down()
  tab.pointer_up()
  expect tab.is_visible("3 beats apart")
  tab.press("enter")
  expect caption(tab).starts_with("Here's an ending")
  tab.press("space")
  expect caption(tab).starts_with("Paused.")
}

test "Space after a click on Upside down pauses, unless she has come back to it by Tab" {
  tab = open_page()
  switch = in_row("Jay", "Upside down")
  tab.click("Hear an example")
  tab.click(switch)
  tab.key_down("space")
  tab.key_repeat("space")
  tab.key_up("space")
  expect caption(tab) == "Paused." and tab.is_checked(switch)
  for key in ["tab", "shift+tab", "space"] { tab.press(key) }
  expect caption(tab) == "Paused." and not tab.is_checked(switch)
}

test "Enter and Space are shortcuts on every setup control, but for a switch or menu reached by Tab" {
  set_time_limit(180s)
  controls = setup_controls()
  place = each(0..controls.size)
  is_by_mouse = each(true, false)
  tab = open_page()
  expect tab.count(css(".choices :is(input, select, button)")) == controls.size
  play(tab, "f")
  if is_by_mouse {
    tab.click(controls[place])
    if tab.count(css("select:open")) > 0 { tab.press("escape") }
  } else {
    tab.click("Tempo")
    tab.press("shift+tab")
    for _ in 0..=place { tab.press("tab") }
  }

  expect tab.is_focused(controls[place])
  before = settings(tab)
  is_shortcut = is_by_mouse or tab.attribute(controls[place], "type") == "range"
  tab.press("space")
  expect (caption(tab) == "Paused.") == is_shortcut
  if is_shortcut {
    expect settings(tab) == before and tab.count(css("select:open")) == 0
  }

  tab.press("enter")
  expect tab.is_disabled("Finish") == is_shortcut
}

test "a note doesn't stick if she lets go of its key while a menu is open" {
  set_time_limit(120s)
  tab = open_page()
  tab.key_down("h")
  wait(beat / 2)
  tab.click(each("Scale", "Jay's pitch"))
  wait(beat / 2)
  tab.key_up("h")
  tab.press("escape")
  wait(6s)
  expect tab.count(css(".down")) == 0 and heard(:player) == ["64 at 0.00", "stop at 0.38"]
  expect heard(:jay) == ["64 at 3.00", "stop at 3.38"]
}

test "however a menu is opened, it ends the note that's held on the computer's keyboard" {
  set_time_limit(180s)
  menu = each("Scale", "Jay's pitch", "Martin's pitch", "Finch's pitch")
  tab = open_page()
  expect tab.count(css("select")) == 4
  tab.key_down("h")
  wait(300ms)
  match each("click", "tap", "right click", "space", "enter", "f4", "alt+down") {
    "click" => tab.click(menu)
    "tap" => tab.tap(menu)
    "right click" => tab.right_click(css("h1"))
    key => tab.press_in(menu, key)
  }

  wait(1s)
  expect heard(:player) == ["64 at 0.00", "stop at 0.30"]
}

test "a note goes on if no menu opens, or if it's a finger that holds it" {
  set_time_limit(120s)
  tab = open_page()
  way = each("by finger", "label", "right click on a key", "tab", "right")
  tab.key_down("h")
  if way == "by finger" { tab.finger_down("mi", 10.0, 10.0) }
  wait(300ms)
  match way {
    "by finger" => tab.click("Scale")
    "label" => tab.click(css("label[for=scale]"))
    "right click on a key" => tab.right_click("do")
    key => tab.press_in("Scale", key)
  }

  wait(1s)
  expect tab.count(css(".down")) == 1
}
