import test_tabs { css, in_row, wait }
import ./ear { SilentSpeaker, heard, pitches }
import ./player { caption, count_all_notes, notes_drawn, open_page, play }
import ./speaker { Speaker }

with test_tabs, Speaker = SilentSpeaker {}

test "the example plays itself until a key takes over, and the followers sing both" {
  tab = open_page()
  tab.click("Hear an example")
  wait(5s)
  expect caption(tab).starts_with("This is Frère Jacques.")
  expect heard(:player)[..3] == ["60 at 0.00", "stop at 0.44", "62 at 0.50"]
  play(tab, "l")
  wait(8s)
  expect pitches(:jay) == [60, 62, 64, 60, 60, 62, 64, 60, 64, 65, 69]
  expect heard(:player).last() == "stop at 5.50"
  expect not caption(tab).starts_with("This is")
}

test "the example doesn't replace the player's own setup" {
  tab = open_page()
  tab.type("Voices enter", "3")
  tab.click("Hear an example")
  expect tab.is_visible("8 beats apart")
  tab.click("Start over")
  expect tab.is_visible("3 beats apart")
}

test "the preview follows the setup, and is no part of the round" {
  tab = open_page()
  tab.type("Voices enter", "3")
  expect notes_drawn(tab, :finch)[0].start == 2160
  play(tab, "k")
  expect count_all_notes(tab) == 4
}

test "turning a bird upside down in the example leaves the rest of the player's setup alone" {
  tab = open_page()
  tab.type("Voices enter", "3")
  tab.click("Hear an example")
  tab.click(in_row("Jay", "Upside down"))
  tab.click("Start over")
  expect tab.texts(css(".pace .amount")) == ["80 a minute", "3 beats apart"]
  expect tab.is_checked(in_row("Jay", "Upside down"))
}
