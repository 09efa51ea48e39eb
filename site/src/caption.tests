import test_tabs { wait }
import ./ear { SilentSpeaker }
import ./player { beat, caption, open_page, play }
import ./speaker { Speaker }

with test_tabs, Speaker = SilentSpeaker {}

test "the caption names the next bird to enter, until the last is in" {
  tab = open_page()
  play(tab, "f g h")
  wait(beat * 17 / 2)
  expect caption(tab) == "Play a key on each beat. Finch comes in on beat 13."
  wait(beat)
  expect caption(tab) == "Follow the glowing keys, and press Finish when you've had enough."
}

test "that there's no ending is said for eight seconds, or until the setup changes" {
  tab = open_page()
  tab.type("Voices enter", "8")
  play(tab, "g g")
  tab.press("enter")
  is_changed = each(false, true)
  wait(if is_changed { 1s } else { 7s })
  expect caption(tab).starts_with("No ending")
  if is_changed { tab.type("Tempo", "90") } else { wait(2s) }
  expect caption(tab).starts_with("Play a key on each beat.")
}
