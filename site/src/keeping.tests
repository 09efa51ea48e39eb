import test_tabs { css }
import ./player { caption, open_page, play }

// These use the real speaker. A reload hushes it, and a page that's unloading can't reach a fake.
with test_tabs

const friends_link = "/#round=80-1-1-8-16-0_8-0-220-6-20-220_2-6-4"

test "a round outlasts a reload" {
  tab = open_page()
  play(tab, "f g h")
  tab.reload()
  expect caption(tab) == "Paused." and tab.count(css(".player .note")) == 3
}

test "a link that's opened over a round can be undone" {
  tab = open_page()
  play(tab, "f g h")
  tab.visit(friends_link)
  tab.click("Undo")
  expect caption(tab) == "Paused." and tab.count(css(".player .note")) == 3
  expect tab.address() == "/"
}

test "Start over can be undone after a stray key, and so can the Undo" {
  tab = open_page()
  play(tab, "f g h")
  tab.click("Start over")
  play(tab, "k")
  tab.click("Undo")
  expect tab.count(css(".player .note")) == 3
  tab.click("Undo")
  expect tab.count(css(".player .note")) == 1
}
