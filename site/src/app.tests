import test_tabs { BrowserTab, css, wait }
import ./player { beat, open_page, play }

// These use the real speaker. A reload hushes it, and a page that's unloading can't reach a fake.
with test_tabs

fn keys_top(tab: BrowserTab) -> F64 {
  tab.bounding_box(css(".keyboard")).y - tab.bounding_box(css("main")).y
}

test "the page fits a small screen, and its keys stay put from the first note to the last" {
  set_time_limit(120s)
  tab = open_page()
  tab.resize(each(340, 820), 740)
  tab.type("Voices enter", "1")
  first_top = keys_top(tab)
  play(tab, "f g")
  tab.click("Finish")
  for _ in 0..2 {
    expect not tab.overflows_horizontally(css("html, .buttons"))
    expect keys_top(tab) == first_top
    wait(beat * 12)
  }
}

test "random use never breaks the page" {
  set_time_limit(180s)
  tab = open_page()
  tab.run_random_steps(40)
  expect tab.count(css(".key")) == 11
}
