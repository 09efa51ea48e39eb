import test_tabs { BrowserTab, css, open_blank_tab, wait }
import ./player { beat, open_page, play }

// These use the real speaker. A reload hushes it, and a page that's unloading can't reach a fake.
with test_tabs

fn keys_top(tab: BrowserTab) -> F64 {
  tab.bounding_box(css(".keyboard")).y - tab.bounding_box(css("main")).y
}

test "the page fits a small screen, and its keys stay put from the first note to the last" {
  set_time_limit(120s)
  tab = open_page()
  tab.resize(each(340, 820), 740)
  tab.type("Voices enter", "1")
  first_top = keys_top(tab)
  play(tab, "f g")
  tab.click("Finish")
  for _ in 0..2 {
    expect not tab.overflows_horizontally(css("html, .buttons"))
    expect keys_top(tab) == first_top
    wait(beat * 12)
  }
}

fn open_phone(width: Int, height: Int) -> BrowserTab {
  tab = open_blank_tab()
  if each(true, false) { tab.add_touch_screen() }
  tab.resize(width, height)
  tab.visit("/")
  tab.set_frame_rate(10)
  tab
}

fn expect_all_in_view(tab: BrowserTab) {
  for box in tab.bounding_boxes(css(".sky, .key, .buttons button, .outlook > *")) {
    expect box.y >= 0.0 and box.y + box.height <= 360.0
    expect box.x >= 0.0 and box.x + box.width <= 800.0
  }

  expect tab.bounding_box(css(".sky")).height >= 180.0
  expect not tab.overflows_horizontally(css("html, .buttons, .outlook"))
}

test "a phone that's held sideways shows the score, the keys and Finish together" {
  set_time_limit(120s)
  tab = open_phone(800, 360)
  first_top = keys_top(tab)
  expect_all_in_view(tab)
  tab.click("do")
  wait(beat)
  expect_all_in_view(tab)
  tab.click("Finish")
  expect_all_in_view(tab)
  wait(beat * 20)
  expect_all_in_view(tab)
  expect keys_top(tab) == first_top

  // Undo is offered just as she starts to play again.
  tab.click("New round")
  wait(1s)
  expect not tab.bounding_box(css(".toast")).overlaps(tab.bounding_box(css(".keyboard")))
}

fn expect_the_bar_to_fit(tab: BrowserTab, width: Int) {
  expect tab.is_visible("Take back")
  expect not tab.overflows_horizontally(css("html, .buttons, .buttons button, .outlook"))
  boxes = tab.bounding_boxes(css(".buttons button, .outlook > *"))
  keys = tab.bounding_box(css(".keyboard"))
  for i, box in boxes {
    expect box.x >= 0.0 and box.x + box.width <= F64(width) and not box.overlaps(keys)
    expect not boxes[..i].any(other => other.overlaps(box))
  }
}

test "Take back fits with the other buttons and the longest phrase, at every stage" {
  set_time_limit(180s)
  (width, height) = each((390, 740), (800, 360), (340, 740), (820, 740))
  tab = open_phone(width, height)
  expect_the_bar_to_fit(tab, width)
  for label in ["do", "Pause", "Finish"] {
    tab.click(label)
    wait(beat)
    expect_the_bar_to_fit(tab, width)
  }

  tab.visit("/#round=80-1-0-8-16-0_4-0-220_1-8-8-8-8-8-8-8-8-8-8-8-8-8-6-6-4")
  expect tab.texts(css(".phrase"))[0].words().list().size == 16
  expect_the_bar_to_fit(tab, width)
  tab.click("Listen")
  expect_the_bar_to_fit(tab, width)
}

test "the widest warning fits on a phone's key, whichever way the phone is held" {
  set_time_limit(120s)
  (width, height) = each((390, 740), (800, 360))
  tab = open_phone(width, height)
  tab.type("Voices enter", "8")
  tab.type("Jay's pitch", "A fifth higher")
  tab.click("do")
  wait(beat * 8)
  expect tab.texts(css(".key:nth-child(3) .countdown b")) == ["16"]
  key = tab.bounding_box(css(".key:nth-child(3)"))
  badge = tab.bounding_box(css(".key:nth-child(3) .countdown"))
  expect key.x <= badge.x and badge.x + badge.width <= key.x + key.width and badge.height >= 16.0
  for other in tab.bounding_boxes(css(".key:nth-child(3) :is(.color, .syllable)")) {
    expect not badge.overlaps(other) and other.y + other.height <= key.y + key.height
  }
}

test "How it works explains warnings, marks and Take back" {
  tab = open_page()
  tab.click("How it works")
  expect tab.has_text(css(".explanation"), "are for notes played on the beat")
  expect tab.has_text(css(".explanation"), "A striped key is a warning")
  expect tab.has_text(css(".explanation"), "this marks a beat with a clash")
  expect tab.has_text(css(".explanation"), "Take back removes your last one")
  expect tab.has_text(css(".explanation"), "Take back your last note")
}

test "random use never breaks the page" {
  set_time_limit(180s)
  tab = open_page()
  tab.run_random_steps(40)
  expect tab.count(css(".key")) == 11
}
