// Where the notices lie: off the keys and the bar, with every Undo in reach.
import test_tabs { BoundingBox, BrowserTab, css, open_blank_tab, wait }
import ./ear { SilentSpeaker, pitches }
import ./player { beat, caption, close, friends_link, offers, open_page, play }
import ./speaker { Speaker }

with test_tabs, Speaker = SilentSpeaker {}

data Screen { width: Int, height: Int, is_touch: Bool = true }

fn Screen.box(self) -> BoundingBox {
  BoundingBox { x: 0.0, y: 0.0, width: F64(@width), height: F64(@height) }
}

fn is_within(inner: BoundingBox, outer: BoundingBox) -> Bool {
  outer.x <= inner.x
    and inner.x + inner.width <= outer.x + outer.width
    and outer.y <= inner.y
    and inner.y + inner.height <= outer.y + outer.height
}

// The newest notice is at place 1.
fn undo_at(place: Int) -> Text { css(".toast:nth-of-type({place}) button", text: "Undo") }

fn open_on(screen: Screen, address: Str = "/") -> BrowserTab {
  tab = open_blank_tab()
  if screen.is_touch { tab.add_touch_screen() }
  tab.resize(screen.width, screen.height)
  tab.visit(address)
  tab.set_frame_rate(10)
  tab
}

fn keys_box(tab: BrowserTab) -> BoundingBox { tab.bounding_box(css(".keyboard")) }

fn notes(tab: BrowserTab) -> Int { tab.count(css(".player .note")) }

fn is_at_top(tab: BrowserTab) -> Bool { tab.bounding_box(css("main")).y == 0.0 }

// Touches whatever is at a point of the window. A step that named a key would scroll to it first.
fn touch(tab: BrowserTab, x: F64, y: F64) {
  tab.finger_down(css("html"), x, y)
  wait(100ms)
  tab.finger_up()
  expect is_at_top(tab)
}

// `depth` goes from 0 at the key's top to 1 at the lowest part of it that's on the screen.
fn touch_key(tab: BrowserTab, screen: Screen, name: Str, depth: F64) {
  key = tab.bounding_box(name)
  visible = min(key.height, F64(screen.height) - key.y)
  touch(tab, key.x + key.width / 2.0, key.y + 2.0 + depth * (visible - 4.0))
}

fn expect_clear_controls(tab: BrowserTab) {
  expect is_at_top(tab)
  controls = tab.bounding_boxes(css(".key, .buttons button"))
  for notice in tab.bounding_boxes(css(".toast")) {
    expect not controls.any(control => control.overlaps(notice))
  }
}

fn keep_do_re_mi() {
  tab = open_page()
  play(tab, "f g h")
  tab.click("Pause")
  close(tab)
}

const upright = [
  Screen { width: 360, height: 640 },
  Screen { width: 375, height: 553 },
  Screen { width: 390, height: 664 },
]

const sideways = [Screen { width: 800, height: 360 }, Screen { width: 667, height: 331 }]

test "she can begin a round on a phone while her earlier one is offered back, and then take it" {
  set_time_limit(180s)
  screens = upright[..] + sideways[..]
  screen = screens[each(0..screens.size)]
  depth = each(0.5, 0.0, 1.0)
  keep_do_re_mi()
  tab = open_on(screen, address: friends_link)
  keys = keys_box(tab)
  wait(6s)
  tab.tap("New round")
  for name in ["do", "mi", "sol"] {
    touch_key(tab, screen, name, depth)
    wait(beat - 100ms)
  }

  expect pitches(:player) == [60, 62, 64, 60, 64, 67] and notes(tab) == 3
  expect tab.is_visible("Pause")
  expect offers(tab)
    == ["Your earlier round of 3 notes is replaced.", "A round of 4 notes is cleared."]
  expect_clear_controls(tab)

  tab.tap(undo_at(1))
  expect caption(tab) == "Paused." and notes(tab) == 3
  expect offers(tab) == ["A round of 3 notes is cleared.", "A round of 4 notes is cleared."]
  expect_clear_controls(tab)
  expect keys_box(tab) == keys

  // Jay shows which three notes are on the page.
  wait(1s)
  tab.tap("Resume")
  wait(beat * 4)
  expect pitches(:jay) == [60, 62, 64]
}

test "four offers of Undo are all in sight, and off the keys and the bar" {
  set_time_limit(180s)
  screens = upright[..2] + sideways[..] + [
    Screen { width: 390, height: 800 },
    Screen { width: 1280, height: 600, is_touch: false },
    Screen { width: 1280, height: 800, is_touch: false },
  ]

  screen = screens[each(0..screens.size)]
  tab = open_on(screen)
  keys = keys_box(tab)
  for _ in 0..4 {
    touch_key(tab, screen, "do", 0.5)
    wait(500ms)
    tab.click("Start over")
    wait(600ms)
    expect_clear_controls(tab)
    expect keys_box(tab) == keys
  }

  expect offers(tab) == List.filled(4, Text("A round of 1 note is cleared."))
  list = tab.bounding_box(css(".toasts"))
  expect is_within(list, screen.box())
  for i, notice in tab.bounding_boxes(css(".toast")) {
    expect is_within(notice, list)
    tab.point_at(undo_at(i + 1), 10.0, 10.0)
  }
}
