// Where the notices lie: off the keys and the bar, with every Undo in reach.
import random
import test_tabs { BoundingBox, BrowserTab, css, open_blank_tab, wait }
import ./ear { SilentSpeaker, pitches }
import ./player {
  beat, caption, close, count_notes, friends_link, long_link, offers, open_page, play,
}
import ./speaker { Speaker }

with test_tabs, Speaker = SilentSpeaker {}

data Screen { width: Int, height: Int, is_touch: Bool = true }

fn Screen.box(self) -> BoundingBox {
  BoundingBox { x: 0.0, y: 0.0, width: F64(@width), height: F64(@height) }
}

fn is_within(inner: BoundingBox, outer: BoundingBox) -> Bool {
  outer.x <= inner.x
    and inner.x + inner.width <= outer.x + outer.width
    and outer.y <= inner.y
    and inner.y + inner.height <= outer.y + outer.height
}

// The newest notice is at place 1.
fn undo_at(place: Int) -> Text { css(".toast:nth-of-type({place}) button", text: "Undo") }

fn open_on(screen: Screen, address: Str = "/") -> BrowserTab {
  tab = open_blank_tab()
  if screen.is_touch { tab.add_touch_screen() }
  tab.resize(screen.width, screen.height)
  tab.visit(address)
  tab.set_frame_rate(10)
  tab
}

fn keys_box(tab: BrowserTab) -> BoundingBox { tab.bounding_box(css(".keyboard")) }

fn is_at_top(tab: BrowserTab) -> Bool { tab.bounding_box(css("main")).y == 0.0 }

// Touches whatever is at a point of the window. A step that named a key would scroll to it first.
fn touch(tab: BrowserTab, x: F64, y: F64) {
  tab.finger_down(css("html"), x, y)
  wait(100ms)
  tab.finger_up()
  expect is_at_top(tab)
}

// `depth` goes from 0 at the key's top to 1 at the lowest part of it that's on the screen.
fn touch_key(tab: BrowserTab, screen: Screen, name: Str, depth: F64) {
  key = tab.bounding_box(name)
  visible = min(key.height, F64(screen.height) - key.y)
  touch(tab, key.x + key.width / 2.0, key.y + 2.0 + depth * (visible - 4.0))
}

// The page's toasts are in one list, and Stet's own notices in another. Neither may hide the other.
fn expect_clear_controls(tab: BrowserTab) {
  expect is_at_top(tab)
  controls = tab.bounding_boxes(css(".key, .buttons button, [aria-label='How it works']"))
  lists = tab.bounding_boxes(css(".toasts, #notices"))
  for i, list in lists {
    expect not (controls + lists[..i]).any(other => other.overlaps(list))
  }
}

fn keep_do_re_mi() {
  tab = open_page()
  play(tab, "f g h")
  tab.click("Pause")
  close(tab)
}

const upright = [
  Screen { width: 360, height: 640 },
  Screen { width: 375, height: 553 },
  Screen { width: 390, height: 664 },
]

const sideways = [Screen { width: 800, height: 360 }, Screen { width: 667, height: 331 }]

test "she can begin a round on a phone while her earlier one is offered back, and then take it" {
  set_time_limit(180s)
  screens = upright[..] + sideways[..]
  screen = screens[each(0..screens.size)]
  depth = each(0.5, 0.0, 1.0)
  keep_do_re_mi()
  tab = open_on(screen, address: friends_link)
  keys = keys_box(tab)
  wait(6s)
  tab.tap("New round")
  for name in ["do", "mi", "sol"] {
    touch_key(tab, screen, name, depth)
    wait(beat - 100ms)
  }

  expect pitches(:player) == [60, 62, 64, 60, 64, 67] and count_notes(tab) == 3
  expect tab.is_visible("Pause")
  expect offers(tab)
    == ["Your earlier round of 3 notes is replaced.", "A round of 4 notes is cleared."]
  expect_clear_controls(tab)

  tab.tap(undo_at(1))
  expect caption(tab) == "Paused." and count_notes(tab) == 3
  expect offers(tab) == ["A round of 3 notes is cleared.", "A round of 4 notes is cleared."]
  expect_clear_controls(tab)
  expect keys_box(tab) == keys

  // Jay shows which three notes are on the page.
  wait(1s)
  tab.tap("Resume")
  wait(beat * 4)
  expect pitches(:jay) == [60, 62, 64]
}

test "four offers of Undo are all in sight, and off the keys and the bar" {
  set_time_limit(180s)
  screens = upright[..2] + sideways[..] + [
    Screen { width: 390, height: 800 },
    Screen { width: 1280, height: 600, is_touch: false },
    Screen { width: 1280, height: 800, is_touch: false },
  ]

  screen = screens[each(0..screens.size)]
  tab = open_on(screen)
  keys = keys_box(tab)
  for _ in 0..4 {
    touch_key(tab, screen, "do", 0.5)
    wait(500ms)
    tab.click("Start over")
    wait(600ms)
    expect_clear_controls(tab)
    expect keys_box(tab) == keys
  }

  expect offers(tab) == List.filled(4, Text("A round of 1 note is cleared."))
  list = tab.bounding_box(css(".toasts"))
  expect is_within(list, screen.box())
  for i, notice in tab.bounding_boxes(css(".toast")) {
    expect is_within(notice, list)
    tab.point_at(undo_at(i + 1), 10.0, 10.0)
  }
}

// In this order, each can be brought up after the one before.
type Notice =
  | welcome_back
  | link_opened
  | link_copied
  | too_long_to_save
  | link_broken
  | cleared
  | replaced
  | not_saved

// Returns some of the notice's words.
fn bring_up(tab: BrowserTab, notice: Notice) -> Str {
  match notice {
    :welcome_back => {
      tab.press("f")
      tab.hide()
      tab.reload()
      tab.show()
      "as you left it"
    }
    :link_opened => {
      tab.visit(long_link)
      "This link holds a round"
    }
    :link_copied => {
      tab.click("Copy link")
      "is copied"
    }
    :too_long_to_save => {
      tab.click("Save sound")
      "too long to save"
    }
    :link_broken => {
      tab.visit("/#round=80-1")
      "couldn't be read"
    }
    :cleared => {
      tab.click("New round")
      "A round of 4 notes is cleared"
    }
    :replaced => {
      tab.press("g")
      "is replaced"
    }
    :not_saved => {
      tab.set_storage_full(true)
      tab.press("h")
      "couldn't be saved"
    }
  }
}

// Two are tiny, two are on either side of the change to the sideways layout, and four are drawn.
fn many_screens(is_touch: Bool) -> List<Screen> {
  var sizes: List<(Int, Int)> = [(320, 480), (568, 260), (800, 512), (800, 513)]
  var dice = random.new(u64(if is_touch { 1 } else { 2 }))
  for _ in 0..4 { sizes.push((320 + dice.below(1600), 320 + dice.below(800))) }
  sizes.map(((width, height)) => Screen { width, height, is_touch })
}

fn expect_keys_to_play(tab: BrowserTab, screen: Screen) {
  for (name, depth) in [("low sol", 0.0), ("mi", 0.5), ("high do", 1.0)] {
    if tab.bounding_box(name).y + 4.0 > F64(screen.height) { continue }
    before = count_notes(tab)
    touch_key(tab, screen, name, depth)
    expect count_notes(tab) == before + 1
  }
}

// Turns the wheel over the list, and fails if anything covers the Undo.
fn expect_undo_in_reach(tab: BrowserTab, screen: Screen, place: Int) {
  list = tab.bounding_box(css(".toasts"))
  undo = undo_at(place)
  expect is_within(list, screen.box())
  tab.scroll_by(css(".toasts"), 0.0, tab.bounding_box(undo).y - list.y - 4.0)
  expect is_within(tab.bounding_box(undo), list)
  tab.point_at(undo, 10.0, 10.0)
  expect is_at_top(tab)
}

// Little time passes, so the notices pile up.
test "on any screen, notices of every kind and number leave the keys and each Undo in reach" {
  set_time_limit(300s)
  screens = many_screens(each(true, false))
  tab = open_on(screens[0])
  keys = screens.map(screen => {
    tab.resize(screen.width, screen.height)
    keys_box(tab)
  })

  for notice in Notice.all {
    words = bring_up(tab, notice)
    expect tab.has_text(css(".toast, #notices"), words)
    for i in 0..2 {
      tab.resize(screens[i].width, screens[i].height)
      expect_clear_controls(tab)
      expect keys_box(tab) == keys[i]
    }
  }

  for _ in 0..10 {
    tab.click("Start over")
    tab.press("f")
  }

  for i, screen in screens {
    tab.resize(screen.width, screen.height)
    expect_clear_controls(tab)
    expect keys_box(tab) == keys[i]
    expect_keys_to_play(tab, screen)
    for place in [10, 5, 1] { expect_undo_in_reach(tab, screen, place) }
  }
}

// Nine rounds are cleared at one moment, and the first of them has three notes.
fn pile_up_offers(screen: Screen) -> BrowserTab {
  tab = open_on(screen)
  tab.set_storage_full(true)
  for letters in ["f g h", "k", "k", "k", "k", "k", "k", "k", "k"] {
    for letter in letters.words() { tab.press(letter) }
    tab.tap("Start over")
  }

  tab
}

test "a finger can scroll to the oldest of many Undos in its last second, even over the help" {
  set_time_limit(120s)
  tab = pile_up_offers(each(upright[1], sideways[1]))
  if each(false, true) { tab.tap("How it works") }
  wait(9500ms)
  list = tab.bounding_box(css(".toasts"))
  expect not list.overlaps(tab.bounding_box(css("#notices")))
  expect not is_within(tab.bounding_box(undo_at(9)), list)
  for _ in 0..3 {
    tab.finger_down(css(".toasts"), 40.0, list.height - 10.0)
    tab.finger_move(css(".toasts"), 40.0, 10.0)
    tab.finger_up()
  }

  expect is_within(tab.bounding_box(undo_at(9)), list) and is_at_top(tab)
  tab.tap(undo_at(9))
  expect count_notes(tab) == 3
}

test "offers that are left alone go after ten seconds, and the keys stay put" {
  set_time_limit(120s)
  tab = pile_up_offers(upright[1])
  keys = keys_box(tab)
  wait(9900ms)
  expect offers(tab).size == 9
  wait(200ms)
  expect offers(tab).is_empty() and keys_box(tab) == keys
  tab.tap("Dismiss")
  expect not tab.is_visible("Your changes couldn't be saved on this device.")
    and keys_box(tab) == keys
}
