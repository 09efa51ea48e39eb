import test_tabs { css, wait }
import ./ear { SilentSpeaker, heard, pitch_at, pitches }
import ./player { beat, choose, colors, marked_beats, open_page, play, varied_setup }
import ./setup { Voice }
import ./speaker { Speaker }

with test_tabs, Speaker = SilentSpeaker {}

test "each follower sings what was played, four beats after the one before" {
  tab = open_page()
  play(tab, "f h")
  wait(beat * 16)
  expect heard(:player) == ["60 at 0.00", "stop at 0.50", "64 at 0.75", "stop at 1.25"]
  expect heard(:jay) == ["60 at 3.00", "stop at 3.50", "64 at 3.75", "stop at 4.25"]
  expect heard(:martin) == ["48 at 6.00", "stop at 6.50", "52 at 6.75", "stop at 7.25"]
  expect heard(:finch) == ["72 at 9.00", "stop at 9.50", "76 at 9.75", "stop at 10.25"]
}

test "the keys are colored before the beat on which a follower's note is due" {
  tab = open_page()
  play(tab, "f g")
  wait(beat)
  expect colors(tab) == "sweet sweet sweet sweet sweet sweet sweet"
  wait(beat / 3)
  expect colors(tab) == "sweet tense sweet sweet sweet sweet harsh"
  wait(beat)
  expect colors(tab) == "tense sweet tense sweet sweet sweet sweet"
  expect tab.texts(css("[data-color=tense] .syllable")) == ["do", "mi", "do"]
}

test "the colors follow the chosen scale, the gap, and each bird's own shift" {
  tab = open_page()
  tab.type("Scale", "Minor")
  tab.type("Voices enter", "2")
  tab.type("Jay's pitch", "A fourth higher")
  tab.type("Finch's pitch", "A fifth higher")
  play(tab, "f")

  // Jay sings F, Martin sings C and Finch sings G, against C, D, E flat, F, G, A flat and B flat.
  wait(beat)
  expect colors(tab) == "sweet sweet tense sweet tense sweet sweet"
  wait(beat * 2)
  expect colors(tab) == "sweet tense sweet sweet sweet sweet tense"
  wait(beat * 2)
  expect colors(tab) == "sweet sweet sweet tense sweet harsh sweet"
}

test "the keys are named and colored in Dorian and Lydian too" {
  tab = open_page()
  tab.type("Scale", "Dorian")
  expect tab.texts(css(".syllable")).join(" ") == "sol la te do re me fa sol la te do"
  tab.type("Scale", "Lydian")
  expect tab.texts(css(".syllable")).join(" ") == "sol la ti do re mi fi sol la ti do"
  play(tab, "f")
  wait(beat * 3)
  expect tab.is_visible("Due on beat 5")
  expect tab.texts(css(".key .color")).join(" ")
    == "sweet sweet harsh sweet tense sweet harsh sweet sweet harsh sweet"
}

// This is README.md's rule, on MIDI numbers. It shares no code with the page's.
fn color_by_ear(pitch: Int, others: [Int]) -> Str {
  distances = others.map(other => (pitch - other).abs() % 12).map(up => min(up, 12 - up))
  if distances.has(1) or distances.has(6) { return "harsh" }
  if distances.has(2) { "tense" } else { "sweet" }
}

test "in each setup, every key's color foretells what the birds then sing" {
  set_time_limit(180s)
  setup = varied_setup(each(0..9))
  keys = "f j a l g ' d h k s ;".words().list()
  tab = open_page()
  choose(tab, setup)
  half_beat = 30s / setup.tempo
  var shown = List<List<Text>>()
  for count in 0..keys.size + 3 * setup.gap {
    letter = keys.get(count)
    if letter is some(held) { tab.key_down(held) }
    wait(half_beat * 3 / 2)
    if letter is some(held) { tab.key_up(held) }
    shown.push(tab.texts(css(".key .color")))
    wait(half_beat / 2)
  }

  for count, advice in shown {
    middle_of_next = (F64(count) + 1.5) * 60.0 / F64(setup.tempo)
    sung = [Voice.jay, :martin, :finch].filter_map(bird => pitch_at(bird, middle_of_next))
    for i in 0..11 {
      expect advice[i] == color_by_ear(setup.scale.pitch(i - 3), sung)
    }
  }
}

test "the keyboard's middle row plays every key, from low sol to high do" {
  tab = open_page()
  letters = "a s d f g h j k l ; '"
  play(tab, letters)
  expect pitches(:player) == [55, 57, 59, 60, 62, 64, 65, 67, 69, 71, 72]
  expect tab.texts(css(".key kbd")).join(" ") == letters.upper_ascii()
  expect tab.texts(css(".syllable")).join(" ") == "sol la ti do re mi fa sol la ti do"
}

test "a key that repeats is one note, and letting go of an earlier key doesn't end a later one" {
  tab = open_page()
  tab.key_down("a")
  wait(100ms)
  tab.key_repeat("a")
  wait(100ms)
  tab.key_down("'")
  tab.key_up("a")
  expect tab.texts(css(".down .syllable")) == ["do"]
  wait(200ms)
  tab.key_up("'")
  wait(4s)
  expect heard(:jay) == ["55 at 3.00", "stop at 3.20", "72 at 3.20", "stop at 3.40"]
}

test "a note ends when the pointer lets go, even if it has slid off the key" {
  tab = open_page()
  tab.hover("re")
  tab.pointer_down()
  wait(300ms)
  tab.hover(css("h1"))
  tab.pointer_up()
  expect heard(:player) == ["62 at 0.00", "stop at 0.30"]
}

test "a note ends when a touch is interrupted" {
  tab = open_page()
  tab.finger_down("re", 10.0, 10.0)
  wait(300ms)
  tab.cancel_touch()
  expect heard(:player) == ["62 at 0.00", "stop at 0.30"]
}

test "a click plays one note, and so does Enter on a key that has the focus" {
  tab = open_page()
  tab.click("re")
  wait(1s)
  tab.press_in("mi", "enter")
  wait(1s)
  expect heard(:player) == ["62 at 0.00", "stop at 0.06", "64 at 1.00", "stop at 1.30"]
}

test "a hidden tab lets go of its key, and waits for the player to come back" {
  tab = open_page()
  tab.key_down("f")
  wait(1s)
  tab.hide()
  wait(60s)
  tab.show()
  expect tab.count(css(".down")) == 0 and heard(:jay).is_empty()
  play(tab, "g")
  wait(3s)
  expect heard(:jay) == ["60 at 63.00", "stop at 64.00", "62 at 64.00", "stop at 64.50"]
}

test "a quick tap's late release never cuts short the next note, even on the same key" {
  tab = open_page()
  if each(true, false) { tab.click("do") } else { tab.press_in("do", "enter") }
  wait(20ms)
  tab.key_down("f")
  wait(1s)
  tab.key_up("f")
  expect heard(:player) == ["60 at 0.00", "stop at 1.02"]
}

// A tap takes a tick, so the eleven of them cross an eighth of a beat, where advice might change.
test "wherever she pauses, a tap on a key clashes just if the key says so, and on the bar's beat" {
  set_time_limit(180s)
  tick = 30 * each(1..9) - 5
  tab = open_page()
  tab.type("Voices enter", "2")
  tab.type("Jay's pitch", "A fifth higher")
  play(tab, "f j")
  wait(beat * tick / 240)
  tab.click("Pause")
  for i, letter in "a s d f g h j k l ; '".words().list() {
    named =
      tab.texts(css(".count")).join("").cut_last(' ').1?.to_int() else panic("a beat is named")
    is_harsh = tab.texts(css(".key .color"))[i] == "harsh"
    warned = tab.texts(css(".key:nth-child({i + 1}) .countdown b")).filter_map(it => it.to_int())
    tab.key_down(letter)
    tab.press("space")
    tab.key_up(letter)
    expect marked_beats(tab).first()
      == if is_harsh { some(named) } else { warned.first().map(it => named + it) }
    tab.click("Take back")
  }
}

test "a note doesn't stick if she lets go of its key while a menu is open" {
  set_time_limit(120s)
  tab = open_page()
  tab.key_down("h")
  wait(beat / 2)
  tab.click(each("Scale", "Jay's pitch"))
  wait(beat / 2)
  tab.key_up("h")
  tab.press("escape")
  wait(6s)
  expect tab.count(css(".down")) == 0 and heard(:player) == ["64 at 0.00", "stop at 0.38"]
  expect heard(:jay) == ["64 at 3.00", "stop at 3.38"]
}

test "however a menu is opened, it ends the note that's held on the computer's keyboard" {
  set_time_limit(180s)
  menu = each("Scale", "Jay's pitch", "Martin's pitch", "Finch's pitch")
  tab = open_page()
  expect tab.count(css("select")) == 4
  tab.key_down("h")
  wait(300ms)
  match each("click", "tap", "right click", "space", "enter", "f4", "alt+down") {
    "click" => tab.click(menu)
    "tap" => tab.tap(menu)
    "right click" => tab.right_click(css("h1"))
    key => tab.press_in(menu, key)
  }

  wait(1s)
  expect heard(:player) == ["64 at 0.00", "stop at 0.30"]
}

test "a note goes on if no menu opens, or if it's a finger that holds it" {
  set_time_limit(120s)
  tab = open_page()
  way = each("by finger", "label", "right click on a key", "tab", "right")
  tab.key_down("h")
  if way == "by finger" { tab.finger_down("mi", 10.0, 10.0) }
  wait(300ms)
  match way {
    "by finger" => tab.click("Scale")
    "label" => tab.click(css("label[for=scale]"))
    "right click on a key" => tab.right_click("do")
    key => tab.press_in("Scale", key)
  }

  wait(1s)
  expect tab.count(css(".down")) == 1
}
