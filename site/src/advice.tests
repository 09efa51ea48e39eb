// The keys' colors, as the player meets them on the page. warning.tests has their warnings.
import test_tabs { css, wait }
import ./ear { SilentSpeaker, pitch_at }
import ./player {
  beat, choose, colors, marked_beats, open_page, play, row_of_letters, varied_setup,
}
import ./setup { Voice }
import ./speaker { Speaker }

with test_tabs, Speaker = SilentSpeaker {}

test "the keys are colored before the beat on which a follower's note is due" {
  tab = open_page()
  play(tab, "f g")
  wait(beat)
  expect colors(tab) == "sweet sweet sweet sweet sweet sweet sweet"
  wait(beat / 3)
  expect colors(tab) == "sweet tense sweet sweet sweet sweet harsh"
  wait(beat)
  expect colors(tab) == "tense sweet tense sweet sweet sweet sweet"
  expect tab.texts(css("[data-color=tense] .syllable")) == ["do", "mi", "do"]
}

test "the colors follow the chosen scale, the gap, and each bird's own shift" {
  tab = open_page()
  tab.type("Scale", "Minor")
  tab.type("Voices enter", "2")
  tab.type("Jay's pitch", "A fourth higher")
  tab.type("Finch's pitch", "A fifth higher")
  play(tab, "f")

  // Jay sings F, Martin sings C and Finch sings G, against C, D, E flat, F, G, A flat and B flat.
  wait(beat)
  expect colors(tab) == "sweet sweet tense sweet tense sweet sweet"
  wait(beat * 2)
  expect colors(tab) == "sweet tense sweet sweet sweet sweet tense"
  wait(beat * 2)
  expect colors(tab) == "sweet sweet sweet tense sweet harsh sweet"
}

test "the keys are named and colored in Dorian and Lydian too" {
  tab = open_page()
  tab.type("Scale", "Dorian")
  expect tab.texts(css(".syllable")).join(" ") == "sol la te do re me fa sol la te do"
  tab.type("Scale", "Lydian")
  expect tab.texts(css(".syllable")).join(" ") == "sol la ti do re mi fi sol la ti do"
  play(tab, "f")
  wait(beat * 3)
  expect tab.is_visible("Due on beat 5")
  expect tab.texts(css(".key .color")).join(" ")
    == "sweet sweet harsh sweet tense sweet harsh sweet sweet harsh sweet"
}

// This is README.md's rule, on MIDI numbers. It shares no code with the page's.
fn color_by_ear(pitch: Int, others: [Int]) -> Str {
  distances = others.map(other => (pitch - other).abs() % 12).map(up => min(up, 12 - up))
  if distances.has(1) or distances.has(6) { return "harsh" }
  if distances.has(2) { "tense" } else { "sweet" }
}

test "in each setup, every key's color foretells what the birds then sing" {
  set_time_limit(180s)
  setup = varied_setup(each(0..9))
  keys = "f j a l g ' d h k s ;".words().list()
  tab = open_page()
  choose(tab, setup)
  half_beat = 30s / setup.tempo
  var shown = List<List<Text>>()
  for count in 0..keys.size + 3 * setup.gap {
    letter = keys.get(count)
    if letter is some(held) { tab.key_down(held) }
    wait(half_beat * 3 / 2)
    if letter is some(held) { tab.key_up(held) }
    shown.push(tab.texts(css(".key .color")))
    wait(half_beat / 2)
  }

  for count, advice in shown {
    middle_of_next = (F64(count) + 1.5) * 60.0 / F64(setup.tempo)
    sung = [Voice.jay, :martin, :finch].filter_map(bird => pitch_at(bird, middle_of_next))
    for i in 0..11 {
      expect advice[i] == color_by_ear(setup.scale.pitch(i - 3), sung)
    }
  }
}

// A tap takes a tick, so the eleven of them cross an eighth of a beat, where advice might change.
test "wherever she pauses, a tap on a key clashes just if the key says so, and on the bar's beat" {
  set_time_limit(180s)
  tick = 30 * each(1..9) - 5
  tab = open_page()
  tab.type("Voices enter", "2")
  tab.type("Jay's pitch", "A fifth higher")
  play(tab, "f j")
  wait(beat * tick / 240)
  tab.click("Pause")
  for i, letter in row_of_letters {
    named =
      tab.texts(css(".count")).join("").cut_last(' ').1?.to_int() else panic("a beat is named")
    is_harsh = tab.texts(css(".key .color"))[i] == "harsh"
    warned = tab.texts(css(".key:nth-child({i + 1}) .countdown b")).filter_map(it => it.to_int())
    tab.key_down(letter)
    tab.press("space")
    tab.key_up(letter)
    expect marked_beats(tab).first()
      == if is_harsh { some(named) } else { warned.first().map(it => named + it) }
    tab.click("Take back")
  }
}
