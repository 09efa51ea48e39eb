import test_tabs { BrowserTab, css, wait }
import ./player { Line, beat, count_all_notes, line_at, marked_beats, notes_drawn, open_page, play }

// These use the real speaker, so they also show that Web Audio accepts what it's sent.
with test_tabs

// Gives a line's step and ticks. The 24 steps run from 14 at the top to -10 at the bottom.
fn in_words(line: Line) -> Text {
  "{(14.0 - line.y * 0.24).round().to_int() else 99} from {line.start} to {line.end}"
}

// Returns the notes that a mark rings, each after its voice.
fn ringed(tab: BrowserTab, number: Int) -> List<Text> {
  Voice.all.filter_map(voice => {
    ring = ".clash:nth-of-type({number}) .{voice.name} .ring"
    if tab.count(css(ring)) == 0 {
      none
    } else {
      some("{voice.name} {in_words(line_at(tab, ring))}")
    }
  })
}

test "the score shows each voice's notes at their pitch and time" {
  tab = open_page()
  play(tab, "f k")
  expect count_all_notes(tab) == 8
  expect in_words(notes_drawn(tab, :player)[0]) == "0 from 0 to 160"
  expect in_words(notes_drawn(tab, :player)[1]) == "4 from 240 to 400"
  expect in_words(notes_drawn(tab, :jay)[1]) == "4 from 1200 to 1360"
  expect in_words(notes_drawn(tab, :martin)[1]) == "-3 from 2160 to 2320"
  expect in_words(notes_drawn(tab, :finch)[1]) == "11 from 3120 to 3280"
}

test "a bird sings only during its own notes, and the coming beat is marked" {
  tab = open_page()
  play(tab, "f")
  expect tab.count(css(".perch .singing")) == 0
  wait(beat * 3 + beat / 2)
  expect tab.count(css(".perch .singing")) == 1 and tab.count(css(".perch.jay .singing")) == 1
  expect tab.attribute(css(".coming"), "x") == "1200"
}

test "a finished round is shown whole, with each bird on the wire of its last note" {
  tab = open_page(address: "/#round=80-1-0-8-16-0_8-0-220-6-20-220_2-6-4")
  sky = tab.bounding_box(css(".sky"))
  expect count_all_notes(tab) == 4 + 3 + 2 + 1
  expect tab.bounding_boxes(css(".closing, .chord")).all(box => box.overlaps(sky))

  wires = tab.bounding_boxes(css(".wire"))
  labels = tab.texts(css(".wire"))
  perches = tab.bounding_boxes(css(".perch")).filter_map(bird => {
    wires.find_where(wire => (wire.y - bird.y - bird.height).abs() < 4.0)
  })

  // The wires are numbered upward from the lowest sol.
  expect perches == [4, 5, 2, 9]
  expect perches.map(wire => labels[wire]) == ["do", "mi", "mi", "sol"]
}

test "a clash to come is marked as soon as its note is played, and follows the setup" {
  tab = open_page()
  tab.type("Jay's pitch", "A fifth higher")
  play(tab, "f")
  wait(beat * 3)
  expect marked_beats(tab).is_empty()
  tab.key_down("h")
  expect marked_beats(tab) == [9]
  wait(500ms)
  tab.key_up("h")
  expect marked_beats(tab) == [9]
  expect ringed(tab, 1) == ["jay 6 from 1920 to 2080", "martin -7 from 1920 to 2080"]
  tab.type("Jay's pitch", "The same pitch")
  expect marked_beats(tab).is_empty()
}

test "her own clash is marked too, and stays marked once it's past" {
  tab = open_page()
  play(tab, "f")
  wait(beat * 3)
  play(tab, ";")
  expect marked_beats(tab) == [5, 9, 13]
  expect ringed(tab, 1) == ["player 6 from 960 to 1120", "jay 0 from 960 to 1120"]
  expect ringed(tab, 2) == ["jay 6 from 1920 to 2080", "martin -7 from 1920 to 2080"]
  expect ringed(tab, 3) == ["martin -1 from 2880 to 3040", "finch 7 from 2880 to 3040"]
  wait(beat * 6)
  expect marked_beats(tab) == [5, 9, 13]
}

test "a held note is marked on every beat that it clashes on, and the preview on none" {
  tab = open_page()
  tab.type("Voices enter", "1")
  tab.type("Jay's pitch", "A fourth higher")
  expect count_all_notes(tab) > 0 and marked_beats(tab).is_empty()
  tab.key_down("j")
  wait(beat * 6)
  tab.key_up("j")
  expect marked_beats(tab) == [2, 3, 4, 5, 6, 7]
  expect ringed(tab, 1) == ["player 3 from 180 to 480", "jay 6 from 240 to 480"]
}
