// What the page tests do and see.
import json
import test_tabs { BrowserTab, TabStorageArea, css, in_row, open_tab, wait }
import ./link
import ./pitch { Scale }
import ./round { Round }
import ./setup { Setup, Shift, Transform, Voice, followers }

// A beat, at the tempo that the page starts with.
pub const beat = 750ms

pub const friends_link = "/#round=80-1-1-8-16-0_8-0-220-6-20-220_2-6-4"

// The same round, after 400 beats of silence.
pub const long_link = "/#round=80-1-1-8-16-0_8-96000-220-6-20-220_402-6-4"

// The computer's keys, from the one that plays low sol to the one that plays high do.
pub const row_of_letters: List<Text> = "a s d f g h j k l ; '".words().map(letter => copy letter)

// Ten frames a second keeps the tests quick, and shows that timing doesn't depend on frames.
pub fn open_page(address: Str = "/") -> BrowserTab {
  tab = open_tab(address)
  tab.set_frame_rate(10)
  tab
}

// Between them, these nine have every gap and scale, and give every shift to every bird.
pub fn varied_setup(number: Int) -> Setup {
  Setup {
    tempo: 80 + 10 * number,
    gap: 1 + number % 8,
    scale: Scale.all[number % 4],
    jay: Transform { shift: Shift.all[number], is_upside_down: number % 2 == 0 },
    martin: Transform { shift: Shift.all[(number + 3) % 9], is_upside_down: number % 3 == 0 },
    finch: Transform { shift: Shift.all[(number + 7) % 9], is_upside_down: number > 4 },
  }
}

// Sets each of the page's controls.
pub fn choose(tab: BrowserTab, setup: Setup) {
  tab.type("Tempo", "{setup.tempo}")
  tab.type("Voices enter", "{setup.gap}")
  tab.type("Scale", setup.scale.label)
  for voice in followers {
    transform = setup.transform(voice)
    tab.type("{voice.label}'s pitch", transform.shift.label)
    switch = in_row(voice.label, "Upside down")
    if tab.is_checked(switch) != transform.is_upside_down { tab.click(switch) }
  }
}

// In the order that Tab reaches them.
pub fn setup_controls() -> List<Text> {
  ["Tempo", "Voices enter", "Scale", "Metronome"]
    + ["Jay", "Martin", "Finch"].flat_map(bird => ["{bird}'s pitch", in_row(bird, "Upside down")])
}

// Returns what each of those controls shows.
pub fn settings(tab: BrowserTab) -> List<Text> {
  setup_controls().map(control => {
    is_switch = tab.attribute(control, "type") == "checkbox"
    if is_switch { "{tab.is_checked(control)}" } else { tab.value(control) }
  })
}

// Plays one of the computer's keys on each beat, for two thirds of it.
pub fn play(tab: BrowserTab, letters: Str) {
  for letter in letters.words() {
    tab.key_down(letter)
    wait(500ms)
    tab.key_up(letter)
    wait(beat - 500ms)
  }
}

// Returns the colors of do, re, mi, fa, sol, la and ti.
pub fn colors(tab: BrowserTab) -> Text { tab.texts(css(".key .color"))[3..10].join(" ") }

// Returns each warned key's name, its description for a screen reader, and the number on it.
pub fn warnings(tab: BrowserTab) -> List<Text> {
  var found = List<Text>()
  for number in 1..=11 {
    key = ".key:nth-child({number})"
    if tab.count(css("{key}.warned")) == 0 {
      expect tab.count(css("{key} .countdown")) == 0
      expect tab.texts(css("{key} .sr-only")).join("").is_empty()
      continue
    }

    name = tab.attribute(css(key), "aria-label") else panic("a key has a name")
    ids = tab.attribute(css(key), "aria-describedby") else panic("a key has a description")
    description = ids.words().list().flat_map(id => tab.texts(css("#{id}"))).join(", ")
    found.push("{name}: {description} ({tab.texts(css("{key} .countdown b")).join("")})")
  }

  found
}

// A note or its ring on the score, from the tick `start` to `end`, and `y` percent of the way down.
pub data Line { start: Int, end: Int, y: F64 }

pub fn line_at(tab: BrowserTab, selector: Str) -> Line {
  line = css(selector)
  [start, end] = ["x1", "x2"].filter_map(name => tab.attribute(line, name)?.to_int())
    else panic("a line has its ends")
  Line { start, end, y: tab.attribute(line, "y1")?.to_float() else panic("a line has its height") }
}

// These three see only the notes that are in view on the score.
pub fn notes_drawn(tab: BrowserTab, voice: Voice) -> List<Line> {
  List.filled_by(count_notes(tab, voice: voice), i => {
    line_at(tab, ".part.{voice.name} .note:nth-of-type({i + 1})")
  })
}

pub fn count_notes(tab: BrowserTab, voice: Voice = :player) -> Int {
  tab.count(css(".part.{voice.name} .note"))
}

pub fn count_all_notes(tab: BrowserTab) -> Int { tab.count(css(".note")) }

// Returns the beats that the score marks, counting from 1.
pub fn marked_beats(tab: BrowserTab) -> List<Int> {
  var beats = List<Int>()
  for number in 1..=tab.count(css(".clash")) {
    band = css(".clash:nth-of-type({number}) .band")
    [x, width] = ["x", "width"].filter_map(name => tab.attribute(band, name)?.to_int())
      else panic("a band has its place")
    for marked in x / 240..(x + width) / 240 { beats.push(marked + 1) }
  }

  beats
}

// Returns the harsh keys, from the lowest.
pub fn harsh_keys(tab: BrowserTab) -> Text {
  tab.texts(css("[data-color=harsh] .syllable")).join(" ")
}

pub fn caption(tab: BrowserTab) -> Text { tab.texts(css(".caption")).join("") }

// Returns what each notice that has an Undo says, from the newest.
pub fn offers(tab: BrowserTab) -> List<Text> {
  tab.texts(css(".toast"))
    .filter(text => text.contains(" Undo "))
    .map(text => "{text.cut_text(" Undo ").0}")
}

pub fn take_newest_offer(tab: BrowserTab) {
  tab.click(css(".toast:first-of-type button", text: "Undo"))
}

// The part of a kept round that the models read and write. It's kept apart from the page's `Kept`.
pub data Stored { round: Text, now: Int }
Stored is json.Json

pub fn stored_round(tab: BrowserTab, area: TabStorageArea, key: Str) -> Round? {
  link.from_text(json.decode<Stored>(try tab.stored(area, key)).round)
}

// A tab is hidden as it unloads, and by then it couldn't reach the fake speaker.
pub fn close(tab: BrowserTab) {
  tab.hide()
  tab.close()
}
