// Draws endings that Take back withdraws, and compares the caption with judge.tests from then on.
import json
import random
import test_tabs { BrowserTab, css, open_blank_tab, wait }
import ./ear { SilentSpeaker }
import ./judge { clashing, spares_the_phrase }
import ./leftovers { Leftovers }
import ./link
import ./melody { Melody, Press }
import ./performance { Performance }
import ./player { Stored, beat, caption, play, stored_round }
import ./round { Round }
import ./search { find_ending }
import ./setup { Setup, Shift, Transform }
import ./speaker { Speaker }

with test_tabs, Speaker = SilentSpeaker {}

// Returns the starts of the phrase's notes that stay, if going from one round to the next withdrew
// it.
fn left_behind(before: Round, after: Round, now: Int) -> List<Int> {
  ending = before.ending else return []
  if after.ending == ending { return [] }
  before.melody.presses.map(press => press.start).filter(start => ending.start() <= start < now)
}

fn will_clash(round: Round, starts: [Int], now: Int) -> Bool {
  for at in now / 240..now / 240 + 45 {
    notes = clashing(round.setup, round.melody.presses, round.ending?.last_beat(), at)
    if notes.any(((_, press)) => starts.has(press.start)) { return true }
  }

  false
}

// Returns a round in the middle of an ending that needs her last note.
fn draw(edit dice: random.Rng, leaves_a_clash: Bool, has_another: Bool) -> Stored {
  loop {
    birds = List.filled_by(3, _ => {
      Transform { shift: Shift.all[dice.below(9)], is_upside_down: dice.below(2) == 0 }
    })

    setup = Setup { gap: 3 + dice.below(6), jay: birds[0], martin: birds[1], finch: birds[2] }
    var melody = Melody()
    for i in 0..2 + dice.below(8) {
      melody.play(Press { key: dice.below(8), start: i * 240, end: i * 240 + 160 })
    }

    var round = Round(setup, melody: melody)
    ending = find_ending(round, melody.end()) else continue
    expect round.end_with(ending)
    now = ending.start() + dice.below(ending.phrase.size * 240)
    var performance = Performance.left_at(round, now, false, Leftovers {})
    performance.take_back()
    starts = left_behind(round, performance.round, now)
    if not starts.is_empty()
        and will_clash(performance.round, starts, now) == leaves_a_clash
        and (performance.round.ending is not none) == has_another {
      return Stored { round: link.to_text(round), now }
    }
  }
}

fn round_in(tab: BrowserTab) -> Round {
  stored_round(tab, :session, "round") else panic("the round is kept, and can be read")
}

type Move = take_back | pause_or_resume | reload | keep_playing | play | arrange | finish | listen

fn make(tab: BrowserTab, move: Move, shift: Shift) {
  match move {
    :take_back => tab.press("backspace")
    :pause_or_resume => tab.click(css(".pause"))
    :reload => {
      tab.hide()
      tab.reload()
      tab.show()
    }
    :keep_playing => tab.press("escape")
    :play => play(tab, "f")
    :arrange => if tab.is_enabled("Tempo") { tab.type("Martin's pitch", shift.label) }
    :finish => if tab.is_enabled("Finish") { tab.click("Finish") }
    :listen => {
      if tab.is_visible("Resume") { tab.click("Resume") }
      wait(beat * 4)
    }
  }
}

test "whatever she does next, she's told of each clash that a withdrawn phrase leaves, and no other" {
  set_time_limit(180s)
  number = each(0..16)
  var dice = random.new(u64(number))
  tab = open_blank_tab()
  tab.store(:local, "latest round", json.encode(draw(edit dice, number % 4 > 0, number < 8)))
  tab.visit("/")
  tab.set_frame_rate(4)
  var starts = List<Int>()
  for move in [Move.take_back] + List.filled_by(16, _ => Move.all[dice.below(Move.all.size)]) {
    before = round_in(tab)
    make(tab, move, Shift.all[dice.below(9)])
    if tab.is_visible("New round") { return }
    round = round_in(tab)
    now = tab.attribute(css(".now"), "x1")?.to_int() else panic("the score shows the moment")
    if move == :take_back { starts.append(left_behind(before, round, now)) }
    is_rough = round.ending is some(ending)
      and not spares_the_phrase(
        round.setup,
        round.melody.presses,
        ending.first_beat,
        ending.last_beat(),
      )
    expect caption(tab).contains("the birds will clash")
      == (is_rough or will_clash(round, starts, now))
  }
}
