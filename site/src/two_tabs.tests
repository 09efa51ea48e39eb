// Uses two tabs in any order, and compares the kept round and the offers of Undo with a model
// that's written from README.md.
import random
import test_tabs { BrowserTab, css, wait }
import ./ear { SilentSpeaker }
import ./player { caption, close, friends_link, offers, open_page, stored_round, take_newest_offer }
import ./speaker { Speaker }

with test_tabs, Speaker = SilentSpeaker {}

// `notes` has the milliseconds that each was held for, which no two share. `phrase` has the keys of
// the ending, and `home` is what the caption said of it.
data Tune {
  notes: List<Int>,
  tempo: Int,
  phrase: List<Text> = [],
  home: Text = "",
  is_hers: Bool = true,
}

fn Tune.size(self) -> Int { @notes.size + @phrase.size }

data Pane { tab: BrowserTab, shown: Tune? = none, offered: List<Tune> = [] }

// She's looking at `front`.
data Desk { front: Pane, back: Pane, kept: Tune? = none, length: Int = 70, tempo: Int = 160 }

type Move =
  | play
  | take_back
  | change_tempo
  | finish
  | keep_playing
  | listen
  | start_over
  | open_a_link
  | undo
  | switch_tabs
  | close_and_open

const odds: List<Move> = Move.all + [Move.play, :play, :undo, :undo, :switch_tabs, :switch_tabs]

fn Desk.offer(edit self, tune: Tune?) {
  if tune is some(lost) and lost.size() > 0 { @front.offered.push(lost) }
}

// The round on the page becomes the kept one. `before` is what the page had until now.
fn Desk.keep(edit self, before: Tune?) {
  if @kept != before and @kept != @front.shown { @offer(@kept) }
  @kept = @front.shown
}

fn Desk.change(edit self, changed: Tune) { @keep(replace(edit @front.shown, changed)) }

fn Desk.click_if_shown(self, label: Str) -> Bool {
  if not @front.tab.is_visible(label) or @front.tab.is_disabled(label) { return false }
  @front.tab.click(label)
  true
}

fn Desk.make(edit self, move: Move) {
  (tab, before) = (@front.tab, @front.shown)
  offered = replace(edit @front.offered, [])
  if move == :undo and offered.last() is some(restored) {
    take_newest_offer(tab)
    for _ in 1..offered.size { tab.click(css(".toast:last-of-type [aria-label=Dismiss]")) }
    @offer(before)
    @front.shown = restored
    if restored.is_hers { @keep(before) }
    return
  }

  for _ in 0..tab.count(css(".toast")) {
    tab.click(css(".toast:first-of-type [aria-label=Dismiss]"))
  }

  tune = before
    else Tune { notes: [], tempo: tab.value("Tempo").to_int() else panic("a tempo is a number") }
  match move {
    :play if tune.phrase.is_empty() => {
      @length += 5
      tab.key_down("f")
      wait(Duration.from_ms(@length))
      tab.key_up("f")
      @change(Tune { ..tune, notes: tune.notes + [@length] })
    }
    :take_back if tune.phrase.is_empty() and @click_if_shown("Take back") =>
      @change(Tune { ..tune, notes: tune.notes[..tune.notes.size - 1] })
    :change_tempo if tune.phrase.is_empty() and before is not none => {
      @tempo -= 1
      tab.type("Tempo", "{@tempo}")
      @change(Tune { ..tune, tempo: @tempo })
    }
    :finish if @click_if_shown("Finish") => {
      phrase =
        tab.texts(css(".phrase")).join("").words().map(word => "{word}").filter(word => word != "–")
      @change(Tune { ..tune, phrase, home: caption(tab) })
    }
    :keep_playing if @click_if_shown("Keep playing") =>
      @change(Tune { ..tune, phrase: [], home: "" })
    :listen => {
      _ = @click_if_shown("Resume") or @click_if_shown("Listen")
      wait(9s)
    }
    :start_over if @click_if_shown("Start over") or @click_if_shown("New round") => {
      @offer(before)
      if @kept == before { @kept = none }
      @front.shown = none
    }
    :open_a_link if tune.is_hers => {
      tab.visit(friends_link)
      tab.click(css(".toast:first-of-type [aria-label=Dismiss]"))
      @offer(before)
      @front.shown = Tune { notes: [1, 2], tempo: 80, phrase: ["me", "do"], is_hers: false }
    }
    :switch_tabs => {
      tab.hide()
      @front = replace(edit @back, @front)
      @front.tab.show()
    }
    :close_and_open => {
      close(tab)
      @front = Pane { tab: open_page(), shown: @kept }
    }
    else => {}
  }
}

// A crash could come at any moment, so this reads what's stored without warning either tab.
fn Desk.check(self) {
  stored = stored_round(@front.tab, :local, "latest round")
  expect stored.map(round => (round.melody.presses.size, Int(round.setup.tempo)))
    == @kept.map(tune => (tune.size(), tune.tempo))
  expect offers(@front.tab).map(offer => offer.words().list().filter_map(word => word.to_int())[0])
    == @front.offered.reversed().map(tune => tune.size())
}

test "the kept round is the one that she last changed, and none gives way without an Undo" {
  set_time_limit(180s)
  var dice = random.new(u64(each(0..8)))
  back = open_page()
  back.type("Tempo", "160")
  back.type("Voices enter", "1")
  back.hide()
  var desk = Desk { front: Pane { tab: open_page() }, back: Pane { tab: back } }
  for _ in 0..60 {
    desk.make(odds[dice.below(odds.size)])
    desk.check()
  }
}
