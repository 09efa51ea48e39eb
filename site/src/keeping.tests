import test_tabs { BrowserTab, css, open_blank_tab, wait }
import ./ear { SilentSpeaker, pitches }
import ./player {
  Line, beat, caption, close, count_notes, friends_link, notes_drawn, offers, open_page, play,
  take_newest_offer,
}
import ./setup { Voice }
import ./speaker { Speaker }

with test_tabs

// This uses the real speaker. A reload hushes it, and a page that's unloading can't reach a fake.
test "a round outlasts a reload" {
  tab = open_page()
  play(tab, "f g h")
  tab.reload()
  expect caption(tab) == "Paused." and count_notes(tab) == 3
}

test "a link that's opened over a round can be undone" with Speaker = SilentSpeaker {} {
  tab = open_page()
  play(tab, "f g h")
  tab.visit(friends_link)
  tab.click("Undo")
  expect caption(tab) == "Paused." and count_notes(tab) == 3
  expect tab.address() == "/"
}

test "Start over can be undone after a stray key, and so can the Undo"
    with Speaker = SilentSpeaker {} {
  tab = open_page()
  play(tab, "f g h")
  tab.click("Start over")
  play(tab, "k")
  tab.click("Undo")
  expect count_notes(tab) == 3
  tab.click("Undo")
  expect count_notes(tab) == 1
}

type Stage = holding_a_key | paused | offered_an_ending | finished | listening

fn play_until(tab: BrowserTab, stage: Stage) {
  tab.type("Voices enter", "1")
  tab.type("Jay's pitch", "A fifth higher")
  play(tab, "f g k")
  match stage {
    :holding_a_key => tab.key_down("h")
    :paused => tab.click("Pause")
    else => tab.click("Finish")
  }

  if stage is :finished | :listening { wait(beat * 20) }
  if stage == :listening { tab.click("Listen") }
  wait(beat * 2)
}

// Returns every voice's notes as they're drawn, the present moment, and what can be done next.
fn round_shown(tab: BrowserTab) -> (List<List<Line>>, Text?, List<Text>) {
  (
    Voice.all.map(voice => notes_drawn(tab, voice)),
    tab.attribute(css(".notes"), "viewBox"),
    tab.texts(css(".phrase, .amount, .buttons button:not(.pause)")),
  )
}

type Mishap =
  | reload
  | close
  | close_and_open_a_link
  | play_in_another_tab
  | open_a_link
  | start_over_and_play
  | start_over_and_hear_the_example

// Returns the tab that should then have the round.
fn recover_from(tab: BrowserTab, mishap: Mishap) -> BrowserTab {
  match mishap {
    :reload => tab.reload()
    :close | :close_and_open_a_link => {
      tab.close()
      if mishap == :close_and_open_a_link {
        other = open_page(address: friends_link)
        wait(6s)
        clear_the_page(other)
        other.close()
      }

      return open_page()
    }
    :play_in_another_tab => {
      other = open_page()
      clear_the_page(other)
      play(other, "l")
      other.hide()
      tab.reload()
    }
    :open_a_link => {
      tab.visit(friends_link)
      tab.click("Undo")
    }
    :start_over_and_play | :start_over_and_hear_the_example => {
      clear_the_page(tab)
      if mishap == :start_over_and_play { play(tab, "l") } else { tab.click("Hear an example") }
      tab.click("Undo")
    }
  }

  tab
}

fn clear_the_page(tab: BrowserTab) {
  for label in ["Keep playing", "Skip to the end", "New round", "Start over"] {
    if tab.is_visible(label) { tab.click(label) }
  }
}

test "at any stage, whatever takes her round off the page, she can have it back as it was"
    with Speaker = SilentSpeaker {} {
  set_time_limit(300s)
  stage = Stage.all[each(0..Stage.all.size)]
  mishap = Mishap.all[each(0..Mishap.all.size)]
  has_start_over = stage is not :offered_an_ending | :listening
  if mishap is :start_over_and_play | :start_over_and_hear_the_example and not has_start_over {
    return
  }

  tab = open_page()
  play_until(tab, stage)

  // A tab is hidden as it unloads, and by then it couldn't reach the fake speaker.
  if mishap is :reload | :close | :close_and_open_a_link | :play_in_another_tab { tab.hide() }
  before = round_shown(tab)
  expect round_shown(recover_from(tab, mishap)) == before
}

test "a round that was cleared stays cleared, unless that's undone"
    with Speaker = SilentSpeaker {} {
  tab = open_page()
  play(tab, "f g h")
  wait(6s)
  tab.click("Start over")
  is_undone = each(false, true)
  if is_undone { tab.click("Undo") }
  tab.reload()
  for it in [tab, open_page()] { expect it.is_enabled("Finish") == is_undone }
}

test "a new tab gets the round that was played last, even if its tab gave no warning"
    with Speaker = SilentSpeaker {} {
  older = open_page()
  play(older, "f")
  older.hide()
  newer = open_page()
  play(newer, "g h")
  newer.click("Pause")
  wait(5s)
  older.show()
  older.click("Start over")
  expect count_notes(open_page()) == 3
}

test "if the browser can't keep the round, the page says so once, and plays on"
    with Speaker = SilentSpeaker {} {
  tab = open_page()
  tab.set_storage_full(true)
  play(tab, "f")
  wait(5s)
  expect tab.is_visible("Your changes couldn't be saved on this device.")
  tab.click("Dismiss")
  wait(11s)
  expect not tab.is_visible("Your changes couldn't be saved on this device.")
  expect pitches(:finch) == [72]
}

test "a round that this tab never showed is offered back when a new one takes its place"
    with Speaker = SilentSpeaker {} {
  first = open_page()
  play(first, "f g h")
  first.click("Pause")
  hers = round_shown(first)
  close(first)

  tab = open_page(address: friends_link)
  tab.click("New round")
  play(tab, "k")
  expect offers(tab)
    == ["Your earlier round of 3 notes is replaced.", "A round of 4 notes is cleared."]
  if each(true, false) {
    take_newest_offer(tab)
    expect round_shown(tab) == hers and round_shown(open_page()) == hers
  } else {
    tab.click("Pause")
    wait(10s)
    expect offers(tab).is_empty() and count_notes(open_page()) == 1
  }
}

test "a friend's round that Undo brings back doesn't become the kept one"
    with Speaker = SilentSpeaker {} {
  first = open_page()
  play(first, "f g h")
  first.click("Pause")
  hers = round_shown(first)
  close(first)

  tab = open_page(address: friends_link)
  friends = round_shown(tab)
  tab.click("New round")
  tab.click("Undo")
  expect round_shown(tab) == friends and round_shown(open_page()) == hers
}

test "listening to an older round leaves the newer one kept" with Speaker = SilentSpeaker {} {
  older = open_page()
  play_until(older, :finished)
  newer = open_page()
  newer.click("New round")
  play(newer, "l l l l")
  newer.click("Pause")
  close(newer)
  older.click("Listen")
  wait(beat)
  close(older)
  expect count_notes(open_page()) == 4
}

// A frozen tab runs no timers, and isn't told what's stored. So the other tab is in a browser of
// its own, and has to be quick.
fn play_five_notes_while_frozen(frozen: BrowserTab) {
  other = open_blank_tab(browser: "meanwhile")
  other.store(:local, "latest round", frozen.stored(:local, "latest round"))
  other.visit("/")
  other.click("Start over")
  for _ in 0..5 { other.press("l") }
  other.click("Pause")
  other.hide()
  frozen.store(:local, "latest round", other.stored(:local, "latest round"), is_heard: false)
  other.close()
}

test "a tab that was frozen in mid-round leaves the newer one kept, or offers it back"
    with Speaker = SilentSpeaker {} {
  tab = open_page()
  play(tab, "f g h")
  wait(3s)

  // It may be frozen before it has heard that it's hidden.
  if each(false, true) { tab.hide() }
  play_five_notes_while_frozen(tab)
  tab.hide()
  wait(6s)
  tab.show()
  match each("look", "start over", "play") {
    "start over" => tab.click("Start over")
    "play" => {
      play(tab, "k")
      expect offers(tab) == ["Your earlier round of 5 notes is replaced."]
      take_newest_offer(tab)
    }
    else => {}
  }

  close(tab)
  expect count_notes(open_page()) == 5
}

// A tab that's left open has had no more warning than one that crashed.
test "a round that Undo brings back is kept at once" with Speaker = SilentSpeaker {} {
  tab = open_page()
  play(tab, "f g h")
  tab.click("Pause")
  wait(6s)
  tab.click("Start over")
  tab.click("Undo")
  wait(500ms)
  expect caption(open_page()) == "Paused." and count_notes(open_page()) == 3
}

test "a broken link leaves her round on the page, and both have a notice"
    with Speaker = SilentSpeaker {} {
  first = open_page()
  play(first, "f g h")
  close(first)
  tab = open_page(address: friends_link[..30])
  expect count_notes(tab) == 3
  expect tab.texts(css(".toast")).map(text => text.contains("couldn't be read")) == [false, true]
}
