import test_tabs { BrowserTab, css, wait }
import ./ear { SilentSpeaker, pitches }
import ./player { beat, caption, open_page, play }
import ./speaker { Speaker }

with test_tabs

const friends_link = "/#round=80-1-1-8-16-0_8-0-220-6-20-220_2-6-4"

// This uses the real speaker. A reload hushes it, and a page that's unloading can't reach a fake.
test "a round outlasts a reload" {
  tab = open_page()
  play(tab, "f g h")
  tab.reload()
  expect caption(tab) == "Paused." and tab.count(css(".player .note")) == 3
}

test "a link that's opened over a round can be undone" with Speaker = SilentSpeaker {} {
  tab = open_page()
  play(tab, "f g h")
  tab.visit(friends_link)
  tab.click("Undo")
  expect caption(tab) == "Paused." and tab.count(css(".player .note")) == 3
  expect tab.address() == "/"
}

test "Start over can be undone after a stray key, and so can the Undo"
    with Speaker = SilentSpeaker {} {
  tab = open_page()
  play(tab, "f g h")
  tab.click("Start over")
  play(tab, "k")
  tab.click("Undo")
  expect tab.count(css(".player .note")) == 3
  tab.click("Undo")
  expect tab.count(css(".player .note")) == 1
}

type Stage = holding_a_key | paused | offered_an_ending | finished | listening

fn play_until(tab: BrowserTab, stage: Stage) {
  tab.type("Voices enter", "1")
  tab.type("Jay's pitch", "A fifth higher")
  play(tab, "f g k")
  match stage {
    :holding_a_key => tab.key_down("h")
    :paused => tab.click("Pause")
    else => tab.click("Finish")
  }

  if stage is :finished | :listening { wait(beat * 20) }
  if stage == :listening { tab.click("Listen") }
  wait(beat * 2)
}

// Returns every voice's notes as they're drawn, the present moment, and what can be done next.
fn round_shown(tab: BrowserTab) -> List<Text> {
  var shown = tab.texts(css(".phrase, .amount, .buttons button:not(.pause)"))
  for voice in ["player", "jay", "martin", "finch"] {
    for number in 1..=tab.count(css(".{voice} .note")) {
      note = css(".{voice} .note:nth-of-type({number})")
      for name in ["x1", "x2", "y1"] { shown.push(tab.attribute(note, name) else "") }
    }
  }

  shown + [tab.attribute(css(".notes"), "viewBox") else ""]
}

type Mishap =
  | reload
  | close
  | close_and_open_a_link
  | play_in_another_tab
  | open_a_link
  | start_over_and_play
  | start_over_and_hear_the_example

// Returns the tab that should then have the round.
fn recover_from(tab: BrowserTab, mishap: Mishap) -> BrowserTab {
  match mishap {
    :reload => tab.reload()
    :close | :close_and_open_a_link => {
      tab.close()
      if mishap == :close_and_open_a_link {
        other = open_page(address: friends_link)
        wait(6s)
        start_over(other)
        other.close()
      }

      return open_page()
    }
    :play_in_another_tab => {
      other = open_page()
      start_over(other)
      play(other, "l")
      other.hide()
      tab.reload()
    }
    :open_a_link => {
      tab.visit(friends_link)
      tab.click("Undo")
    }
    :start_over_and_play | :start_over_and_hear_the_example => {
      start_over(tab)
      if mishap == :start_over_and_play { play(tab, "l") } else { tab.click("Hear an example") }
      tab.click("Undo")
    }
  }

  tab
}

fn start_over(tab: BrowserTab) {
  for label in ["Keep playing", "Skip to the end", "New round", "Start over"] {
    if tab.is_visible(label) { tab.click(label) }
  }
}

test "at any stage, whatever takes her round off the page, she can have it back as it was"
    with Speaker = SilentSpeaker {} {
  set_time_limit(300s)
  stage = Stage.all[each(0..Stage.all.size)]
  mishap = Mishap.all[each(0..Mishap.all.size)]
  has_start_over = stage is not :offered_an_ending | :listening
  if mishap is :start_over_and_play | :start_over_and_hear_the_example and not has_start_over {
    return
  }

  tab = open_page()
  play_until(tab, stage)

  // A tab is hidden as it unloads, and by then it couldn't reach the fake speaker.
  if mishap is :reload | :close | :close_and_open_a_link | :play_in_another_tab { tab.hide() }
  before = round_shown(tab)
  expect round_shown(recover_from(tab, mishap)) == before
}

test "a round that was cleared stays cleared, unless that's undone"
    with Speaker = SilentSpeaker {} {
  tab = open_page()
  play(tab, "f g h")
  wait(6s)
  tab.click("Start over")
  is_undone = each(false, true)
  if is_undone { tab.click("Undo") }
  tab.reload()
  for it in [tab, open_page()] { expect it.is_enabled("Finish") == is_undone }
}

test "a new tab gets the round that was played last, even if its tab gave no warning"
    with Speaker = SilentSpeaker {} {
  older = open_page()
  play(older, "f")
  older.hide()
  newer = open_page()
  play(newer, "g h")
  newer.click("Pause")
  wait(5s)
  older.show()
  older.click("Start over")
  expect open_page().count(css(".player .note")) == 3
}

test "if the browser can't keep the round, the page says so once, and plays on"
    with Speaker = SilentSpeaker {} {
  tab = open_page()
  tab.set_storage_full(true)
  play(tab, "f")
  wait(5s)
  expect tab.is_visible("Your changes couldn't be saved on this device.")
  tab.click("Dismiss")
  wait(11s)
  expect not tab.is_visible("Your changes couldn't be saved on this device.")
  expect pitches(:finch) == [72]
}
