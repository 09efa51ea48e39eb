// Keeps the player's round in the browser, so that it outlasts a reload or a closed tab.
import json { Json }
import storage
import widgets/toasts
import ./link
import ./performance { Performance }
import ./session
import ./sharing
import ./undo

// `round` is written as it is in a link, and is empty if there's none.
data Kept {
  round: Text = "",
  now: Size = 0,
  is_replay: Bool = false,
  withdrawn_from: Int? = none,
  leftovers: List<Int>? = none,
}

Kept is Json

// A reload brings back the tab's own round, and a new tab gets whichever she changed last.
live own_slot = storage.slot("round", Kept {}, area: :session)
live latest_slot = storage.slot("latest round", Kept {})

// The round that's on the page, as this tab last found it or left it in the latest slot. If that
// slot holds anything else, it's a different round.
var known_as = ""

fn on_the_page() -> Kept? {
  performance = session.performance
  if not performance.is_her_own { return none }
  Kept {
    round: link.to_text(performance.round),
    now: performance.now,
    is_replay: performance.is_replay,
    withdrawn_from: performance.withdrawn_from,
    leftovers: performance.leftovers,
  }
}

fn Kept.performance(self) -> Performance? {
  round = try link.from_text(@round)

  // An older version of the page kept no list of leftovers.
  leftovers = @leftovers else round.starts_from(@withdrawn_from else Int.max_value())
  Performance.left_at(round, @now, @is_replay, @withdrawn_from, leftovers: leftovers)
}

// A tab that was frozen hasn't heard what the others have stored.
fn latest() -> Kept {
  @latest_slot.read_again()
  @latest_slot.value
}

fn set_latest(kept: Kept) {
  @latest_slot.set(kept)
  if not @latest_slot.has_failed { @known_as = kept.round }
}

// She has changed the round on the page or brought it back, which makes it the kept one. Nothing
// else may put it in another's place.
pub fn keep_change() {
  kept = on_the_page() else return
  replaced = latest()
  is_different = replaced.round != @known_as and replaced.round != kept.round
  @own_slot.set(kept)
  set_latest(kept)
  if is_different and not @latest_slot.has_failed and replaced.performance() is some(earlier) {
    undo.offer(earlier, is_from_page: false)
  }
}

// Notes how far the round has got, and how long its last note was held.
pub fn keep_progress() {
  kept = on_the_page() else return
  if kept == @own_slot.value { return }
  @own_slot.set(kept)
  if latest().round == @known_as { set_latest(kept) }
}

// Her round has left the page, so what she plays next is a different one.
pub fn part_with_round() { @known_as = "" }

// Without this, a reload would bring back a round that has been cleared.
pub fn forget() {
  if not session.performance.is_her_own { return }
  if latest().round == @known_as { set_latest(Kept {}) }
  @own_slot.set(Kept {})
}

task bring_back {
  if sharing.linked_round is not none { return }
  kept = @own_slot.found else @latest_slot.value
  performance = kept.performance() else return
  @own_slot.set(kept)
  @known_as = kept.round
  session.restore(performance)
  toasts.show("Here's your round, as you left it.")
}

task keep_on_leaving {
  loop {
    await Window.wait_for(["pagehide"])
    keep_progress()
  }
}

// A tab that crashes gives no warning.
task keep_regularly {
  loop {
    await sleep(5s)
    keep_progress()
  }
}
