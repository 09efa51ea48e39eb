// Decides when her round is kept in the browser, forgotten or offered back:
//
// - A change makes the round on the page the kept one, and so does Undo.
// - Its progress is saved too, but never over a round that another tab has kept since.
// - Start over forgets it.
// - A round is offered back when another takes its place, on the page or as the kept one.
import storage
import widgets/toasts
import ./kept { Kept, nothing }
import ./performance { Performance }
import ./pitch { Key }
import ./preferences
import ./round { Round }
import ./session { Change }
import ./sharing

// A reload brings back the tab's own round, and a new tab gets whichever she changed last.
live own_slot = storage.slot("round", nothing, area: :session)
live latest_slot = storage.slot("latest round", nothing)

// The copy of this page's round that the tab last read from a slot, or wrote to the latest one.
// Every tab writes to that slot, so other music there means that another round has been kept since.
var last_copy = nothing

pub fn change_round(change: Change) {
  if session.make(change) { make_it_the_kept_one() }
}

// A key that another has taken over from has nothing left to release.
pub fn release(key: Key) {
  if session.performance.held_key() != key { return }
  session.let_go()
  save_progress()
}

pub fn start_over() {
  // This comes first, since only the round that's on the page can be forgotten.
  forget()
  replace_round(Performance(Round(preferences.last_setup)))
  session.wait_for_first_key()
  sharing.drop_link()
}

pub fn play_example(take round: Round) {
  replace_round(Performance(round))
  session.play_from_start()
}

fn undo(take lost: Performance) {
  replace_round(lost)
  make_it_the_kept_one()
  sharing.drop_link()
}

fn replace_round(take other: Performance) {
  // The pause ends a held note, so the round is offered back as she last heard it.
  session.pause()
  if other.round != session.performance.round { offer_back(session.performance, :cleared) }

  // What she plays next is a new round, and no later copy of the one that has gone.
  if not other.is_her_own { @last_copy = nothing }
  session.restore(other)
}

// A round is cleared from the page, or replaced as the kept one, even if this tab never showed it.
type Loss = cleared | replaced

// Each round has an offer of its own, so clearing one never withdraws another's.
action offer_back(lost: Performance, loss: Loss) {
  overlap if running

  count = lost.round.melody.presses.size
  if count == 0 { return }
  notes = count.with_noun("note", "notes")
  notice = match loss {
    :cleared => "A round of {notes} is cleared."
    :replaced => "Your earlier round of {notes} is replaced."
  }

  if await toasts.show_with_button(notice, "Undo") { undo(lost) }
}

// Nothing else may put her round in the place of another that's kept.
fn make_it_the_kept_one() {
  hers = Kept.of(session.performance) else return
  earlier = latest()
  is_another = not earlier.has_same_music(@last_copy) and not earlier.has_same_music(hers)
  @own_slot.set(hers)
  set_latest(hers)
  if is_another and not @latest_slot.has_failed and earlier.performance() is some(lost) {
    offer_back(lost, :replaced)
  }
}

// Notes how far the round has got, and how long its last note was held.
fn save_progress() {
  hers = Kept.of(session.performance) else return
  if hers == @own_slot.value { return }
  @own_slot.set(hers)
  if is_still_the_kept_one() { set_latest(hers) }
}

// Empties the slots that have her round, or a reload or a new tab would bring it back.
fn forget() {
  if not session.performance.is_her_own { return }
  if is_still_the_kept_one() { set_latest(nothing) }
  @own_slot.set(nothing)
}

fn is_still_the_kept_one() -> Bool { latest().has_same_music(@last_copy) }

// A tab that was frozen hasn't heard what the others have stored.
fn latest() -> Kept {
  @latest_slot.read_again()
  @latest_slot.value
}

fn set_latest(hers: Kept) {
  @latest_slot.set(hers)
  if not @latest_slot.has_failed { @last_copy = hers }
}

task open_link {
  restart on sharing.fragment

  if sharing.linked_round is some(round) {
    save_progress()
    replace_round(Performance(round))
    session.skip_to_end()
    toasts.show("This link holds a round. Press Listen to hear it.")
  } else if sharing.has_link {
    toasts.show(
      "The round in this link couldn't be read. It may have been cut short.",
      kind: :error,
    )
  }
}

task bring_back {
  if sharing.linked_round is not none { return }
  hers = @own_slot.found else @latest_slot.value
  performance = hers.performance() else return
  @own_slot.set(hers)
  @last_copy = hers
  replace_round(performance)
  toasts.show("Here's your round, as you left it.")
}

// The browser may freeze or discard a hidden tab at once.
task save_on_looking_away {
  loop {
    await Window.wait_for(["blur", "visibilitychange"])
    session.look_away()
    save_progress()
  }
}

task save_on_leaving {
  loop {
    await Window.wait_for(["pagehide"])
    save_progress()
  }
}

// A tab that crashes gives no warning.
task save_regularly {
  loop {
    await sleep(5s)
    save_progress()
  }
}
