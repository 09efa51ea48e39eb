// Keeps the player's round in the browser, so that it outlasts a reload or a closed tab.
import json { Json }
import storage
import widgets/toasts
import ./link
import ./performance { Performance }
import ./session
import ./sharing

// `round` is written as it is in a link, and is empty if there's none.
data Kept { round: Text = "", now: Size = 0, is_replay: Bool = false, withdrawn_from: Int? = none }
Kept is Json

// A reload brings back the tab's own round, and a new tab gets whichever was played last.
live own_slot = storage.slot("round", Kept {}, area: :session)
live latest_slot = storage.slot("latest round", Kept {})

pub fn keep() {
  performance = session.performance
  if not performance.is_her_own { return }
  kept = Kept {
    round: link.to_text(performance.round),
    now: performance.now,
    is_replay: performance.is_replay,
    withdrawn_from: performance.withdrawn_from,
  }

  // A tab that has only been looked at mustn't replace a round that was played since.
  if kept == @own_slot.value { return }
  @own_slot.set(kept)
  @latest_slot.set(kept)
}

// Without this, a reload would bring back a round that has been cleared.
pub fn forget() {
  if not session.performance.is_her_own { return }
  if @latest_slot.value == @own_slot.value { @latest_slot.set(Kept {}) }
  @own_slot.set(Kept {})
}

task bring_back {
  if sharing.linked_round is not none { return }
  kept = @own_slot.found else @latest_slot.value
  round = link.from_text(kept.round) else return
  @own_slot.set(kept)
  session.restore(Performance.left_at(round, kept.now, kept.is_replay, kept.withdrawn_from))
  toasts.show("Here's your round, as you left it.")
}

task keep_on_leaving {
  loop {
    await Window.wait_for(["visibilitychange", "pagehide"])
    keep()
  }
}

// A tab that crashes gives no warning.
task keep_regularly {
  loop {
    await sleep(5s)
    keep()
  }
}
