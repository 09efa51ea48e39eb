// Offers back a round that has been taken off the page, or is no longer the kept one.
import widgets/toasts
import ./keeping
import ./performance { Performance }
import ./session
import ./sharing

// Each round has an offer of its own, so clearing one never withdraws another's.
pub action offer(cleared: Performance, is_from_page: Bool = true) {
  overlap if running

  count = cleared.round.melody.presses.size
  if count == 0 { return }
  notes = count.with_noun("note", "notes")
  notice = if is_from_page {
    "A round of {notes} is cleared."
  } else {
    "Your earlier round of {notes} is replaced."
  }

  if await toasts.show_with_button(notice, "Undo") {
    session.restore(cleared)
    keeping.keep_change()
    sharing.forget_link()
  }
}
