// Offers back a round that has been taken off the page.
import widgets/toasts
import ./performance { Performance }
import ./session
import ./sharing

// Each round has an offer of its own, so clearing one never withdraws another's.
pub action offer(cleared: Performance) {
  overlap if running

  count = cleared.round.melody.presses.size
  if count == 0 { return }
  if await toasts.show_with_button(
    "A round of {count.with_noun("note", "notes")} is cleared.",
    "Undo",
  ) {
    session.restore(cleared)
    sharing.forget_link()
  }
}
