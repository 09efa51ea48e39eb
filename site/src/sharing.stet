// Gives a finished round away as a link, and opens one that has come that way.
import browser
import icons { Icon }
import router
import widgets/toasts
import ./keeping
import ./link
import ./performance { Performance }
import ./round { Round }
import ./session

// The round is in the address's fragment, which a browser never sends to a server.
const prefix = "round="

live fragment = router.fragment()
pub live linked_round = round_in(@fragment)

fn round_in(text: Str) -> Round? { link.decode(try text.strip_prefix(prefix)) }

task open_link {
  restart on @fragment

  if @linked_round is some(round) {
    keeping.keep_progress()
    session.restore(Performance(round))
    session.skip_to_end()
    toasts.show("This link holds a round. Press Listen to hear it.")
  } else if @fragment.starts_with(prefix) {
    toasts.show(
      "The round in this link couldn't be read. It may have been cut short.",
      kind: :error,
    )
  }
}

// Without this, a reload would bring back a round that has been cleared.
pub fn forget_link() {
  if @fragment.starts_with(prefix) { router.replace("/") }
}

fn copy_link() {
  text = link.encode(session.performance.round) else return
  if await Clipboard.write("{window.location.origin}/#{prefix}{text}") {
    toasts.show("A link to this round is copied.", kind: :success)
  } else {
    toasts.show("This browser wouldn't copy the link.", kind: :error)
  }
}

pub view CopyLinkButton() {
  <button class="ghost" on.click={await copy_link()}><Icon name={icons.link}/>"Copy link"</button>
}
