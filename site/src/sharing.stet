// Gives a finished round away as a link, and reads one that has come that way.
import browser
import icons { Icon }
import router
import widgets/toasts
import ./link
import ./round { Round }
import ./session

// The round is in the address's fragment, which a browser never sends to a server.
const prefix = "round="

pub live fragment = router.fragment()

// A link that can't be read counts too, though it has no round.
pub live has_link = @fragment.starts_with(prefix)
pub live linked_round = round_in(@fragment)

fn round_in(text: Str) -> Round? { link.decode(try text.strip_prefix(prefix)) }

// Takes a link out of the address, where a reload would open it again.
pub fn drop_link() {
  if @has_link { router.replace("/") }
}

fn copy_link() {
  text = link.encode(session.performance.round) else return
  if await Clipboard.write("{window.location.origin}/#{prefix}{text}") {
    toasts.show("A link to this round is copied.", kind: :success)
  } else {
    toasts.show("This browser wouldn't copy the link.", kind: :error)
  }
}

pub view CopyLinkButton() {
  <button class="ghost" on.click={await copy_link()}><Icon name={icons.link}/>"Copy link"</button>
}
