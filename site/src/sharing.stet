// Sending a charter as a link, and opening one that has been sent.
import browser
import icons { Icon }
import router
import widgets/dialog
import widgets/toasts
import ./leg { Leg }
import ./link
import ./office
import ./puzzle { Proposal }

var shown_link: Text? = none
var notice = ""

action share(proposal: Proposal) {
  restart if running

  path = router.url.cut('#').0.cut('?').0
  address = "{window.origin}{path}#{link.write(proposal)}"
  @shown_link = address
  @notice = "Copying it…"
  @notice = if await Clipboard.write(address) {
    "The link has been copied."
  } else {
    "This browser wouldn't copy the link, so copy it from here."
  }
}

// A link stays in the address only while it's being checked, so that it's opened just once.
live arriving = link.read(router.fragment())

fn drop_link() { router.replace("/") }

task open_link {
  restart on router.fragment()

  if not link.is_attempted(router.fragment()) { return }
  proposal = @arriving else return refuse("This link isn't a whole charter.")
  office.leave()
  leg = await office.settle(proposal) catch refusal { return refuse(refusal.sentence) }
  office.open(leg)
  drop_link()
}

// The notice stays, since the link may have been opened in a tab that nobody is looking at yet.
fn refuse(sentence: Str) {
  toasts.show(sentence, kind: :error, duration: 0s)
  drop_link()
}

// A leg of the line has none.
pub view ShareButton(leg: Leg, ...button) {
  proposal = leg.charter else return

  <button class="ghost" on.click={share(proposal)} ...><Icon name={icons.share_2}/>"Share"</button>
}

pub view SharingDialogs() {
  if @shown_link is some(address) {
    <dialog.Dialog aria-labelledby="sharing" on.close={@shown_link = none}>
      <div class="sharing">
        <h2 id="sharing">"Send it to a friend"</h2>
        <p class="muted">
          "The link holds the puzzle and its name, but not your packing or your stars."
        </p>
        <textarea aria-label="The link" readonly value={address}></textarea>
        <p role="status">{@notice}</p>
        <button class="primary" autofocus on.click={@shown_link = none}>"Done"</button>
      </div>
    </dialog.Dialog>
  }
  if @arriving is some(proposal) {
    <dialog.AlertDialog aria-labelledby="arriving" on.close={drop_link()}>
      <div class="sharing">
        <h2 id="arriving"><bdi>{proposal.name}</bdi></h2>
        <p>"Working out its perfect…"</p>
        <button autofocus on.click={drop_link()}>"Stop"</button>
      </div>
    </dialog.AlertDialog>
  }
}
