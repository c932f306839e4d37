// The round's link, for its golfers to pass around.
import browser { window }
import icons { Icon }
import widgets/toasts

pub view ShareLink(round_id: Text) {
  var link = ""

  task find_link { @link = "{window.origin}/join/{round_id}" }

  <div class="card stack">
    <h2>"Invite your group"</h2>
    <p class="muted">"Anyone with this link can ask to play. The organizer lets them in."</p>
    <input aria-label="The round's link" readonly value={@link}/>
    <button
      on.click={
        if await Clipboard.write(@link) {
          toasts.show("Link copied", kind: :success)
        } else {
          toasts.show("Select the link and copy it by hand.", kind: :warning)
        }
      }
    >
      <Icon name={icons.link}/>"Copy link"
    </button>
  </div>
}
