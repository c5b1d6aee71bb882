// The link to this player's ruler.
import browser
import router
import widgets/toasts
import ./names { first_name }
import ./pacing { Pacing }
import ./player
import ./sharing

pub view SendRuler() {
  var page_address = "{window.origin}{router.url}"
  live name = names.for_link(player.name)
  live link = sharing.link_to(Pacing.yours(player.fitted).named(@name), @page_address)

  action copy_link() {
    skip if running

    if await Clipboard.write(@link) {
      toasts.show("Link copied", kind: :success)
    } else {
      toasts.show(
        "This browser wouldn't copy it. Select the link and copy it yourself.",
        kind: :error,
      )
    }
  }

  <form class="plate stack" on.submit={copy_link()}>
    <h3>"Send your ruler"</h3>
    <p class="caption">
      if @name.is_empty() {
        "It goes with no name, unless you rename {first_name}."
      } else {
        "It goes with your name, {@name}."
      }
    </p>
    <label>"Your link" <input readonly value={@link}/></label>
    <button class="primary">"Copy link"</button>
  </form>
}
