// Getting a friend's link into the address, where it stays, and announcing one that's there.
import router
import ./choosers
import ./everyone
import ./pacing { Pacing }
import ./sharing

// This is outside the view, so that it outlasts a visit to another screen.
var pasted = ""

pub view Invitation() {
  if everyone.linked is some(friend) {
    <p class="alert">
      "{friend.name} sent you a ruler. Under Friend, it goes beside the one that you make here."
    </p>
  } else if router.query("name") is not none or router.query("marks") is not none {
    <p class="alert warning">
      "The ruler in this link is damaged. Ask your friend to send it again."
    </p>
  }
}

pub view ReceiveRuler() {
  var refused: Text? = none

  // The last friend's ruler is only in the address, so Back has to lead to it.
  fn receive(sent: Pacing) {
    router.push(sharing.query_for(sent))
    choosers.reset()
    @refused = none
    choosers.scroll_into_view()
  }

  fn read_pasted() {
    if sharing.read_pasted(@pasted) is some(sent) {
      receive(sent)
      @pasted = ""
    } else {
      @refused = @pasted
    }
  }

  <form class="plate stack" on.submit={read_pasted()}>
    <h3>"See a friend's"</h3>
    <label>"Their link" <input placeholder="Paste it here" value={edit @pasted}/></label>
    if @refused == @pasted {
      <p class="danger" role="alert">"That isn't a whole link to a ruler."</p>
    }
    <button>"Compare"</button>
    <p class="caption">
      "Nobody about? The tinker who bought the kettle has a ruler that we made up for him."
    </p>
    <button type="button" on.click={receive(Pacing.tinker())}>"Compare with the tinker"</button>
  </form>
}
