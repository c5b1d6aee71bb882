// The screen for swapping rulers with a friend. Theirs is kept in the page's address.
import browser
import router
import widgets/toasts
import ./creature { Creature }
import ./pacing { Order, Pacing }
import ./player
import ./roster { first_name }
import ./sharing
import ./theater { Theater }
import ./two_rulers { TwoRulers }
import ./wording

// What's been typed is kept here, so that it outlasts a visit to another screen.
var pasted = ""

live friend = sharing.read_link(router.url)
live yours = Pacing.yours(player.fitted)

pub view Invitation() {
  if @friend is some(friend) {
    <p class="alert">
      "{friend.name} sent you a ruler. Under Friend, it goes beside the one that you make here."
    </p>
  } else if router.query("name") is not none or router.query("marks") is not none {
    <p class="alert warning">
      "The ruler in this link is damaged. Ask your friend to send it again."
    </p>
  }
}

pub view Compare() {
  if @friend is some(friend) {
    <section class="plate verdict">
      <h2>{headline(@yours.halfway_against(friend), friend.name)}</h2>
      <div class="portraits"><Portrait pacing={@yours}/> <Portrait pacing={friend}/></div>
    </section>
    <TwoRulers upper={@yours} lower={friend}/>
    <Theater pacings={[@yours, friend]}/>
  }
  <div class="halves"><SendRuler/> <ReceiveRuler/></div>
}

fn headline(order: Order, name: Str) -> Text {
  match order {
    :sooner => "You see the kettle coming first"
    :later => "{name} sees the kettle coming first"
    :too_close => "Your halfways can't be told apart yet"
  }
}

view Portrait(pacing: Pacing) {
  live range = pacing.halfway_range()

  <figure class="portrait-{pacing.tint.name}" style.color={pacing.tint.color}>
    <div class="disc"><Creature tick={pacing.ruler.halfway()}/></div>
    <figcaption>
      <strong>"{pacing.name}: stage {wording.stage(pacing.ruler.halfway())}"</strong>
      if @range.0 < @range.1 {
        <p class="caption">"Between {wording.stage(@range.0)} and {wording.stage(@range.1)}"</p>
      }
    </figcaption>
  </figure>
}

view SendRuler() {
  var page_address = "{window.origin}{router.url}"
  live name = if player.name == first_name { "" } else { player.name }
  live link = sharing.link_to(@yours, @name, @page_address)

  action copy_link() {
    skip if running

    if await Clipboard.write(@link) {
      toasts.show("Link copied", kind: :success)
    } else {
      toasts.show(
        "This browser wouldn't copy it. Select the link and copy it yourself.",
        kind: :error,
      )
    }
  }

  <form class="plate stack" on.submit={copy_link()}>
    <h3>"Send your ruler"</h3>
    <p class="caption">
      if @name.is_empty() {
        "It goes with no name, unless you rename {first_name}."
      } else {
        "It goes with your name, {@name}."
      }
    </p>
    <label>"Your link" <input readonly value={@link}/></label>
    <button class="primary">"Copy link"</button>
  </form>
}

view ReceiveRuler() {
  var refused: Text? = none

  // The last friend's ruler is only in the address, so Back has to lead to it.
  fn receive(sent: Pacing) {
    router.push(sharing.query_for(sent, sent.name))
    @refused = none
  }

  fn read_pasted() {
    if sharing.read_link(@pasted) is some(sent) {
      receive(sent)
      @pasted = ""
    } else {
      @refused = @pasted
    }
  }

  <form class="plate stack" on.submit={read_pasted()}>
    <h3>"See a friend's"</h3>
    <label>"Their link" <input placeholder="Paste it here" value={edit @pasted}/></label>
    if @refused == @pasted {
      <p class="danger" role="alert">"That isn't a whole link to a ruler."</p>
    }
    <button>"Compare"</button>
    <p class="caption">
      "Nobody about? The tinker who bought the kettle has a ruler that we made up for him."
    </p>
    <button type="button" on.click={receive(Pacing.tinker())}>"Compare with the tinker"</button>
  </form>
}
