// The screen that lines everyone up and compares any two. A friend's link stays in the address.
import browser
import router
import widgets/dialog
import widgets/toasts
import ./creature { Creature }
import ./everyone
import ./line_up { Keeping, Member, Side }
import ./names { first_name }
import ./pacing { Pacing }
import ./people
import ./player
import ./sharing
import ./theater { Theater }
import ./two_rulers { TwoRulers }
import ./wording

// A longer line-up can push the comparison out of sight, so it gets a button that leads there.
const longest_short_line_up = 4

// What's been typed is kept here, so that it outlasts a visit to another screen.
var pasted = ""
var name_to_keep = ""

// The ids of the two who are compared. Until someone chooses, they're this player and the link.
var chosen: (Text, Text)? = none

live friend = sharing.read_link(router.url)
live members = line_up.of(everyone.members, @friend)

live ids: (Text, Text) = @chosen else (player.id, line_up.address_id)
live first = line_up.find(@members, @ids.0, @friend)
live second = line_up.find(@members.filter(it => it.id != @first?.id), @ids.1, @friend)

task take_new_link {
  restart on router.url

  @chosen = none
  @name_to_keep = @friend?.name else ""
}

// Choosing the one who's already on the other side swaps the two.
fn choose_first(id: Str) {
  @chosen = (id, if id == @second?.id { @ids.0 } else { @ids.1 })
}

fn choose_second(id: Str) {
  @chosen = (if id == @first?.id { @ids.1 } else { @ids.0 }, id)
}

pub view Invitation() {
  if @friend is some(friend) {
    <p class="alert">
      "{friend.name} sent you a ruler. Under Friend, it goes beside the one that you make here."
    </p>
  } else if router.query("name") is not none or router.query("marks") is not none {
    <p class="alert warning">
      "The ruler in this link is damaged. Ask your friend to send it again."
    </p>
  }
}

pub view Compare(on.judge) {
  task work_out_rulers {
    restart on everyone.answers_texts

    await everyone.work_out_rulers()
  }

  if not everyone.damaged.is_empty() {
    <p class="alert warning">
      "Some of what was saved for {wording.series(everyone.damaged.map(it => it.card.name))} "
      "couldn't be read. That's set aside, and the line-up shows what could."
    </p>
  }
  if player.answer_count == 0 {
    <div class="plate heading">
      <p>"You have no ruler yet. Judge a few pairs to join the line-up."</p>
      <button class="primary" on.click={on.judge()}>"Start judging"</button>
    </div>
  }
  <LineUp/>
  if @friend is some(sent) { <KeepRuler key={router.url} sent={sent}/> }
  if @first is some(first) and @second is some(second) {
    (one, other) = line_up.as_compared(first, second, player.id)
    <section class="plate verdict">
      <h2>{headline(one, other)}</h2>
      <div class="portraits"><Portrait pacing={one.pacing}/> <Portrait pacing={other.pacing}/></div>
    </section>
    <TwoRulers upper={one.pacing} lower={other.pacing}/>
    <Theater pacings={[one.pacing, other.pacing]}/>
  }
  <div class="halves">
    if player.answer_count > 0 { <SendRuler/> }
    <ReceiveRuler/>
  </div>
}

view KeepRuler(sent: Pacing) {
  live keeping = Keeping.of(@members, sent)

  match @keeping {
    // One form serves both, so that it keeps the focus when the ruler is kept under another name.
    :not_kept | :under_other_names(_) => <KeepForm sent={sent}>
      <WhereKept sent={sent} keeping={@keeping}/>
    </KeepForm>
    :under_own_and_other_names(_, _) => <div class="plate keep">
      <WhereKept sent={sent} keeping={@keeping}/>
    </div>
    :under_own_name(_) => {}
  }
}

view KeepForm(sent: Pacing, children: view()) {
  var refusal: Text? = none

  action keep(typed: Text) {
    skip if running

    {
      people.refresh_everyone()
      if people.roster.friend_named(typed) is some(kept) {
        title = "Replace {kept.name()}?"
        detail =
          "The ruler that's kept for {kept.name()} will be erased, and this one kept instead."
        if not await dialog.confirm(
          title,
          detail: detail,
          accept: "Replace",
          is_destructive: true,
        ) {
          return
        }

        people.replace_friend(kept.id, typed, sent)
      } else {
        people.keep_friend(typed, sent)
      }
    } catch reason {
      @refusal = wording.refusal(reason)
      return
    }

    @refusal = none
    toasts.show("Ruler kept", kind: :success)
  }

  <form class="plate keep" on.submit={keep(@name_to_keep)}>
    children()
    <label>
      "Keep it as"
      <input autocomplete="off" value={edit @name_to_keep} on.input={@refusal = none}/>
    </label>
    <button>"Keep"</button>
    if @refusal is some(refusal) { <p class="danger" role="alert">{refusal}</p> }
  </form>
}

view WhereKept(sent: Pacing, keeping: Keeping) {
  if keeping is :under_other_names(keepers) | :under_own_and_other_names(_, keepers) {
    <p>"This ruler is already kept as {wording.series(keepers)}."</p>
  } else {
    <p>"The ruler from {sent.name} is only in this link, until you keep it."</p>
  }
}

view LineUp() {
  <section class="plate">
    <header class="heading">
      <h2>"The line-up"</h2>
      if @members.size > longest_short_line_up {
        <button on.click={Window.scroll_to("choosers")}>"Compare two"</button>
      }
    </header>
    if not everyone.waiting.is_empty() {
      <p class="caption pending" role="status">
        "Working out {everyone.waiting.size.with_noun("more ruler", "more rulers")}…"
      </p>
    } else if @members.is_empty() {
      <p class="caption">"Nobody here has a ruler yet."</p>
    }
    <ol class="line-up">
      for member in @members { <Place member={member}/> }
    </ol>
    if @members.size > 1 {
      <div id="choosers" class="choosers">
        <Chooser label="Compare this ruler" member={@first} on.choose={choose_first(value)}/>
        <Chooser label="With this one" member={@second} on.choose={choose_second(value)}/>
      </div>
    }
  </section>
}

view Place(member: Member) {
  live halfway = member.pacing.ruler.halfway()
  live range = member.pacing.halfway_range()

  <li class.chosen={member.id == @first?.id or member.id == @second?.id}>
    <div><Creature tick={@halfway}/></div>
    <div>
      <strong class="name">{member.pacing.name}</strong>
      <p class="stage">"Stage {wording.stage(@halfway)}"</p>
      <p class="caption range">"Between {wording.stage(@range.0)} and {wording.stage(@range.1)}"</p>
      match member.source {
        :player(count) => if count < player.answers_in_round {
          <span class="badge warning">"rough sketch"</span>
        }
        :kept => <span class="badge">"kept friend"</span>
        :address => <span class="badge">"from the link"</span>
      }
    </div>
  </li>
}

view Chooser(label: Str, member: Member?, on.choose: Text) {
  <label>
    {label}
    <select value={member?.id else ""} on.change={on.choose(value)}>
      if member is none { <option value="">"Choose someone"</option> }
      for it in @members {
        <option value={it.id}>{it.list_label()}</option>
      }
    </select>
  </label>
}

fn headline(one: Side, other: Side) -> Text {
  match one.pacing.halfway_against(other.pacing) {
    :sooner => sees_it_first(one)
    :later => sees_it_first(other)
    :too_close if one.has_turn or other.has_turn => "Your halfways can't be told apart yet"
    :too_close => "Their halfways can't be told apart yet"
  }
}

fn sees_it_first(side: Side) -> Text {
  "{side.pacing.name} {if side.has_turn { "see" } else { "sees" }} the kettle coming first"
}

view Portrait(pacing: Pacing) {
  live range = pacing.halfway_range()

  <figure class="portrait-{pacing.tint.name}" style.color={pacing.tint.color}>
    <div class="disc"><Creature tick={pacing.ruler.halfway()}/></div>
    <figcaption>
      <strong>"{pacing.name}: stage {wording.stage(pacing.ruler.halfway())}"</strong>
      if @range.0 < @range.1 {
        <p class="caption">"Between {wording.stage(@range.0)} and {wording.stage(@range.1)}"</p>
      }
    </figcaption>
  </figure>
}

view SendRuler() {
  var page_address = "{window.origin}{router.url}"
  live name = names.for_link(player.name)
  live link = sharing.link_to(Pacing.yours(player.fitted).named(@name), @page_address)

  action copy_link() {
    skip if running

    if await Clipboard.write(@link) {
      toasts.show("Link copied", kind: :success)
    } else {
      toasts.show(
        "This browser wouldn't copy it. Select the link and copy it yourself.",
        kind: :error,
      )
    }
  }

  <form class="plate stack" on.submit={copy_link()}>
    <h3>"Send your ruler"</h3>
    <p class="caption">
      if @name.is_empty() {
        "It goes with no name, unless you rename {first_name}."
      } else {
        "It goes with your name, {@name}."
      }
    </p>
    <label>"Your link" <input readonly value={@link}/></label>
    <button class="primary">"Copy link"</button>
  </form>
}

view ReceiveRuler() {
  var refused: Text? = none

  // The last friend's ruler is only in the address, so Back has to lead to it.
  fn receive(sent: Pacing) {
    router.push(sharing.query_for(sent))
    @chosen = none
    @refused = none
    Window.scroll_to("choosers")
  }

  fn read_pasted() {
    if sharing.read_pasted(@pasted) is some(sent) {
      receive(sent)
      @pasted = ""
    } else {
      @refused = @pasted
    }
  }

  <form class="plate stack" on.submit={read_pasted()}>
    <h3>"See a friend's"</h3>
    <label>"Their link" <input placeholder="Paste it here" value={edit @pasted}/></label>
    if @refused == @pasted {
      <p class="danger" role="alert">"That isn't a whole link to a ruler."</p>
    }
    <button>"Compare"</button>
    <p class="caption">
      "Nobody about? The tinker who bought the kettle has a ruler that we made up for him."
    </p>
    <button type="button" on.click={receive(Pacing.tinker())}>"Compare with the tinker"</button>
  </form>
}
