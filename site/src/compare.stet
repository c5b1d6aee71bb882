// The screen that lines everyone up and compares any two. A friend's link stays in the address.
import router
import ./creature { Creature }
import ./everyone
import ./keep_ruler { KeepRuler }
import ./line_up { Member, Side }
import ./pacing { Pacing }
import ./player
import ./send_ruler { SendRuler }
import ./sharing
import ./theater { Theater }
import ./two_rulers { TwoRulers }
import ./wording

// A longer line-up can push the comparison out of sight, so it gets a button that leads there.
const longest_short_line_up = 4

// This is outside the view, so that it outlasts a visit to another screen.
var pasted = ""

// The ids of the two who are compared. Until someone chooses, they're this player and the link.
var chosen: (Text, Text)? = none

live ids: (Text, Text) = @chosen else (player.id, line_up.address_id)
live first = line_up.find(everyone.members, @ids.0, everyone.linked)

live second =
  line_up.find(everyone.members.filter(it => it.id != @first?.id), @ids.1, everyone.linked)

task take_new_link {
  restart on router.url

  @chosen = none
}

// Choosing the one who's already on the other side swaps the two.
fn choose_first(id: Str) {
  @chosen = (id, if id == @second?.id { @ids.0 } else { @ids.1 })
}

fn choose_second(id: Str) {
  @chosen = (if id == @first?.id { @ids.1 } else { @ids.0 }, id)
}

pub view Invitation() {
  if everyone.linked is some(friend) {
    <p class="alert">
      "{friend.name} sent you a ruler. Under Friend, it goes beside the one that you make here."
    </p>
  } else if router.query("name") is not none or router.query("marks") is not none {
    <p class="alert warning">
      "The ruler in this link is damaged. Ask your friend to send it again."
    </p>
  }
}

pub view Compare(on.judge) {
  task work_out_rulers {
    restart on everyone.answers_texts

    await everyone.work_out_rulers()
  }

  if not everyone.damaged.is_empty() {
    <p class="alert warning">
      "Some of what was saved for {wording.series(everyone.damaged.map(it => it.card.name))} "
      "couldn't be read. That's set aside, and the line-up shows what could."
    </p>
  }
  if player.answer_count == 0 {
    <div class="plate heading">
      <p>"You have no ruler yet. Judge a few pairs to join the line-up."</p>
      <button class="primary" on.click={on.judge()}>"Start judging"</button>
    </div>
  }
  <LineUp/>
  if everyone.linked is some(sent) { <KeepRuler key={router.url} sent={sent}/> }
  if @first is some(first) and @second is some(second) {
    (one, other) = line_up.as_compared(first, second, player.id)
    <section class="plate verdict">
      <h2>{headline(one, other)}</h2>
      <div class="portraits"><Portrait pacing={one.pacing}/> <Portrait pacing={other.pacing}/></div>
    </section>
    <TwoRulers upper={one.pacing} lower={other.pacing}/>
    <Theater pacings={[one.pacing, other.pacing]}/>
  }
  <div class="halves">
    if player.answer_count > 0 { <SendRuler/> }
    <ReceiveRuler/>
  </div>
}

view LineUp() {
  <section class="plate">
    <header class="heading">
      <h2>"The line-up"</h2>
      if everyone.members.size > longest_short_line_up {
        <button on.click={Window.scroll_to("choosers")}>"Compare two"</button>
      }
    </header>
    if not everyone.waiting.is_empty() {
      <p class="caption pending" role="status">
        "Working out {everyone.waiting.size.with_noun("more ruler", "more rulers")}…"
      </p>
    } else if everyone.members.is_empty() {
      <p class="caption">"Nobody here has a ruler yet."</p>
    }
    <ol class="line-up">
      for member in everyone.members { <Place member={member}/> }
    </ol>
    if everyone.members.size > 1 {
      <div id="choosers" class="choosers">
        <Chooser label="Compare this ruler" member={@first} on.choose={choose_first(value)}/>
        <Chooser label="With this one" member={@second} on.choose={choose_second(value)}/>
      </div>
    }
  </section>
}

view Place(member: Member) {
  live halfway = member.pacing.ruler.halfway()
  live range = member.pacing.halfway_range()

  <li class.chosen={member.id == @first?.id or member.id == @second?.id}>
    <div><Creature tick={@halfway}/></div>
    <div>
      <strong class="name">{member.pacing.name}</strong>
      <p class="stage">"Stage {wording.stage(@halfway)}"</p>
      <p class="caption range">"Between {wording.stage(@range.0)} and {wording.stage(@range.1)}"</p>
      match member.source {
        :player(count) => if count < player.answers_in_round {
          <span class="badge warning">"rough sketch"</span>
        }
        :kept => <span class="badge">"kept friend"</span>
        :address => <span class="badge">"from the link"</span>
      }
    </div>
  </li>
}

view Chooser(label: Str, member: Member?, on.choose: Text) {
  <label>
    {label}
    <select value={member?.id else ""} on.change={on.choose(value)}>
      if member is none { <option value="">"Choose someone"</option> }
      for it in everyone.members {
        <option value={it.id}>{it.list_label()}</option>
      }
    </select>
  </label>
}

fn headline(one: Side, other: Side) -> Text {
  match one.pacing.halfway_against(other.pacing) {
    :sooner => sees_it_first(one)
    :later => sees_it_first(other)
    :too_close if one.has_turn or other.has_turn => "Your halfways can't be told apart yet"
    :too_close => "Their halfways can't be told apart yet"
  }
}

fn sees_it_first(side: Side) -> Text {
  "{side.pacing.name} {if side.has_turn { "see" } else { "sees" }} the kettle coming first"
}

view Portrait(pacing: Pacing) {
  live range = pacing.halfway_range()

  <figure class="portrait-{pacing.tint.name}" style.color={pacing.tint.color}>
    <div class="disc"><Creature tick={pacing.ruler.halfway()}/></div>
    <figcaption>
      <strong>"{pacing.name}: stage {wording.stage(pacing.ruler.halfway())}"</strong>
      if @range.0 < @range.1 {
        <p class="caption">"Between {wording.stage(@range.0)} and {wording.stage(@range.1)}"</p>
      }
    </figcaption>
  </figure>
}

view ReceiveRuler() {
  var refused: Text? = none

  // The last friend's ruler is only in the address, so Back has to lead to it.
  fn receive(sent: Pacing) {
    router.push(sharing.query_for(sent))
    @chosen = none
    @refused = none
    Window.scroll_to("choosers")
  }

  fn read_pasted() {
    if sharing.read_pasted(@pasted) is some(sent) {
      receive(sent)
      @pasted = ""
    } else {
      @refused = @pasted
    }
  }

  <form class="plate stack" on.submit={read_pasted()}>
    <h3>"See a friend's"</h3>
    <label>"Their link" <input placeholder="Paste it here" value={edit @pasted}/></label>
    if @refused == @pasted {
      <p class="danger" role="alert">"That isn't a whole link to a ruler."</p>
    }
    <button>"Compare"</button>
    <p class="caption">
      "Nobody about? The tinker who bought the kettle has a ruler that we made up for him."
    </p>
    <button type="button" on.click={receive(Pacing.tinker())}>"Compare with the tinker"</button>
  </form>
}
