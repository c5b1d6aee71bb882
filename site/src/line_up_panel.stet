// The row of everyone's halfway shapes. line_up.stet says who is in it.
import ./choosers { Choosers }
import ./creature { Creature }
import ./everyone
import ./line_up { Member }
import ./player
import ./wording

// A longer line-up can push the comparison out of sight, so it gets a button that leads there.
const longest_short_line_up = 4

pub view LineUpPanel() {
  <section class="plate">
    <header class="heading">
      <h2>"The line-up"</h2>
      if everyone.members.size > longest_short_line_up {
        <button on.click={choosers.scroll_into_view()}>"Compare two"</button>
      }
    </header>
    if not everyone.waiting.is_empty() {
      <p class="caption pending" role="status">
        "Working out {everyone.waiting.size.with_noun("more ruler", "more rulers")}…"
      </p>
    } else if everyone.members.is_empty() {
      <p class="caption">"Nobody here has a ruler yet."</p>
    }
    <ol class="line-up">
      for member in everyone.members { <Place member={member}/> }
    </ol>
    if everyone.members.size > 1 { <Choosers/> }
  </section>
}

view Place(member: Member) {
  live halfway = member.pacing.ruler.halfway()
  live range = member.pacing.halfway_range()

  <li class.chosen={choosers.is_compared(member.id)}>
    <div><Creature tick={@halfway}/></div>
    <div>
      <strong class="name">{member.pacing.name}</strong>
      <p class="stage">"Stage {wording.stage(@halfway)}"</p>
      <p class="caption range">"Between {wording.stage(@range.0)} and {wording.stage(@range.1)}"</p>
      match member.source {
        :player(count) => if count < player.answers_in_round {
          <span class="badge warning">"rough sketch"</span>
        }
        :kept => <span class="badge">"kept friend"</span>
        :address => <span class="badge">"from the link"</span>
      }
    </div>
  </li>
}
