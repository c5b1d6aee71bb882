// Two rulers compared: whose halfway comes first, where they differ, and both animations.
import ./creature { Creature }
import ./line_up { Member, Side }
import ./pacing { Pacing }
import ./player
import ./theater { Theater }
import ./two_rulers { TwoRulers }
import ./wording

pub view Comparison(first: Member, second: Member) {
  (one, other) = line_up.as_compared(first, second, player.id)

  <section class="plate verdict">
    <h2>{headline(one, other)}</h2>
    <div class="portraits"><Portrait pacing={one.pacing}/> <Portrait pacing={other.pacing}/></div>
  </section>
  <TwoRulers upper={one.pacing} lower={other.pacing}/>
  <Theater pacings={[one.pacing, other.pacing]}/>
}

fn headline(one: Side, other: Side) -> Text {
  match one.pacing.halfway_against(other.pacing) {
    :sooner => sees_it_first(one)
    :later => sees_it_first(other)
    :too_close if one.has_turn or other.has_turn => "Your halfways can't be told apart yet"
    :too_close => "Their halfways can't be told apart yet"
  }
}

fn sees_it_first(side: Side) -> Text {
  "{side.pacing.name} {if side.has_turn { "see" } else { "sees" }} the kettle coming first"
}

view Portrait(pacing: Pacing) {
  live range = pacing.halfway_range()

  <figure class="portrait-{pacing.tint.name}" style.color={pacing.tint.color}>
    <div class="disc"><Creature tick={pacing.ruler.halfway()}/></div>
    <figcaption>
      <strong>"{pacing.name}: stage {wording.stage(pacing.ruler.halfway())}"</strong>
      if @range.0 < @range.1 {
        <p class="caption">"Between {wording.stage(@range.0)} and {wording.stage(@range.1)}"</p>
      }
    </figcaption>
  </figure>
}
