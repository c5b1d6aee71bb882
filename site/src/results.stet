// The screen that shows the player's halfway shape and their retimed change.
import ./creature { Creature }
import ./pacing { Pacing }
import ./player { answers_in_round }
import ./stages { Part, Tick, last_stage }
import ./theater { Theater }
import ./wording

pub view Results(on.compare, on.refine) {
  live yours = Pacing.yours(player.fitted)

  <section class="plate verdict">
    <h2>"Your halfway is stage {wording.stage(@yours.ruler.halfway())} of {last_stage}"</h2>
    <div class="portraits">
      <Bound words="As early as" tick={@yours.halfway_range().0}/>
      <div class="moon"><Creature tick={@yours.ruler.halfway()}/></div>
      <Bound words="As late as" tick={@yours.halfway_range().1}/>
    </div>
    <PartStates tick={@yours.ruler.halfway()}/>
    <Evidence/>
    <div class="row">
      <button class="primary" on.click={on.compare()}>"Compare with a friend"</button>
      <button on.click={on.refine()}>"Keep judging"</button>
    </div>
  </section>
  <Theater pacings={[@yours, Pacing.original()]}/>
}

view Bound(words: Str, tick: Tick) {
  <figure class="bound">
    <Creature tick={tick}/>
    <figcaption class="caption">"{words} {wording.stage(tick)}"</figcaption>
  </figure>
}

view PartStates(tick: Tick) {
  <dl>
    for part in Part.all {
      <div><dt>{part.label}</dt><dd>{wording.part_state(part.progress(tick))}</dd></div>
    }
  </dl>
}

view Evidence() {
  <p id="evidence" class="caption">
    "From {player.answer_count.with_noun("answer", "answers")}, with "
    "{player.fitted.contradictions().with_noun("contradiction", "contradictions")}. "
    "The uncertainty is {wording.margin(player.fitted.uncertainty())} of the whole change."
    if player.answer_count < answers_in_round {
      " It's a rough sketch until you've given {answers_in_round} answers."
    }
  </p>
}
