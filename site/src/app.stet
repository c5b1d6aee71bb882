import ./creature { Creature }
import ./stages { last_stage, ticks_per_stage }

view Page() {
  <main class="light row">
    for stage in 0..=last_stage {
      <div style.width="230px"><Creature tick={stage * ticks_per_stage}/></div>
    }
  </main>
}
