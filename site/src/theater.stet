// Plays the change at two pacings side by side, and lays each out in equal steps.
import icons { Icon }
import ./creature { Creature }
import ./pacing { Pacing }
import ./ruler { Level, full_length }

const levels_per_ms = 0.25
const rest_at_ends = 700ms
const strip_steps = 8

pub view Theater(pacings: List<Pacing>) {
  var level: Level = 0
  var is_playing = not Window.matches_media("(prefers-reduced-motion: reduce)")

  fn sweep_to(goal: Level) {
    var position = F64(@level)
    var last_frame = await Window.next_frame()
    while @level != goal {
      now = await Window.next_frame()

      // A hidden tab gets no frames, so a long gap is cut short.
      stride = min(now - last_frame, 100.0) * levels_per_ms
      last_frame = now
      position += (F64(goal) - position).clamp(-stride, stride)
      @level = position.round().to_int_clamped(0, full_length)
    }
  }

  task play {
    run while @is_playing

    loop {
      await sweep_to(full_length)
      await sleep(rest_at_ends)
      await sweep_to(0)
      await sleep(rest_at_ends)
    }
  }

  fn scrub_to(chosen: Level) {
    @is_playing = false
    @level = chosen
  }

  <section class="plate">
    <h3>"The change, retimed"</h3>
    <div class="stages">
      for i, pacing in pacings key i {
        <figure style.color={pacing.tint.color}>
          <Creature tick={pacing.ruler.tick_at(@level)}/>
          <figcaption>{pacing.name}</figcaption>
        </figure>
      }
    </div>
    <div class="controls">
      <button on.click={@is_playing = not @is_playing}>
        if @is_playing {
          <Icon name={icons.pause}/> "Pause"
        } else {
          <Icon name={icons.play}/> "Play"
        }
      </button>
      <input
        type="range"
        aria-label="Time"
        min="0"
        max={full_length}
        value={@level}
        on.input={scrub_to(value)}
      />
    </div>
  </section>
  <section class="plate">
    <h3>"In {strip_steps} equal steps"</h3>
    for i, pacing in pacings key i { <Filmstrip pacing={pacing}/> }
  </section>
}

view Filmstrip(pacing: Pacing) {
  <figure class="strip-{pacing.tint.name}" style.color={pacing.tint.color}>
    <figcaption>{pacing.name}</figcaption>
    <div class="frames">
      for step in 0..=strip_steps {
        <div class.middle={step * 2 == strip_steps}>
          <Creature tick={pacing.ruler.tick_at(step * full_length / strip_steps)}/>
        </div>
      }
    </div>
  </figure>
}
