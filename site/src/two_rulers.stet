// Two rulers, one above the other, with the stages at which they differ.
import ./creature { Creature }
import ./differences
import ./pacing { Pacing }
import ./ruler { Level }
import ./stages { Stage, last_stage, ticks_per_stage }
import ./wording

// Heights are in pixels and places along a ruler are in percent, so a phone gets it just as tall.
const wood_height = 36
const gap_height = 90
const lower_top = wood_height + gap_height

pub view TwoRulers(upper: Pacing, lower: Pacing) {
  live found = differences.between(upper, lower)
  live listed = wording.stages(@found.stages)

  <section class="plate">
    <h3>"Where the rulers differ"</h3>
    <div>
      <p class="owner" style.color={upper.tint.color}>{upper.name}</p>
      <svg
        height={lower_top + wood_height}
        role="img"
        aria-label="Both rulers, with a line that joins their marks at each stage"
      >
        <Wood pacing={upper} top={0} is_upper={true}/>
        <Wood pacing={lower} top={lower_top} is_upper={false}/>
        for stage in 0..=last_stage {
          <Join
            from={upper.ruler.marks[stage]}
            to={lower.ruler.marks[stage]}
            differs={@found.stages.has(Stage(stage))}
          />
        }
        if @found.clearest is some(stage) {
          middle = wording.percent((upper.ruler.marks[stage] + lower.ruler.marks[stage]) / 2)
          <g class="named">
            <circle cx={middle} cy={wood_height + gap_height / 2} r="15"/>
            <text x={middle} y={wood_height + gap_height / 2}>"{stage}"</text>
          </g>
        }
      </svg>
      <p class="owner" style.color={lower.tint.color}>{lower.name}</p>
    </div>
    if @found.clearest is some(stage) {
      <p id="differing" class="caption">
        "The thick lines, with dots at their ends, join marks that are further apart than their "
        "margins allow. That's at {@listed}."
      </p>
      <Clearest stage={stage} pacings={[upper, lower]}/>
    } else {
      <p class="alike">"No stage tells these rulers apart yet"</p>
    }
  </section>
}

// The marks are on the edge that faces the other ruler.
view Wood(pacing: Pacing, top: Int, is_upper: Bool) {
  edge = if is_upper { top + wood_height } else { top }
  inward = if is_upper { -1 } else { 1 }

  <g class="wood" style.color={pacing.tint.color}>
    <rect x="-12" y={top} width="100%" height={wood_height} rx="5"/>
    for stage, mark in pacing.ruler.marks key stage {
      x = wording.percent(mark)
      <line x1={x} y1={edge} x2={x} y2={edge + inward * 10}/>
      if stage % 5 == 0 { <text x={x} y={edge + inward * 22}>"{stage}"</text> }
    }
  </g>
}

view Join(from: Level, to: Level, differs: Bool) {
  (upper_x, lower_x) = (wording.percent(from), wording.percent(to))

  <g class="join" class.differs={differs}>
    <line x1={upper_x} y1={wood_height} x2={lower_x} y2={lower_top}/>
    if differs {
      <circle r="4" cx={upper_x} cy={wood_height}/> <circle r="4" cx={lower_x} cy={lower_top}/>
    }
  </g>
}

view Clearest(stage: Stage, pacings: List<Pacing>) {
  <figure class="clearest">
    <Creature tick={stage * ticks_per_stage}/>
    <figcaption>
      <h4>"The clearest difference is at stage {stage}"</h4>
      for i, pacing in pacings key i {
        <p style.color={pacing.tint.color}>
          "{pacing.name}: {wording.percent(pacing.ruler.marks[stage])} of the way"
        </p>
      }
    </figcaption>
  </figure>
}
