import ./creature { Creature }
import ./fit { Fit }
import ./stages { Stage, last_tick }
import ./wording

const ruler_top = 78

// A wooden ruler with a mark for each stage. Steam rises from each mark by its margin.
pub view SteamingRuler(fit: Fit, asking_at: Stage) {
  <div class="bench">
    <Creature tick={0}/>
    <svg
      viewBox="-20 0 1040 126"
      role="img"
      aria-label="Your ruler, which is least certain at stage {asking_at}, by {wording.margin(fit.uncertainty())}"
    >
      <rect class="wood" x="-18" y={ruler_top} width="1036" height="46" rx="5"/>
      for stage, mark in fit.ruler.marks key stage {
        <g class="mark" class.asking={stage == asking_at} style.translate="{mark}px {ruler_top}px">
          <path class="steam" d={wisp(fit.margins[stage])}/>
          <line y2={if stage % 5 == 0 { 20 } else { 12 }}/>
          if stage % 5 == 0 { <text y="39">"{stage}"</text> }
        </g>
      }
    </svg>
    <Creature tick={last_tick}/>
  </div>
}

// The height goes by the square root, so that small margins show and large ones still fit.
fn wisp(margin: Int) -> Text {
  bend = F64(margin).sqrt() * 1.2
  rise = bend.to_fixed(1)
  "M0 0q{(bend / 3.0).to_fixed(1)} -{(bend / 2.0).to_fixed(1)} 0 -{rise}t0 -{rise}t0 -{rise}"
}
