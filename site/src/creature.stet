import ./drawing
import ./stages { Tick }

// The shape at one place in the blend. All the ink goes down before any color, which leaves just
// one line, around the whole silhouette.
pub view Creature(tick: Tick) {
  live patches = drawing.patches_at(tick)

  <svg class="creature" viewBox="0 0 240 190" aria-hidden="true" data-tick={tick}>
    <ellipse class="shadow" cx="130" cy="181" rx="72" ry="6"/>
    <path
      class="ink"
      d={@patches.filter(patch => patch.is_outlined).map(patch => patch.path).join("")}
    />
    for i, patch in @patches key i {
      <path d={patch.path} fill="rgb({patch.red} {patch.green} {patch.blue})"/>
    }
  </svg>
}
