// The three kinds of outline that the picture is made of, and how each is blended.

pub type Point = (F64, F64)

// `tilt` is in degrees, clockwise.
pub data Oval { center: Point, radii: Point, tilt: F64 }

// A limb follows a cubic Bézier curve, and has these half-widths at even steps along it.
pub data Limb { spine: List<Point>, widths: List<F64> }

// Each holds its animal pose and its kettle pose, which have the same number of points. Blending a
// limb by its spine lets it swing a long way without going flat.
pub type Outline =
  | blob(animal: List<Point>, kettle: List<Point>)
  | oval(animal: Oval, kettle: Oval)
  | limb(animal: Limb, kettle: Limb)

fn mix(from: F64, to: F64, share: F64) -> F64 { from + (to - from) * share }

fn between(from: Point, to: Point, share: F64) -> Point {
  (mix(from.0, to.0, share), mix(from.1, to.1, share))
}

fn all_between(from: [Point], to: [Point], share: F64) -> List<Point> {
  List.filled_by(from.size, i => between(from[i], to[i], share))
}

// `share` runs from 0 for the animal to 1 for the kettle.
pub fn Outline.points(self, share: F64) -> List<Point> {
  match self {
    :blob(animal, kettle) => all_between(animal, kettle, share)
    :oval(animal, kettle) => oval_points(Oval {
      center: between(animal.center, kettle.center, share),
      radii: between(animal.radii, kettle.radii, share),
      tilt: mix(animal.tilt, kettle.tilt, share),
    })
    :limb(animal, kettle) => limb_points(Limb {
      spine: all_between(animal.spine, kettle.spine, share),
      widths: List.filled_by(
        animal.widths.size,
        i => mix(animal.widths[i], kettle.widths[i], share),
      ),
    })
  }
}

fn oval_points(oval: Oval) -> List<Point> {
  (sin, cos) = (oval.tilt.to_radians().sin(), oval.tilt.to_radians().cos())
  List.filled_by(10, i => {
    angle = F64(36 * i).to_radians()
    (x, y) = (oval.radii.0 * angle.cos(), oval.radii.1 * angle.sin())
    (oval.center.0 + x * cos - y * sin, oval.center.1 + x * sin + y * cos)
  })
}

fn limb_points(limb: Limb) -> List<Point> {
  var left = List<Point>(), right = List<Point>()
  for i, width in limb.widths {
    along = F64(i) / F64(limb.widths.size - 1)
    tangent = shorten(shorten(limb.spine, along), along)
    (x, y) = between(tangent[0], tangent[1], along)
    heading = (tangent[1].1 - tangent[0].1).atan2(tangent[1].0 - tangent[0].0)
    left.push((x + width * heading.sin(), y - width * heading.cos()))
    right.push((x - width * heading.sin(), y + width * heading.cos()))
  }

  left + right.reversed()
}

// This is one round of de Casteljau's way of finding a point on a Bézier curve.
fn shorten(points: [Point], along: F64) -> List<Point> {
  all_between(points[..points.size - 1], points[1..], along)
}

// SVG path data for a smooth loop that's pulled toward each point. A point that comes twice in a
// row makes a corner.
pub fn smooth_path(points: [Point]) -> Text {
  var path = "M{coordinates(between(points[points.size - 1], points[0], 0.5))}"
  for i, point in points {
    midpoint = between(point, points[(i + 1) % points.size], 0.5)
    path.add("Q{coordinates(point)} {coordinates(midpoint)}")
  }

  path + "Z"
}

fn coordinates(point: Point) -> Text { "{point.0.to_fixed(1)} {point.1.to_fixed(1)}" }
