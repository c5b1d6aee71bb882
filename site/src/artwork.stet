// The tanuki and the kettle, drawn on a sheet that's 240 wide and 190 high. Both face left.
import ./outline { Limb, Outline, Oval, Point }
import ./stages { Part }

pub table Color | red: Int | green: Int | blue: Int {
  fur           | 184      | 132        | 80
  dark_fur      | 78       | 54         | 42
  cream         | 247      | 231        | 200
  ink           | 38       | 29         | 27
  iron          | 62       | 98         | 112
  dark_iron     | 42       | 68         | 82
  bright_iron   | 126      | 166        | 174
  cane          | 214      | 164        | 82
  moss          | 112      | 156        | 72
  lacquer       | 200      | 72         | 44
}

// A layer changes when its part does. Those that are outlined make up the silhouette.
pub data Layer { part: Part, outline: Outline, from: Color, to: Color, is_outlined: Bool }

// These go from back to front.
pub const layers: List<Layer> = tail() + legs() + body() + studs() + head() + face() + leaf()

fn solid(part: Part, from: Color, to: Color, outline: Outline) -> Layer {
  Layer { part, outline, from, to, is_outlined: true }
}

fn marking(part: Part, from: Color, to: Color, outline: Outline) -> Layer {
  Layer { part, outline, from, to, is_outlined: false }
}

fn oval(x: F64, y: F64, across: F64, down: F64, tilt: F64 = 0.0) -> Oval {
  Oval { center: (x, y), radii: (across, down), tilt }
}

fn limb(spine: List<Point>, widths: List<F64>) -> Limb { Limb { spine, widths } }

fn tail() -> List<Layer> {
  brush = limb([(172, 128), (206, 128), (220, 96), (208, 52)], [7, 11, 16, 19, 21, 21, 18, 13, 1])
  handle =
    limb([(170, 98), (192, 2), (72, 2), (94, 98)], [3.5, 3.5, 3.5, 3.5, 3.5, 3.5, 3.5, 3.5, 3.5])
  [solid(:tail, :dark_fur, :cane, :limb(brush, handle))]
}

fn legs() -> List<Layer> {
  [leg(112, 114, 120), leg(150, 148, 144), leg(90, 84, 100), leg(170, 178, 164)]
}

fn leg(hip: F64, paw: F64, foot: F64) -> Layer {
  animal =
    limb([(hip, 128), (hip, 150), (paw + 4.0, 172), (paw - 4.0, 180)], [12, 11, 8.5, 8, 9.5, 7])
  kettle = limb([(foot, 156), (foot, 164), (foot, 172), (foot, 179)], [8, 8, 7, 6, 5, 4])
  solid(:legs, :dark_fur, :dark_iron, :limb(animal, kettle))
}

fn body() -> List<Layer> {
  trunk: List<Point> = [
    (128, 78), (166, 80), (192, 104), (192, 138), (166, 154), (128, 156), (92, 154), (68, 136),
    (68, 104), (92, 84),
  ]
  pot: List<Point> = [
    (132, 82), (170, 82), (196, 108), (202, 146), (172, 166), (132, 168), (92, 166), (62, 146),
    (68, 108), (94, 82),
  ]
  [
    solid(:body, :fur, :iron, :blob(trunk, pot)),
    marking(:body, :cream, :dark_iron, :oval(oval(128, 142, 36, 13), oval(132, 147, 65, 3))),
    solid(
      :body,
      :dark_fur,
      :dark_iron,
      :oval(oval(134, 87, 24, 7.5, tilt: 2), oval(132, 82, 33, 8)),
    ),
  ]
}

// Flecks of fur round off into the raised dots of a cast-iron kettle.
fn studs() -> List<Layer> {
  var studs = List<Layer>()
  for row in 0..3 {
    for column in 0..4 + row {
      (x, y) = (F64(108 + 16 * column - 8 * row), F64(104 + 14 * row))
      fleck = oval(x * 0.7 + 54.0, y * 0.7 + 31.0, 3.5, 0.9, tilt: 50)
      studs.push(marking(:body, :dark_fur, :bright_iron, :oval(fleck, oval(x, y, 2.8, 2.8))))
    }
  }

  studs
}

fn head() -> List<Layer> {
  cheeks: List<Point> = [
    (66, 58), (94, 62), (104, 84), (115, 104), (115, 104), (105, 107), (108, 116), (108, 116),
    (88, 129), (66, 132), (44, 129), (24, 116), (24, 116), (27, 107), (17, 104), (17, 104),
    (28, 84), (28, 84), (38, 62),
  ]
  spout: List<Point> = [
    (57, 108), (68, 115), (76, 112), (80, 122), (80, 122), (80, 130), (76, 143), (76, 143),
    (60, 146), (42, 134), (37, 112), (32, 99), (32, 99), (29, 92), (21, 88), (21, 88), (41, 81),
    (41, 81), (52, 88),
  ]
  [
    solid(:leaf, :dark_fur, :fur, :oval(oval(38, 63, 12, 15, tilt: -28), oval(58, 112, 0, 0))),
    solid(:leaf, :dark_fur, :fur, :oval(oval(94, 63, 12, 15, tilt: 28), oval(72, 116, 0, 0))),
    marking(:leaf, :cream, :fur, :oval(oval(39, 65, 6, 9, tilt: -28), oval(58, 112, 0, 0))),
    marking(:leaf, :cream, :fur, :oval(oval(93, 65, 6, 9, tilt: 28), oval(72, 116, 0, 0))),
    solid(:spout, :fur, :iron, :blob(cheeks, spout)),
  ]
}

fn face() -> List<Layer> {
  [
    feature(:cream, oval(48, 91, 19, 13, tilt: -30)),
    feature(:cream, oval(84, 91, 19, 13, tilt: 30)),
    feature(:dark_fur, oval(45, 102, 20, 13, tilt: -35)),
    feature(:dark_fur, oval(87, 102, 20, 13, tilt: 35)),
    feature(:cream, oval(66, 115, 17, 14)),
    feature(:cream, oval(50, 98, 5.5, 5.5)),
    feature(:cream, oval(82, 98, 5.5, 5.5)),
    feature(:ink, oval(50.8, 98.3, 3.6, 3.8)),
    feature(:ink, oval(81.2, 98.3, 3.6, 3.8)),
    feature(:lacquer, oval(66, 120.5, 4, 3.2)),
    feature(:ink, oval(66, 110, 6.5, 4.6)),
  ]
}

// The face shrinks away into the bend of the spout.
fn feature(color: Color, shape: Oval) -> Layer {
  marking(:spout, color, :iron, :oval(shape, oval(48, 116, 0, 0, tilt: shape.tilt)))
}

// In the tales, a tanuki puts a leaf on its head to change shape.
fn leaf() -> List<Layer> {
  blade = limb([(60, 64), (62, 52), (70, 42), (82, 34)], [1, 1.5, 9, 10, 7, 3, 0])
  knob = limb([(132, 78), (132, 72), (132, 64), (132, 59)], [4, 3, 3, 7, 8, 7, 3])
  [solid(:leaf, :moss, :lacquer, :limb(blade, knob))]
}
