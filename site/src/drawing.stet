// Turns a place in the blend into paths to draw.
import ./artwork { Layer }
import ./outline
import ./stages { Tick }

pub data Patch { path: Text, red: Int, green: Int, blue: Int, is_outlined: Bool }

pub fn patches_at(tick: Tick) -> List<Patch> {
  artwork.layers.map(layer => blend(layer, layer.part.progress(tick)))
}

fn blend(layer: Layer, thousandths: Int) -> Patch {
  Patch {
    path: outline.smooth_path(layer.outline.points(F64(thousandths) / 1000.0)),
    red: mix(layer.from.red, layer.to.red, thousandths),
    green: mix(layer.from.green, layer.to.green, thousandths),
    blue: mix(layer.from.blue, layer.to.blue, thousandths),
    is_outlined: layer.is_outlined,
  }
}

fn mix(from: Int, to: Int, thousandths: Int) -> Int { from + (to - from) * thousandths / 1000 }
