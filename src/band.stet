// One row of tiles, as it was read from the world's pictures.
import ./canvas { Layer }
import ./recipe { Limit }
import ./region { Region }
import ./rows { Rows }
import ./tile { Ground }

// Each stroke comes with its material.
pub data Band {
  top: Size,
  width: Size,
  height: Size,
  grids: List<Rows>,
  strokes: List<(Size, List<u8>)>,
}

// Copies out one tile's strokes. Blank ones are left out.
pub fn Band.ground(self, left: Size, width: Size, limit: Limit) -> Ground {
  require left + width <= @width

  region = Region { x: left, y: @top, width, height: @height }
  var strokes = List<Layer>()
  for (material, bytes) in @strokes {
    weights = cut_stroke(bytes, @width, region)
    if canvas.total(weights) > 0 { strokes.push(Layer { material, weights }) }
  }

  Ground { region, limit, grids: @grids, strokes }
}

fn cut_stroke(bytes: [u8], band_width: Size, region: Region) -> List<u8> {
  var weights = List<u8>()
  weights.reserve(region.cells())
  for y in 0..region.height {
    start = y * band_width + region.x
    weights.extend(bytes[start..start + region.width])
  }

  weights
}
