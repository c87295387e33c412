// What one core needs to paint a window. It's kept from one window to the next, since memory that's
// been used before is likely to be in a cache, and needn't be cleared.
import ./blend { Cut }
import ./cuts { Cuts }
import ./lookahead { Lookahead }
import ./preview { Frame, Piece, Strip }
import ./recipe { Place }
import ./region { Region }
import ./report { Report }
import ./rows { Rows }
import ./tile { Ground, Painter }
import ./weights_file
import ./window { Window }
import ./world { World }

pub type Bench { painter: Painter, strip: Strip, grids: List<Rows> = [] }

// A window's part of each file.
pub data Painted { weights: List<u8>, preview: Piece, report: Report }

// Room for this many is made beforehand. It's only a guess, for speed.
const usual_layers = 4

pub fn Bench.new(world: World, frame: Frame) -> Bench {
  Bench { painter: Painter(world.recipe), strip: Strip(frame) }
}

// Returns how each of a window's tiles is cut down.
pub fn Bench.cut(edit self, world: World, window: Window) -> List<Cut?> {
  world.read_grids(window.area, edit @grids)
  var cuts = List<Cut?>()
  for number in 0..window.dabs.size {
    (region, strokes) = (window.tile(number), window.strokes(number))
    ground = Ground { region, limit: window.limits[number], grids: @grids, strokes, neighbors: [] }
    var ahead = Lookahead(Region { ..region, x: region.x + region.width }, 0, 0)
    cuts.push(@painter.cut(ground, () => ahead.step(@grids, [])))
  }

  cuts
}

// `cuts` is none if blending is off. `weights` is a list whose memory can be reused.
pub fn Bench.paint(
  edit self,
  world: World,
  cuts: Cuts?,
  window: Window,
  take weights: List<u8>,
) -> Painted {
  recipe = world.recipe
  world.read_grids(window.area, edit @grids)
  @strip.start(window.area)
  weights.clear()
  weights.reserve_exact(
    window.dabs.size * weights_file.tile_size(window.tile(0).cells(), usual_layers)
  )
  var report = Report(recipe)
  for number in 0..window.dabs.size {
    region = window.tile(number)
    place = Place { column: region.x / recipe.tile_size, row: region.y / recipe.tile_size }
    strokes = window.strokes(number)
    neighbors = cuts?.around(place) else []
    ground = Ground { region, limit: window.limits[number], grids: @grids, strokes, neighbors }
    next = Region { ..region, x: region.x + region.width }
    var ahead = Lookahead(next, weights.size, usual_layers * region.cells())
    tile = @painter.paint(ground, () => ahead.step(@grids, weights))
    weights_file.add_tile(edit weights, tile.layers)
    @strip.add_tile(region, tile.layers, recipe.materials)
    report.add_tile(place, tile)
  }

  Painted { weights, preview: @strip.finish(), report }
}
