// What one core needs to paint a window. It's kept from one window to the next, since memory that's
// been used before is likely to be in a cache, and needn't be cleared.
import ./blend { Cut }
import ./cuts { Cuts }
import ./ground { Ground }
import ./lookahead { Lookahead }
import ./preview { Frame, Piece, Strip }
import ./recipe { Place }
import ./report { Report }
import ./rows { Rows }
import ./tile { Painter }
import ./weights_file
import ./window { Window }
import ./world { World }

pub type Bench { painter: Painter, strip: Strip, grids: List<Rows> = [] }

// A window's part of each file.
pub data Painted { weights: List<u8>, preview: Piece, report: Report }

// Room for this many is made beforehand. It's only a guess, for speed.
const usual_layers = 4

pub fn Bench.new(world: World, frame: Frame) -> Bench {
  Bench { painter: Painter(world.recipe), strip: Strip(frame) }
}

// Returns how each of a window's tiles is cut down.
pub fn Bench.cut(edit self, world: World, window: Window) -> List<Cut?> {
  var cuts = List<Cut?>()
  each_tile(world, none, window, edit @grids, (_, ground) => {
    var ahead = Lookahead.after(ground.region, 0, 0)
    cuts.push(@painter.cut(ground, () => ahead.step(ground.grids, [])))
  })

  cuts
}

// `cuts` is none if blending is off. `weights` is a list whose memory can be reused.
pub fn Bench.paint(
  edit self,
  world: World,
  cuts: Cuts?,
  window: Window,
  take weights: List<u8>,
) -> Painted {
  recipe = world.recipe
  @strip.start(window.area)
  weights.clear()
  weights.reserve_exact(
    window.dabs.size * weights_file.tile_size(window.tile(0).cells(), usual_layers)
  )
  var report = Report(recipe)
  each_tile(world, cuts, window, edit @grids, (place, ground) => {
    var ahead = Lookahead.after(ground.region, weights.size, usual_layers * ground.region.cells())
    tile = @painter.paint(ground, () => ahead.step(ground.grids, weights))
    weights_file.add_tile(edit weights, tile.layers)
    @strip.add_tile(ground.region, tile.layers, recipe.materials)
    report.add_tile(place, tile)
  })

  Painted { weights, preview: @strip.finish(), report }
}

// Reads the window's part of each grid into `grids`, and visits its tiles from the left.
fn each_tile(
  world: World,
  cuts: Cuts?,
  window: Window,
  edit grids: List<Rows>,
  visit: fn(Place, Ground),
) {
  world.read_grids(window.area, edit grids)
  for number, limit in window.limits {
    region = window.tile(number)
    place = Place { column: region.x / window.tile_size, row: region.y / window.tile_size }
    strokes = window.strokes(number)
    neighbors = cuts?.around(place) else []
    visit(place, Ground { region, limit, grids, strokes, neighbors })
  }
}
