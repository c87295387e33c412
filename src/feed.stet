// Hands out a world's windows with their strokes and limits, in the order that their tiles are
// saved.
//
// Strokes are quickest to read in whole rows, so that's done here for a row of tiles. Only one core
// can be here at a time, so each turn reads just its share of the next row of tiles.
import ./limits { Limits }
import ./region { Region }
import ./window { Window }
import ./world { World }

// `ready` has the next window last. `coming` is the row of tiles after those, if there is one, and
// has its strokes down to `read_to`.
pub type Feed {
  max_width: Size,
  limits: Limits,
  ready: List<Window> = [],
  coming: Window?,
  read_to: Size = 0,
}

pub fn Feed.new(world: World, max_width: Size) -> Feed {
  var limits = Limits(world.recipe)
  coming = row_of_tiles(world, 0, edit limits)
  Feed { max_width, limits, coming }
}

fn row_of_tiles(world: World, top: Size, edit limits: Limits) -> Window? {
  if top == world.height { return none }
  size = world.recipe.tile_size
  area = Region { x: 0, y: top, width: world.width, height: min(size, world.height - top) }
  Window(area, size, limits.next_row(world.recipe, world.width.ceil_div(size)))
}

pub fn Feed.next(edit self, world: World) -> Window? {
  if @ready.is_empty() {
    @read_share(world, 1)
    after = row_of_tiles(world, @read_to, edit @limits)
    @ready = (try replace(edit @coming, after)).split(@max_width)
    @ready.reverse()
  }

  @read_share(world, @ready.size)
  @ready.pop()
}

// Reads the strokes of one of `turns` equal parts of the rows that are left.
fn Feed.read_share(edit self, world: World, turns: Size) {
  edit window = @coming else return
  rows = (window.area.y + window.area.height - @read_to).ceil_div(turns)
  world.read_strokes(@read_to, @read_to + rows, edit window)
  @read_to += rows
}
