// A window is some tiles that lie side by side, and is what a core paints at one time. It's narrow
// enough to stay near that core's cache, and wide enough that reading it a row at a time is cheap.
import ./canvas { Layer }
import ./recipe { Limit, TileSize }
import ./region { Region }

// `limits` and `dabs` have an entry for each tile. Strokes are mostly blank, so only the runs that
// have paint are kept.
pub data Window { area: Region, tile_size: TileSize, limits: List<Limit>, dabs: List<List<Dab>> }

// The first `count` weights are those of a material in a tile's cells from `cell` on.
pub data Dab { material: Size, cell: Size, count: Size, weights: [u8; max_dab_size] }

const max_dab_size = 64

pub fn Window.new(area: Region, tile_size: TileSize, take limits: List<Limit>) -> Window {
  require limits.size == area.width.ceil_div(tile_size)

  Window { area, tile_size, dabs: List.filled(limits.size, []), limits }
}

pub fn Window.tile(self, number: Size) -> Region {
  left = number * @tile_size
  Region { ..@area, x: @area.x + left, width: min(@tile_size, @area.width - left) }
}

// Hands out the paint in one row of a stroke to the tiles.
pub fn Window.add_stroke_row(edit self, material: Size, y: Size, row: [u8]) {
  require row.size == @area.width

  var x: Size = 0
  while canvas.find_paint(row[x..]) is some(skipped) {
    number = (x + skipped) / @tile_size
    tile = @tile(number)
    start = x + skipped
    left = tile.x - @area.x
    x = min(start + max_dab_size, left + tile.width)
    var dab = Dab {
      material,
      cell: (y - tile.y) * tile.width + start - left,
      count: x - start,
      weights: [0; max_dab_size],
    }

    dab.weights[..dab.count].copy_from(row[start..x])
    @dabs[number].push(dab)
  }
}

// Returns the strokes that have any paint in a tile, in their materials' order.
pub fn Window.strokes(self, number: Size) -> List<Layer> {
  var layers = List<Layer>()
  for dab in @dabs[number] {
    at = layers.partition_point(layer => layer.material < dab.material)
    if layers.get(at)?.material != dab.material {
      layers.insert(at, Layer {
        material: dab.material,
        weights: List.filled(@tile(number).cells(), u8(0)),
      })
    }

    layers[at].weights[dab.cell..dab.cell + dab.count].copy_from(dab.weights[..dab.count])
  }

  layers
}

// Cuts it into nearly equal windows. Each has one tile, or else is at most `max_width` cells wide.
pub fn Window.split(take self, max_width: Size) -> List<Window> {
  count = @dabs.size.ceil_div(max(max_width / @tile_size, 1))
  tiles_in_each = @dabs.size.ceil_div(count)
  var windows = List<Window>()
  for first in 0..@dabs.size by tiles_in_each {
    left = first * @tile_size
    width = min(tiles_in_each * @tile_size, @area.width - left)
    limits = copy @limits[first..].first_items(tiles_in_each)
    var window = Window(Region { ..@area, x: @area.x + left, width }, @tile_size, limits)
    for number, edit dabs in window.dabs { dabs = @dabs[first + number].take() }
    windows.push(window)
  }

  windows
}
