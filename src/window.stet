// A window is some tiles that lie side by side, and is what a core paints at one time. It's narrow
// enough to stay near that core's cache, and wide enough that reading it a row at a time is cheap.
import ./canvas { Layer }
import ./recipe { TileSize }
import ./region { Region }

// `strokes` has a list for each tile, with the strokes that have any paint in it.
pub data Window { area: Region, tile_size: TileSize, strokes: List<List<Layer>> }

pub fn Window.new(area: Region, tile_size: TileSize) -> Window {
  Window { area, tile_size, strokes: List.filled(area.width.ceil_div(tile_size), []) }
}

pub fn Window.tile(self, number: Size) -> Region {
  left = number * @tile_size
  Region { ..@area, x: @area.x + left, width: min(@tile_size, @area.width - left) }
}

// Hands out the paint in one row of a stroke to the tiles. The materials have to come in order.
pub fn Window.add_stroke_row(edit self, material: Size, y: Size, row: [u8]) {
  require row.size == @area.width

  var x: Size = 0
  while canvas.find_paint(row[x..]) is some(skipped) {
    number = (x + skipped) / @tile_size
    tile = @tile(number)
    edit layers = @strokes[number]
    if layers.last()?.material != material {
      layers.push(Layer { material, weights: List.filled(tile.cells(), u8(0)) })
    }

    x = tile.x + tile.width - @area.x
    edit weights = layers[layers.size - 1].weights.chunk(y - tile.y, tile.width)
    weights.copy_from(row[x - tile.width..x])
  }
}

// Cuts it into nearly equal windows. Each has one tile, or else is at most `max_width` cells wide.
pub fn Window.split(take self, max_width: Size) -> List<Window> {
  count = @strokes.size.ceil_div(max(max_width / @tile_size, 1))
  tiles_in_each = @strokes.size.ceil_div(count)
  var windows = List<Window>()
  for first in 0..@strokes.size by tiles_in_each {
    left = first * @tile_size
    width = min(tiles_in_each * @tile_size, @area.width - left)
    var window = Window(Region { ..@area, x: @area.x + left, width }, @tile_size)
    for number, edit layers in window.strokes { layers = @strokes[first + number].take() }
    windows.push(window)
  }

  windows
}
