// How each of a world's tiles is cut down to its limit. Blending has to know that of a tile's
// neighbors before it paints the tile.
import ./blend { Cut, Neighbor }
import ./recipe { Place, TileSize }
import ./region { Region }

// `tiles` has a position in `kinds` for each tile, row by row. Many tiles are cut alike, so that
// takes far less room than a cut for each. A tile that isn't cut down is of the kind none.
pub type Cuts {
  width: Size,
  height: Size,
  tile_size: TileSize,
  tiles: List<u32> = [],
  kinds: List<Cut?> = [],
  positions: Map<Cut?, u32> = Map(),
}

pub fn Cuts.new(width: Size, height: Size, tile_size: TileSize) -> Cuts {
  Cuts { width, height, tile_size }
}

// Adds the tiles that come next.
pub fn Cuts.extend(edit self, cuts: [Cut?]) {
  for cut in cuts {
    position = @positions.get_or_insert(cut, u32(@kinds.size))
    if position == @kinds.size { @kinds.push(cut) }
    @tiles.push(position)
  }
}

// Returns the cut-down tiles that touch this one. No other is nearer than a tile's side, and a
// blend is no wider than that.
pub fn Cuts.around(self, place: Place) -> List<Neighbor> {
  (columns, rows) = (@width.ceil_div(@tile_size), @height.ceil_div(@tile_size))
  var neighbors = List<Neighbor>()
  for row in max(place.row - 1, 0)..min(place.row + 2, rows) {
    for column in max(place.column - 1, 0)..min(place.column + 2, columns) {
      if (column, row) == (place.column, place.row) { continue }
      cut = @kinds[@tiles[row * columns + column]] else continue
      (x, y) = (column * @tile_size, row * @tile_size)
      (width, height) = (min(@tile_size, @width - x), min(@tile_size, @height - y))
      neighbors.push(Neighbor { region: Region { x, y, width, height }, cut })
    }
  }

  neighbors
}
