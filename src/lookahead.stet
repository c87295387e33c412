// Brings the next tile's grids into the cache, and the room for this one's output, a little at a
// time. A window is too large to stay there, and otherwise the core would wait for every row.
import ./region { Region }
import ./rows { Rows }

const line_size = 64

// `x` and `y` are the next of the tile's cells to fetch, and the output is fetched from `at` to
// `end`.
pub type Lookahead { tile: Region, x: Size = 0, y: Size = 0, at: Size, end: Size }

// Looks ahead to the tile on the right of `current`. That may be past the end of the grids, and the
// output beyond its list, since these are only hints.
pub fn Lookahead.after(current: Region, output_start: Size, output_size: Size) -> Lookahead {
  tile = Region { ..current, x: current.x + current.width }
  Lookahead { tile, at: output_start, end: output_start + output_size }
}

pub inline fn Lookahead.step(edit self, grids: [Rows], output: [u8]) {
  if @y < @tile.height {
    for rows in grids {
      at = (@y * rows.area.width + @tile.x + @x - rows.area.x) * rows.depth.bytes
      rows.bytes.prefetch(at)
      if rows.depth is :sixteen_bit { rows.bytes.prefetch(at + line_size) }
    }

    @x += line_size
    if @x >= @tile.width { (@x, @y) = (0, @y + 1) }
  } else if @at < @end {
    for line in 0..4 { output.prefetch(@at + line * line_size) }
    @at += 4 * line_size
  }
}
