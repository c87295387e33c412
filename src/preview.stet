// A picture of the painted world. Each pixel is the average color of a square of cells, so a thin
// stroke still leaves a trace when the world is scaled down.
import ./canvas { Layer }
import ./patch { Row, lanes }
import ./recipe { Material }
import ./region { Region, nowhere }

// The world's size in cells, and the cells along a pixel's side.
pub data Frame { width: Size, height: Size, step: Size } where step > 0

pub fn Frame.new(width: Size, height: Size, max_side: Size) -> Frame {
  Frame { width, height, step: max(width, height).ceil_div(max_side) }
}

pub fn Frame.columns(self) -> Size { @width.ceil_div(@step) }
pub fn Frame.rows(self) -> Size { @height.ceil_div(@step) }

// Red, green and blue, each summed over cells and their weights.
type Sums = [Int; 3]

// Returns a pixel's color from its sums over all its cells.
inline fn Frame.average(self, column: Size, row: Size, sums: Sums) -> [u8; 3] {
  weight = 255 * min(@step, @width - column * @step) * min(@step, @height - row * @step)
  [
    u8((sums[0] + weight / 2) / weight),
    u8((sums[1] + weight / 2) / weight),
    u8((sums[2] + weight / 2) / weight),
  ]
}

// Returns how many pixels lie wholly before the cell `end`, along a side of `length` cells.
fn Frame.whole_pixels(self, end: Size, length: Size) -> Size {
  if end == length { end.ceil_div(@step) } else { end / @step }
}

// The sums of the pixels that an area of cells touches.
pub type Strip {
  frame: Frame,
  area: Region = nowhere,
  pixels: Region = nowhere,
  sums: List<Sums> = [],
}

pub fn Strip.new(frame: Frame) -> Strip { Strip { frame } }

// Starts again on another area, in the same memory.
pub fn Strip.start(edit self, area: Region) {
  (x, y) = (area.x / @frame.step, area.y / @frame.step)
  (right, bottom) =
    ((area.x + area.width).ceil_div(@frame.step), (area.y + area.height).ceil_div(@frame.step))
  (@area, @pixels) = (area, Region { x, y, width: right - x, height: bottom - y })
  @sums.clear()
  @sums.grow_by(@pixels.cells(), [0; 3])
}

// So many rows of weights still add up within 16 bits.
const max_rows = 256

pub simd fn Strip.add_tile(edit self, tile: Region, layers: [Layer], materials: [Material]) {
  step = @frame.step
  var top: Size = 0
  while top < tile.height {
    row = (tile.y + top) / step
    height = min(min((row + 1) * step - tile.y, tile.height) - top, max_rows)
    edit pixels = @sums.chunk(row - @pixels.y, @pixels.width)
    var cursor = Cursor { pixel: tile.x / step - @pixels.x, cells_left: step - tile.x % step }
    for left in 0..tile.width by lanes {
      count = min(lanes, tile.width - left)
      var colors = [[u32(0); lanes]; 3]
      for layer in layers {
        weights = layer.weights[top * tile.width + left..]
        sums = if count == lanes {
          sum_columns(weights, tile.width, height, lanes)
        } else {
          sum_columns(weights, tile.width, height, count)
        }

        color = materials[layer.material].color
        for channel in 0..3 {
          for k in 0..lanes { colors[channel][k] += u32(sums[k]) * u32(color[channel]) }
        }
      }

      cursor.add(colors, count, step, edit pixels)
    }

    top += height
  }
}

// Returns the sums of the first `count` columns of `weights`, whose rows are `width` long.
inline fn sum_columns(weights: [u8], width: Size, height: Size, count: Size) -> Row {
  require height <= max_rows, count <= lanes

  var sums: Row = [0; lanes]
  for y in 0..height {
    row = weights[y * width..y * width + count]
    for k in 0..count { sums[k] += row[k] }
  }

  sums
}

// The pixel that the next column of cells belongs to, and how many more columns it takes.
data Cursor { pixel: Size, cells_left: Size }

inline fn Cursor.add(
  edit self,
  colors: [[u32; lanes]; 3],
  count: Size,
  step: Size,
  edit pixels: [Sums],
) {
  require count <= lanes

  var start: Size = 0
  while start < count {
    end = min(start + @cells_left, count)
    var red = 0, green = 0, blue = 0
    for k in start..end {
      red += colors[0][k]
      green += colors[1][k]
      blue += colors[2][k]
    }

    edit sums = pixels[@pixel]
    sums = [sums[0] + red, sums[1] + green, sums[2] + blue]
    @cells_left -= end - start
    if @cells_left == 0 { (@pixel, @cells_left) = (@pixel + 1, step) }
    start = end
  }
}

// A finished strip. `colors` has three bytes for each pixel, which are only set if all its cells
// are in the area. The others are in `rim`, by their column and row.
pub type Piece { area: Region, pixels: Region, colors: List<u8>, rim: List<((Size, Size), Sums)> }

pub fn Strip.finish(self) -> Piece {
  (left, top) = (@area.x.ceil_div(@frame.step), @area.y.ceil_div(@frame.step))
  right = @frame.whole_pixels(@area.x + @area.width, @frame.width)
  bottom = @frame.whole_pixels(@area.y + @area.height, @frame.height)
  var piece = Piece {
    area: @area,
    pixels: @pixels,
    colors: List.filled(3 * @sums.size, u8(0)),
    rim: [],
  }

  for y in 0..@pixels.height {
    edit colors = piece.colors.chunk(y, 3 * @pixels.width)
    for x, sums in @sums.chunk(y, @pixels.width) {
      (column, row) = (@pixels.x + x, @pixels.y + y)
      if left <= column < right and top <= row < bottom {
        colors.chunk(x, 3).copy_from(@frame.average(column, row, sums))
      } else {
        piece.rim.push(((column, row), sums))
      }
    }
  }

  piece
}

// `colors` has the rows from `top` on, which later pieces may add to, and `shared` has the sums of
// their pixels that several pieces have a part of.
pub type Preview {
  frame: Frame,
  top: Size = 0,
  colors: List<u8> = [],
  shared: Map<(Size, Size), Sums> = Map(),
}

pub fn Preview.new(frame: Frame) -> Preview { Preview { frame } }

// The pieces have to come in rows from the top, and each row from the left. Each row of pixels
// that's finished goes to `add_row`, with a red, a green and a blue byte for each.
pub fn Preview.append(edit self, piece: Piece, add_row: fn([u8])) {
  Piece { area, pixels, .. } = piece
  row_size = 3 * @frame.columns()
  @colors.grow_to(pixels.height * row_size, 0)
  for y in 0..pixels.height {
    start = y * row_size + 3 * pixels.x
    @colors[start..start + 3 * pixels.width].copy_from(piece.colors.chunk(y, 3 * pixels.width))
  }

  for (place, part) in piece.rim {
    edit sums = @shared.get_or_insert(place, [0; 3])
    for channel in 0..3 { sums[channel] += part[channel] }
  }

  if area.x + area.width == @frame.width {
    @finish_rows(@frame.whole_pixels(area.y + area.height, @frame.height), add_row)
  }
}

fn Preview.finish_rows(edit self, end: Size, add_row: fn([u8])) {
  columns = @frame.columns()
  for (column, row), sums in @shared {
    if row < end {
      @colors.chunk((row - @top) * columns + column, 3).copy_from(@frame.average(column, row, sums))
    }
  }

  @shared.retain((place, _) => place.1 >= end)
  for y in 0..end - @top { add_row(@colors.chunk(y, 3 * columns)) }
  @colors.clear()
  @top = end
}
