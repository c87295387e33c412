// A picture of the painted world. Each pixel is the average color of a square of cells, so a thin
// stroke still leaves a trace when the world is scaled down.
import ./canvas { Layer }
import ./patch { Row, lanes }
import ./recipe { Material }
import ./region { Region }

// The world's size in cells, and the cells along a pixel's side.
pub data Frame { width: Size, height: Size, step: Size } where step > 0

pub fn Frame.new(width: Size, height: Size, max_side: Size) -> Frame {
  Frame { width, height, step: max(width, height).ceil_div(max_side) }
}

pub fn Frame.columns(self) -> Size { @width.ceil_div(@step) }
pub fn Frame.rows(self) -> Size { @height.ceil_div(@step) }

// Red, green and blue, each summed over cells and their weights.
type Sums = [Int; 3]

// The pixels that an area of cells touches. It may share those around its rim with other areas.
pub type Strip { frame: Frame, area: Region, pixels: Region, sums: List<Sums> }

pub fn Strip.new(frame: Frame, area: Region) -> Strip {
  (x, y) = (area.x / frame.step, area.y / frame.step)
  pixels = Region {
    x,
    y,
    width: (area.x + area.width).ceil_div(frame.step) - x,
    height: (area.y + area.height).ceil_div(frame.step) - y,
  }

  Strip { frame, area, pixels, sums: List.filled(pixels.cells(), [0; 3]) }
}

// So many rows of weights still add up within 16 bits.
const max_rows = 256

pub simd fn Strip.add_tile(edit self, tile: Region, layers: [Layer], materials: [Material]) {
  step = @frame.step
  var top: Size = 0
  while top < tile.height {
    row = (tile.y + top) / step
    height = min(min((row + 1) * step - tile.y, tile.height) - top, max_rows)
    edit pixels = @sums.chunk(row - @pixels.y, @pixels.width)
    var cursor = Cursor { pixel: tile.x / step - @pixels.x, cells_left: step - tile.x % step }
    for left in 0..tile.width by lanes {
      count = min(lanes, tile.width - left)
      var colors = [[u32(0); lanes]; 3]
      for layer in layers {
        weights = layer.weights[top * tile.width + left..]
        sums = if count == lanes {
          sum_columns(weights, tile.width, height, lanes)
        } else {
          sum_columns(weights, tile.width, height, count)
        }

        color = materials[layer.material].color
        for channel in 0..3 {
          for k in 0..lanes { colors[channel][k] += u32(sums[k]) * u32(color[channel]) }
        }
      }

      cursor.add(colors, count, step, edit pixels)
    }

    top += height
  }
}

// Returns the sums of the first `count` columns of `weights`, whose rows are `width` long.
inline fn sum_columns(weights: [u8], width: Size, height: Size, count: Size) -> Row {
  require height <= max_rows, count <= lanes

  var sums: Row = [0; lanes]
  for y in 0..height {
    invariant every k in 0..lanes { sums[k] <= 255 * y }

    row = weights[y * width..y * width + count]
    for k in 0..count {
      invariant every j in 0..lanes { sums[j] <= 255 * (y + Int(j < k)) }

      sums[k] += row[k]
    }
  }

  sums
}

// The pixel that the next column of cells belongs to, and how many more columns it takes.
data Cursor { pixel: Size, cells_left: Size }

inline fn Cursor.add(
  edit self,
  colors: [[u32; lanes]; 3],
  count: Size,
  step: Size,
  edit pixels: [Sums],
) {
  require count <= lanes

  var start: Size = 0
  while start < count {
    end = min(start + @cells_left, count)
    var red = 0, green = 0, blue = 0
    for k in start..end {
      red += colors[0][k]
      green += colors[1][k]
      blue += colors[2][k]
    }

    edit sums = pixels[@pixel]
    sums = [sums[0] + red, sums[1] + green, sums[2] + blue]
    @cells_left -= end - start
    if @cells_left == 0 { (@pixel, @cells_left) = (@pixel + 1, step) }
    start = end
  }
}

// `unfinished` has the rows after the finished ones, which later strips may add to.
pub type Preview { frame: Frame, finished_rows: Size = 0, unfinished: List<Sums> = [] }

pub fn Preview.new(frame: Frame) -> Preview { Preview { frame } }

// The strips have to come in rows from the top, and each row from the left. Each row of pixels
// that's finished goes to `add_row`, with a red, a green and a blue byte for each.
pub fn Preview.append(edit self, strip: Strip, add_row: fn([u8])) {
  columns = @frame.columns()
  @unfinished.grow_to(strip.pixels.height * columns, [0; 3])
  for y in 0..strip.pixels.height {
    edit sums = @unfinished[y * columns + strip.pixels.x..]
    for x, pixel in strip.sums.chunk(y, strip.pixels.width) {
      for channel in 0..3 { sums[x][channel] += pixel[channel] }
    }
  }

  if strip.area.x + strip.area.width == @frame.width {
    @finish_rows(strip.area.y + strip.area.height, add_row)
  }
}

// Finishes the rows of pixels whose cells are all above `bottom`.
fn Preview.finish_rows(edit self, bottom: Size, add_row: fn([u8])) {
  (columns, step) = (@frame.columns(), @frame.step)
  end = if bottom == @frame.height { @frame.rows() } else { bottom / step }
  var pixels = List.filled(3 * columns, u8(0))
  for row in @finished_rows..end {
    cells_down = min(step, @frame.height - row * step)
    for column, sums in @unfinished.chunk(row - @finished_rows, columns) {
      weight = 255 * cells_down * min(step, @frame.width - column * step)
      for channel, sum in sums {
        pixels[3 * column + channel] = u8((sum + weight / 2) / weight)
      }
    }

    add_row(pixels)
  }

  @unfinished.remove_range(0, (end - @finished_rows) * columns)
  @finished_rows = end
}
