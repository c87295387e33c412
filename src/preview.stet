// A picture of the painted world. Each pixel is the average color of a square of cells, so a thin
// stroke still leaves a trace when the world is scaled down.
import ./canvas { Layer }
import ./png
import ./recipe { Material }
import ./region { Region }

// The world's size in cells, and the cells along a pixel's side.
pub data Frame { width: Size, height: Size, step: Size } where step > 0

pub fn Frame.new(width: Size, height: Size, max_side: Size) -> Frame {
  Frame { width, height, step: max(width, height).ceil_div(max_side) }
}

fn Frame.columns(self) -> Size { @width.ceil_div(@step) }

// Red, green and blue, each summed over cells and their weights.
type Sums = [Int; 3]

// The pixels that an area of cells touches. It may share those around its rim with other areas.
pub type Strip { frame: Frame, area: Region, pixels: Region, sums: List<Sums> }

pub fn Strip.new(frame: Frame, area: Region) -> Strip {
  (x, y) = (area.x / frame.step, area.y / frame.step)
  pixels = Region {
    x,
    y,
    width: (area.x + area.width).ceil_div(frame.step) - x,
    height: (area.y + area.height).ceil_div(frame.step) - y,
  }

  Strip { frame, area, pixels, sums: List.filled(pixels.cells(), [0; 3]) }
}

pub fn Strip.add_tile(edit self, region: Region, layers: [Layer], materials: [Material]) {
  step = @frame.step
  var by_column = List.filled(region.width, u32(0))
  for layer in layers {
    for row in region.y / step..(region.y + region.height).ceil_div(step) {
      first = max(row * step - region.y, 0)
      end = min((row + 1) * step - region.y, region.height)
      sum_columns(layer.weights[first * region.width..end * region.width], edit by_column)
      edit pixels = @sums.chunk(row - @pixels.y, @pixels.width)
      add_color(
        edit pixels,
        by_column,
        region.x - @pixels.x * step,
        step,
        materials[layer.material].color,
      )
    }
  }
}

simd fn sum_columns(rows: [u8], edit sums: [u32]) {
  sums.fill(0)
  for start in 0..rows.size by sums.size {
    row = rows[start..start + sums.size]
    for x in 0..sums.size { sums[x] += row[x] }
  }
}

// `weights` are for the columns of cells from `left` on.
fn add_color(edit pixels: [Sums], weights: [u32], left: Size, step: Size, color: [u8; 3]) {
  for column in left / step..(left + weights.size).ceil_div(step) {
    var weight = 0
    for each in weights[
      max(column * step - left, 0)..min((column + 1) * step - left, weights.size)
    ] {
      weight += each
    }

    for channel in 0..3 { pixels[column][channel] += weight * color[channel] }
  }
}

// `unfinished` has the rows after those in `pixels`, which later strips may add to.
pub type Preview {
  frame: Frame,
  pixels: List<u8> = [],
  finished_rows: Size = 0,
  unfinished: List<Sums> = [],
}

pub fn Preview.new(frame: Frame) -> Preview { Preview { frame } }

// The strips have to come in rows from the top, and each row from the left.
pub fn Preview.append(edit self, strip: Strip) {
  columns = @frame.columns()
  @unfinished.grow_to(strip.pixels.height * columns, [0; 3])
  for y in 0..strip.pixels.height {
    edit sums = @unfinished[y * columns + strip.pixels.x..]
    for x, pixel in strip.sums.chunk(y, strip.pixels.width) {
      for channel in 0..3 { sums[x][channel] += pixel[channel] }
    }
  }

  if strip.area.x + strip.area.width == @frame.width {
    @finish_rows(strip.area.y + strip.area.height)
  }
}

// Finishes the rows of pixels whose cells are all above `bottom`.
fn Preview.finish_rows(edit self, bottom: Size) {
  (columns, step) = (@frame.columns(), @frame.step)
  end = if bottom == @frame.height { bottom.ceil_div(step) } else { bottom / step }
  for row in @finished_rows..end {
    cells_down = min(step, @frame.height - row * step)
    for column, sums in @unfinished.chunk(row - @finished_rows, columns) {
      weight = 255 * cells_down * min(step, @frame.width - column * step)
      for sum in sums { @pixels.push(u8((sum + weight / 2) / weight)) }
    }
  }

  @unfinished.remove_range(0, (end - @finished_rows) * columns)
  @finished_rows = end
}

pub fn Preview.to_png(self) -> List<u8> {
  png.encode(@frame.columns(), @frame.height.ceil_div(@frame.step), @pixels)
}
