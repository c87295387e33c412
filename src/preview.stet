// A picture of the painted world. Each pixel is the average color of a square of cells, so a thin
// stroke still leaves a trace when the world is scaled down.
import ./canvas { Layer }
import ./png
import ./recipe { Material }
import ./region { Region }

// The world's size in cells, and the cells along a pixel's side.
pub data Frame { width: Size, height: Size, step: Size } where step > 0

pub fn Frame.new(width: Size, height: Size, max_side: Size) -> Frame {
  Frame { width, height, step: max(width, height).ceil_div(max_side) }
}

fn Frame.columns(self) -> Size { @width.ceil_div(@step) }

// Red, green and blue, each summed over cells and their weights.
type Sums = [Int; 3]

// The rows of pixels that one band of cells touches. It may share its first and last with others.
pub type Strip { frame: Frame, top: Size, bottom: Size, sums: List<Sums> }

// The band has the rows of cells from `top` up to `bottom`.
pub fn Strip.new(frame: Frame, top: Size, bottom: Size) -> Strip {
  rows = bottom.ceil_div(frame.step) - top / frame.step
  Strip { frame, top, bottom, sums: List.filled(rows * frame.columns(), [0; 3]) }
}

pub fn Strip.add_tile(edit self, region: Region, layers: [Layer], materials: [Material]) {
  step = @frame.step
  columns = @frame.columns()
  var by_column = List.filled(region.width, u32(0))
  for layer in layers {
    for row in region.y / step..(region.y + region.height).ceil_div(step) {
      first = max(row * step - region.y, 0)
      end = min((row + 1) * step - region.y, region.height)
      sum_columns(layer.weights[first * region.width..end * region.width], edit by_column)
      edit pixels = @sums.chunk(row - @top / step, columns)
      add_color(edit pixels, by_column, region.x, step, materials[layer.material].color)
    }
  }
}

simd fn sum_columns(rows: [u8], edit sums: [u32]) {
  sums.fill(0)
  for start in 0..rows.size by sums.size {
    row = rows[start..start + sums.size]
    for x in 0..sums.size { sums[x] += row[x] }
  }
}

// `weights` are for the columns of cells from `left` on.
fn add_color(edit pixels: [Sums], weights: [u32], left: Size, step: Size, color: [u8; 3]) {
  for column in left / step..(left + weights.size).ceil_div(step) {
    var weight = 0
    for each in weights[
      max(column * step - left, 0)..min((column + 1) * step - left, weights.size)
    ] {
      weight += each
    }

    for channel in 0..3 { pixels[column][channel] += weight * color[channel] }
  }
}

// `unfinished` is the row that the next strip may add to.
pub type Preview { frame: Frame, pixels: List<u8>, unfinished: List<Sums> }

pub fn Preview.new(frame: Frame) -> Preview {
  Preview { frame, pixels: [], unfinished: List.filled(frame.columns(), [0; 3]) }
}

// The strips have to come in order, from the top.
pub fn Preview.append(edit self, strip: Strip) {
  var row = strip.top / @frame.step
  for sums in strip.sums.chunks(@frame.columns()) {
    for column, pixel in sums {
      for channel in 0..3 { @unfinished[column][channel] += pixel[channel] }
    }

    end = min((row + 1) * @frame.step, @frame.height)
    if end <= strip.bottom { @finish_row(end - row * @frame.step) }
    row += 1
  }
}

fn Preview.finish_row(edit self, cells_down: Size) {
  for column, sums in @unfinished {
    weight = 255 * cells_down * min(@frame.step, @frame.width - column * @frame.step)
    for sum in sums { @pixels.push(u8((sum + weight / 2) / weight)) }
  }

  @unfinished.fill([0; 3])
}

pub fn Preview.to_png(self) -> List<u8> {
  png.encode(@frame.columns(), @frame.height.ceil_div(@frame.step), @pixels)
}
