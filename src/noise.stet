// Repeatable value noise. A cell's value depends only on the seed and on its place in the world, so
// tiles meet without seams.
//
// Each octave has a random value at each corner of a square lattice, and eases between them, first
// along x and then along y. Each has half the spacing and half the strength of the one before.
import ./region { Region }

pub type Spacing = Int where 1 <= it <= 65536

// Every octave needs a spacing of at least one cell.
pub data Pattern { seed: u32, spacing: Spacing, octaves: Int }
  where 1 <= octaves <= spacing.bit_width()

pub type Noise { octaves: List<Octave> }

// `easing` has an entry for each cell from one lattice line to the next. The lattice is shifted so
// that the octaves' lines don't pile up into a visible grid.
type Octave { seed: u32, strength: u16, shift_x: Size, shift_y: Size, easing: List<u16> }

pub fn Noise.new(pattern: Pattern) -> Noise {
  Noise { octaves: List.filled_by(pattern.octaves, number => Octave(pattern, number)) }
}

fn Octave.new(pattern: Pattern, number: Size) -> Octave {
  spacing = pattern.spacing >> number
  seed = hash(pattern.seed, u32(number), 0)
  Octave {
    seed,
    strength: u16((65535 << (pattern.octaves - 1 - number)) / ((1 << pattern.octaves) - 1)),
    shift_x: Int(seed & 0xffff) % spacing,
    shift_y: Int(seed >> 16) % spacing,
    easing: List.filled_by(spacing, step => ease(step * 65536 / spacing)),
  }
}

// Maps 0..65536 to itself along the curve 3t² - 2t³.
fn ease(t: Int) -> u16 { u16((t * t * (3 * 65536 - 2 * t)) >> 32) }

// Returns a value from 0 to 65535 for each cell of the region, row by row.
pub fn Noise.render(self, region: Region) -> List<u16> {
  var values = List.filled(region.cells(), u16(0))
  for octave in @octaves { octave.add_to(edit values, region) }
  values
}

// Hashes only once for each lattice line that crosses the region, so a cell costs just one blend.
simd fn Octave.add_to(self, edit values: [u16], region: Region) {
  spacing = @easing.size
  width = region.width
  columns = @columns(region)
  var line = (region.y + @shift_y) / spacing, step = (region.y + @shift_y) % spacing
  var upper = List.filled(width, u16(0)), lower = List.filled(width, u16(0))
  @trace_line(line, columns, edit upper)
  @trace_line(line + 1, columns, edit lower)
  for y in 0..region.height {
    if step == spacing {
      (line, step) = (line + 1, 0)
      swap(edit upper, edit lower)
      @trace_line(line + 1, columns, edit lower)
    }

    add_blend(edit values.chunk(y, width), upper, lower, @easing[step])
    step += 1
  }
}

// For each column of a region, the lattice line to its left, and how far it is eased to the next.
data Columns { lines: List<u32>, easing: List<u16> }

fn Octave.columns(self, region: Region) -> Columns {
  spacing = @easing.size
  var lines = List.filled(region.width, u32(0)), easing = List.filled(region.width, u16(0))
  var line = (region.x + @shift_x) / spacing, step = (region.x + @shift_x) % spacing, x: Size = 0
  while x < region.width {
    run = min(spacing - step, region.width - x)
    lines[x..x + run].fill(u32.wrap(line))
    easing[x..x + run].copy_from(@easing[step..step + run])
    (line, step, x) = (line + 1, 0, x + run)
  }

  Columns { lines, easing }
}

// Works out the octave's values along one horizontal line of its lattice.
inline fn Octave.trace_line(self, line: Int, columns: Columns, edit values: [u16]) {
  lines = columns.lines[..values.size]
  easing = columns.easing[..values.size]
  y = u32.wrap(line)
  for x in 0..values.size {
    values[x] = blend(@corner(lines[x], y), @corner(lines[x] +% 1, y), easing[x])
  }
}

inline fn add_blend(edit values: [u16], upper: [u16], lower: [u16], easing: u16) {
  require upper.size == values.size, lower.size == values.size

  for x in 0..values.size { values[x] += blend(upper[x], lower[x], easing) }
}

inline fn Octave.corner(self, x: u32, y: u32) -> u16 {
  part_of(u16(hash(@seed, x, y) >> 16), @strength)
}

inline fn blend(from: u16, to: u16, easing: u16) -> u16 {
  part_of(from, ~easing) + part_of(to, easing)
}

inline fn part_of(value: u16, fraction: u16) -> u16 { u16((u32(value) * u32(fraction)) >> 16) }

inline fn hash(seed: u32, x: u32, y: u32) -> u32 {
  var bits = (x *% 0x9e37_79b1) ^ (seed +% y *% 0x85eb_ca77)
  bits = (bits ^ (bits >> 16)) *% 0x7feb_352d
  (bits ^ (bits >> 15)) *% 0x846c_a68b
}
