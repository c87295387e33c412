// Repeatable value noise. A cell's value depends only on the seed and on its place in the world, so
// tiles meet without seams.
//
// Each octave has a random value at each corner of a square lattice, and eases between them, first
// along x and then along y. Each has half the spacing and half the strength of the one before.
import ./patch { Patch, Row, Sheet, blank_block, block_height, lanes, part_of, side }

pub type Spacing = Int where 1 <= it <= 65536

// Every octave needs a spacing of at least one cell.
pub data Pattern { seed: u32, spacing: Spacing, octaves: Int }
  where 1 <= octaves <= spacing.bit_width()

// It has the room that it works in, so each core needs its own.
pub type Noise { octaves: List<Octave>, corners: List<Corners> }

// The random values at the corners along one horizontal line of a lattice, from a patch's left.
type Corners = [u16; 3 * lanes]

const max_lines = side + 1

// `lines` begins with those that the latest patch touches, and `step_y` is how far the patch's top
// is below the first. Line n has its left half at 2n, and its right half next.
type Octave { lattice: Lattice, strength: u16, lines: List<Row>, step_y: Size = 0 }
  where lines.size == 2 * max_lines,
    every at in 0..2 * max_lines {
      every k in 0..lanes { lines[at][k] <= strength }
    }

// The lattice is shifted so that the octaves' lines don't pile up into a visible grid.
//
// The lists are indexed by a cell's distance from a line, and go on past the next, so that a patch
// can take its entries in one piece. `easing` is how far the cell is eased from the line before it
// to the one after, and the other two are how many lines it has crossed.
type Lattice {
  seed: u32,
  spacing: Spacing,
  shift_x: Size,
  shift_y: Size,
  easing: List<u16>,
  crossed_in_row: List<Lane>,
  crossed_in_patch: List<Crossings>,
}

type Lane = u16 where it < lanes
type Crossings = u8 where it < side

pub fn Noise.new(pattern: Pattern) -> Noise {
  Noise {
    octaves: List.filled_by(pattern.octaves, number => Octave(pattern, number)),
    corners: List.filled(max_lines, [u16(0); 3 * lanes]),
  }
}

fn Octave.new(pattern: Pattern, number: Size) -> Octave {
  Octave {
    lattice: Lattice(hash(pattern.seed, u32(number), 0), pattern.spacing >> number),
    strength: u16((65535 << (pattern.octaves - 1 - number)) / ((1 << pattern.octaves) - 1)),
    lines: List.filled(2 * max_lines, [0; lanes]),
  }
}

fn Lattice.new(seed: u32, spacing: Spacing) -> Lattice {
  Lattice {
    seed,
    spacing,
    shift_x: Int(seed & 0xffff) % spacing,
    shift_y: Int(seed >> 16) % spacing,
    easing: List.filled_by(spacing + side - 1, step => ease(step % spacing * 65536 / spacing)),
    crossed_in_row: List.filled_by(spacing + lanes - 1, step => Lane(u16(step / spacing))),
    crossed_in_patch: List.filled_by(spacing + side - 1, step => Crossings(u8(step / spacing))),
  }
}

// Maps 0..65536 to itself along the curve 3t² - 2t³.
fn ease(t: Int) -> u16 { u16((t * t * (3 * 65536 - 2 * t)) >> 32) }

// Sets each cell of the patch to a value from 0 to 65535.
pub fn Noise.render(edit self, patch: Patch, edit values: Sheet) {
  for edit octave in @octaves { octave.trace(patch, edit @corners) }
  add_octaves(@octaves, patch.height, edit values)
}

// Works out the lines that the patch touches. Each corner is hashed only once.
simd fn Octave.trace(edit self, patch: Patch, edit room: [Corners]) {
  spacing = @lattice.spacing
  (x, y) = (patch.x + @lattice.shift_x, patch.y + @lattice.shift_y)
  (step_x, step_y) = (x % spacing, y % spacing)
  @step_y = step_y
  edit corners = room[..Int(@lattice.crossed_in_patch[step_y + patch.height - 1]) + 2]
  columns = Int(@lattice.crossed_in_patch[step_x + patch.width - 1]) + 2
  hash_corners(@lattice.seed, u32.wrap(x / spacing), u32.wrap(y / spacing), columns, edit corners)

  for half in 0..patch.width.ceil_div(lanes) {
    skipped = Int(@lattice.crossed_in_patch[step_x + half * lanes])
    step = step_x + half * lanes - skipped * spacing
    crossed = @lattice.crossed_in_row[step..step + lanes]
    easings = @lattice.easing[step..step + lanes]
    var picks = [Lane(0); lanes], easing: Row = [0; lanes]
    for k in 0..lanes { picks[k] = crossed[k] }
    for k in 0..lanes { easing[k] = easings[k] }
    for line in 0..corners.size {
      near = corners[line][skipped..skipped + lanes + 1]
      @lines[2 * line + half] = ease_across(near, picks, easing, @strength)
    }
  }
}

inline fn hash_corners(seed: u32, left: u32, top: u32, columns: Size, edit corners: [Corners]) {
  for column in 0..columns by 16 {
    for line in 0..corners.size {
      edit values = corners[line][column..column + 16]
      for k in 0..16 {
        values[k] = u16(hash(seed, left +% u32(column + k), top +% u32(line)) >> 16)
      }
    }
  }
}

// Each cell lies between the corner that it picks and the next.
inline fn ease_across(corners: [u16], picks: [Lane; lanes], easing: Row, strength: u16) -> Row {
  require corners.size == lanes + 1
  claim every k in 0..lanes { result[k] <= strength }

  var lefts: Row = [0; lanes], rights: Row = [0; lanes], values: Row = [0; lanes]
  for k in 0..lanes { lefts[k] = corners[k] }
  for k in 0..lanes { rights[k] = corners[k + 1] }
  for k in 0..lanes {
    (left, right) = (lefts[Int(picks[k])], rights[Int(picks[k])])
    values[k] = blend(part_of(left, strength), part_of(right, strength), easing[k])
  }

  values
}

// Two blocks stay in registers while every octave is added to them. No sum is above the octaves'
// total strength, so only that needs a guard.
simd fn add_octaves(octaves: [Octave], height: Size, edit values: Sheet) {
  require height <= side

  for level in 0..height.ceil_div(block_height) {
    var left = blank_block, right = blank_block, highest: u16 = 0
    for octave in octaves {
      invariant every y in 0..block_height {
        every k in 0..lanes { left[y][k] <= highest }
      }

      invariant every y in 0..block_height {
        every k in 0..lanes { right[y][k] <= highest }
      }

      raised = highest + octave.strength
      top = octave.step_y + level * block_height
      crossed = octave.lattice.crossed_in_patch[top..top + block_height]
      easing = octave.lattice.easing[top..top + block_height]
      lines = octave.lines[..]
      for y in 0..block_height {
        invariant every row in 0..block_height {
          every k in 0..lanes {
            left[row][k] <= if row < y { raised } else { highest }
          }
        }

        invariant every row in 0..block_height {
          every k in 0..lanes {
            right[row][k] <= if row < y { raised } else { highest }
          }
        }

        at = 2 * Int(crossed[y])
        add_blend(edit left[y], highest, lines[at], lines[at + 2], octave.strength, easing[y])
        add_blend(edit right[y], highest, lines[at + 1], lines[at + 3], octave.strength, easing[y])
      }

      highest = raised
    }

    for y in 0..block_height {
      values[2 * level][y] = left[y]
      values[2 * level + 1][y] = right[y]
    }
  }
}

inline fn add_blend(
  edit sums: Row,
  highest: u16,
  upper: Row,
  lower: Row,
  strength: u16,
  easing: u16,
) {
  proved require Int(highest) + strength <= 65535
  proved require every k in 0..lanes {
    sums[k] <= highest and upper[k] <= strength and lower[k] <= strength
  }

  claim every k in 0..lanes { sums[k] <= highest + strength }

  for k in 0..lanes {
    invariant every j in 0..lanes {
      sums[j] <= if j < k { highest + strength } else { highest }
    }

    sums[k] += blend(upper[k], lower[k], easing)
  }
}

inline fn blend(from: u16, to: u16, easing: u16) -> u16 {
  claim result <= max(from, to)

  part_of(from, ~easing) + part_of(to, easing)
}

inline fn hash(seed: u32, x: u32, y: u32) -> u32 {
  var bits = (x *% 0x9e37_79b1) ^ (seed +% y *% 0x85eb_ca77)
  bits = (bits ^ (bits >> 16)) *% 0x7feb_352d
  (bits ^ (bits >> 15)) *% 0x846c_a68b
}
