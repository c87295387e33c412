// Repeatable value noise. A cell's value depends only on the seed and on its place in the world, so
// tiles meet without seams.
//
// Each octave has a random value at each corner of a square lattice, and eases between them, first
// along x and then along y. Each has half the spacing and half the strength of the one before.
part proofs/noise

import ./noise_model { Wave, between, corner, eased, wave_of }
import ./patch { Block, Patch, Row, Sheet, at, blank_block, block_height, lanes, part_of, side }

pub type Spacing = Int where 1 <= it <= 65536

// Every octave needs a spacing of at least one cell.
pub data Pattern { seed: u32, spacing: Spacing, octaves: Int }
  where 1 <= octaves <= spacing.bit_width()

// It has the room that it works in, so each core needs its own.
pub type Noise { pub readonly pattern: Pattern, octaves: List<Octave>, corners: List<Corners> }
  claim @octaves.size == @pattern.octaves
  claim every number, octave in @octaves { octave.wave() == wave_of(@pattern, number) }

// The random values at the corners along one horizontal line of a lattice, from a patch's left.
type Corners = [u16; 3 * lanes]

const max_lines = side + 1

// `lines` begins with those that the latest patch touches, and `step_y` is how far the patch's top
// is below the first. Line n has its left half at 2n, and its right half next.
type Octave { lattice: Lattice, strength: u16, lines: List<Row>, step_y: Size = 0 }
  where lines.size == 2 * max_lines,
    every line in 0..2 * max_lines {
      every k in 0..lanes { lines[line][k] <= strength }
    }

// The lattice is shifted so that the octaves' lines don't pile up into a visible grid.
//
// The lists are indexed by a cell's distance from a line, and go on past the next, so that a patch
// can take its entries in one piece. `easing` is how far the cell is eased from the line before it
// to the one after, and the other two are how many lines it has crossed.
type Lattice {
  seed: u32,
  spacing: Spacing,
  shift_x: Size,
  shift_y: Size,
  easing: List<u16>,
  crossed_in_row: List<Lane>,
  crossed_in_patch: List<Crossings>,
}
  claim @shift_x == Int(@seed & 0xffff) % @spacing and @shift_y == Int(@seed >> 16) % @spacing
  claim every step, easing in @easing { easing == eased(step, @spacing) }
  claim every step, crossed in @crossed_in_row { crossed == step / @spacing }
  claim every step, crossed in @crossed_in_patch { crossed == step / @spacing }

type Lane = u16 where it < lanes
type Crossings = u8 where it < side

pub fn Noise.new(pattern: Pattern) -> Noise {
  claim result.pattern == pattern

  var octaves = List<Octave>()
  for number in 0..pattern.octaves { octaves.push(Octave(pattern, number)) }
  Noise { pattern, octaves, corners: List.filled(max_lines, [u16(0); 3 * lanes]) }
}

fn Octave.new(pattern: Pattern, number: Size) -> Octave {
  require number < pattern.octaves
  claim result.wave() == wave_of(pattern, number)

  Octave {
    lattice: Lattice(hash(pattern.seed, u32(number), 0), pattern.spacing >> number),
    strength: u16((65535 << (pattern.octaves - 1 - number)) / ((1 << pattern.octaves) - 1)),
    lines: List.filled(2 * max_lines, [0; lanes]),
  }
}

fn Lattice.new(seed: u32, spacing: Spacing) -> Lattice {
  Lattice {
    seed,
    spacing,
    shift_x: Int(seed & 0xffff) % spacing,
    shift_y: Int(seed >> 16) % spacing,
    easing: List.filled_by(spacing + side - 1, step => ease(step % spacing * 65536 / spacing)),
    crossed_in_row: List.filled_by(spacing + lanes - 1, step => Lane(u16(step / spacing))),
    crossed_in_patch: List.filled_by(spacing + side - 1, step => Crossings(u8(step / spacing))),
  }
}

// Maps 0..65536 to itself along the curve 3t² - 2t³.
fn ease(t: Int) -> u16 { u16((t * t * (3 * 65536 - 2 * t)) >> 32) }

// Sets each cell of the patch to a value from 0 to 65535.
pub fn Noise.render(edit self, patch: Patch, edit values: Sheet) {
  claim @pattern == old @pattern
  claim every y in 0..patch.height {
    every x in 0..patch.width {
      at(values, x, y) == noise_model.value_at(@pattern, patch.x + x, patch.y + y)
    }
  }

  for edit octave in @octaves { octave.trace(patch, edit @corners) }
  add_octaves(@octaves, patch, edit values)
  prove every y in 0..patch.height {
    every x in 0..patch.width {
      at(values, x, y) == noise_model.value_at(@pattern, patch.x + x, patch.y + y)
    }
  } by {
    lines_give_noise(self, patch, x, y)
  }
}

// Works out the lines that the patch touches. Each corner is hashed only once.
simd fn Octave.trace(edit self, patch: Patch, edit room: [Corners]) {
  claim @wave() == old @wave() and @is_traced(patch, side)

  spacing = @lattice.spacing
  (x, y) = (patch.x + @lattice.shift_x, patch.y + @lattice.shift_y)
  (step_x, step_y) = (x % spacing, y % spacing)
  @step_y = step_y
  edit corners = room[..Int(@lattice.crossed_in_patch[step_y + patch.height - 1]) + 2]
  columns = Int(@lattice.crossed_in_patch[step_x + patch.width - 1]) + 2
  hash_corners(@lattice.seed, x / spacing, y / spacing, columns, edit corners)

  for half in 0..patch.width.ceil_div(lanes) {
    invariant @is_traced(patch, half * lanes)

    skipped = Int(@lattice.crossed_in_patch[step_x + half * lanes])
    step = step_x + half * lanes - skipped * spacing
    crossed = @lattice.crossed_in_row[step..step + lanes]
    easings = @lattice.easing[step..step + lanes]
    var picks = [Lane(0); lanes], easing: Row = [0; lanes]
    for k in 0..lanes { picks[k] = crossed[k] }
    for k in 0..lanes { easing[k] = easings[k] }

    spec count = min(lanes, patch.width - half * lanes)
    prove every k in 0..count {
      (x + half * lanes + k) / spacing == x / spacing + skipped + picks[k]
        and eased(x + half * lanes + k, spacing) == easing[k]
        and skipped + picks[k] + 1 < columns
    } by {
      steps_add(x, half * lanes + k, spacing)
      steps_add(step_x + half * lanes, k, spacing)
      steps_add(step_x + half * lanes + k, patch.width - 1 - half * lanes - k, spacing)
    }

    for line in 0..corners.size {
      invariant @is_traced(patch, half * lanes)
      invariant every done in 0..line {
        every k in 0..count {
          @lines[2 * done + half][k]
            == @wave().on_line(patch.x + half * lanes + k, y / spacing + done)
        }
      }

      near = corners[line][skipped..skipped + lanes + 1]
      values = ease_across(near, picks, easing, @strength)
      prove every k in 0..count {
        values[k] == @wave().on_line(patch.x + half * lanes + k, y / spacing + line)
      }

      @lines[2 * line + half] = values
    }
  }
}

inline fn hash_corners(seed: u32, left: Size, top: Size, columns: Size, edit corners: [Corners]) {
  claim every line, values in corners { is_hashed(values, columns, seed, left, top + line) }

  for column in 0..columns by 16 {
    for line in 0..corners.size {
      invariant every each, values in corners {
        is_hashed(values, if each < line { column + 16 } else { column }, seed, left, top + each)
      }

      edit values = corners[line][column..column + 16]
      for k in 0..16 { values[k] = hash_corner(seed, left, column + k, top, line) }
    }
  }
}

inline fn hash_corner(seed: u32, left: Size, column: Size, top: Size, line: Size) -> u16 {
  claim result == corner(seed, left + column, top + line)

  (x, y) = (u32.wrap(left) +% u32(column), u32.wrap(top) +% u32(line))
  prove x == u32.wrap(left + column) and y == u32.wrap(top + line)
  u16(hash(seed, x, y) >> 16)
}

// Each cell lies between the corner that it picks and the next.
inline fn ease_across(corners: [u16], picks: [Lane; lanes], easing: Row, strength: u16) -> Row {
  require corners.size == lanes + 1
  claim every k in 0..lanes { result[k] <= strength }
  claim every k in 0..lanes {
    result[k] == between(
      corners[Int(picks[k])] * strength / 65536,
      corners[Int(picks[k]) + 1] * strength / 65536,
      easing[k],
    )
  }

  var lefts: Row = [0; lanes], rights: Row = [0; lanes], values: Row = [0; lanes]
  for k in 0..lanes { lefts[k] = corners[k] }
  for k in 0..lanes { rights[k] = corners[k + 1] }
  for k in 0..lanes {
    (left, right) = (lefts[Int(picks[k])], rights[Int(picks[k])])
    values[k] = interpolate(part_of(left, strength), part_of(right, strength), easing[k])
  }

  values
}

// Two blocks stay in registers while every octave is added to them. No sum is above the octaves'
// total strength, so only that needs a guard.
simd fn add_octaves(octaves: [Octave], patch: Patch, edit values: Sheet) {
  claim every number in 0..2 * patch.height.ceil_div(block_height) {
    is_sum(values[number], octaves, number % 2, number / 2)
  }

  for level in 0..patch.height.ceil_div(block_height) {
    var left = blank_block, right = blank_block
    sum_level(octaves, level, edit left, edit right)
    put_level(left, right, level, edit values)
  }
}

inline fn put_level(left: Block, right: Block, level: Size, edit values: Sheet) {
  require 2 * level < values.size
  claim values[2 * level] == left and values[2 * level + 1] == right
  claim every number in 0..2 * level { values[number] == (old values)[number] }

  for y in 0..block_height {
    values[2 * level][y] = left[y]
    values[2 * level + 1][y] = right[y]
  }
}

inline fn sum_level(octaves: [Octave], level: Size, edit left: Block, edit right: Block) {
  proved require is_at_most(left, 0) and is_at_most(right, 0)
  claim is_sum(left, octaves, 0, level) and is_sum(right, octaves, 1, level)

  var highest: u16 = 0
  for octave in octaves {
    raised = highest + octave.strength
    add_octave(octave, level, highest, edit left, edit right)
    highest = raised
  }
}

inline fn add_octave(
  octave: Octave,
  level: Size,
  highest: u16,
  edit left: Block,
  edit right: Block,
) {
  proved require highest + octave.strength <= 65535
  proved require is_at_most(left, highest) and is_at_most(right, highest)
  claim is_at_most(left, highest + octave.strength) and is_at_most(right, highest + octave.strength)
  claim is_added(old left, left, block_height, octave, 0, level)
  claim is_added(old right, right, block_height, octave, 1, level)

  top = octave.step_y + level * block_height
  crossed = octave.lattice.crossed_in_patch[top..top + block_height]
  easing = octave.lattice.easing[top..top + block_height]
  lines = octave.lines[..]
  for y in 0..block_height {
    invariant is_added(old left, left, y, octave, 0, level)
    invariant is_added(old right, right, y, octave, 1, level)

    line = 2 * Int(crossed[y])
    prove every k in 0..lanes {
      octave.at(0, level * block_height + y, k)
          == between(lines[line][k], lines[line + 2][k], easing[y])
        and octave.at(1, level * block_height + y, k)
          == between(lines[line + 1][k], lines[line + 3][k], easing[y])
    }

    add_interpolated(
      edit left[y],
      highest,
      lines[line],
      lines[line + 2],
      octave.strength,
      easing[y],
    )
    add_interpolated(
      edit right[y],
      highest,
      lines[line + 1],
      lines[line + 3],
      octave.strength,
      easing[y],
    )
  }
}

inline fn add_interpolated(
  edit sums: Row,
  highest: u16,
  upper: Row,
  lower: Row,
  strength: u16,
  easing: u16,
) {
  proved require Int(highest) + strength <= 65535
  proved require every k in 0..lanes {
    sums[k] <= highest and upper[k] <= strength and lower[k] <= strength
  }

  claim every k in 0..lanes { sums[k] <= highest + strength }
  claim every k in 0..lanes {
    sums[k] == (old sums)[k] + between(upper[k], lower[k], easing)
  }

  // The claim shows that this never wraps, and a guard would slow the loop.
  for k in 0..lanes { sums[k] = sums[k] +% interpolate(upper[k], lower[k], easing) }
}

inline fn interpolate(from: u16, to: u16, easing: u16) -> u16 {
  claim result <= max(from, to)
  claim result == between(from, to, easing)

  part_of(from, ~easing) + part_of(to, easing)
}

pub inline fn hash(seed: u32, x: u32, y: u32) -> u32 {
  var bits = (x *% 0x9e37_79b1) ^ (seed +% y *% 0x85eb_ca77)
  bits = (bits ^ (bits >> 16)) *% 0x7feb_352d
  (bits ^ (bits >> 15)) *% 0x846c_a68b
}
