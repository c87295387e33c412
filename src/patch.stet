// A tile is painted in patches of up to 64 by 64 cells, and each patch in 16 blocks of 32 by 8.
//
// A block's row is one vector of AVX-512, or two of AVX2. A block is small enough to stay in
// registers, and to lie wholly on one side of most edges.
part proofs/patch

import ./region { Region }

pub const side = 64
pub const lanes = 32
pub const block_height = 8
pub const block_count = 16

pub type Row = [u16; lanes]
pub type Block = [Row; block_height]

// A number for each cell of a patch. The blocks go two abreast, from the top. Where a patch is cut
// short, the cells beyond it may hold anything.
pub type Sheet = [Block; block_count]

// A weight, or a rule's cover of a cell, out of 255. It has a 16-bit lane to be multiplied in.
pub type Weight = u16 where it <= 255
pub type WeightRow = [Weight; lanes]
pub type Weights = [WeightRow; block_height]

pub type WeightSheet = [Weights; block_count]

// A block's weights, packed to be stored.
pub type Cover = [[u8; lanes]; block_height]

// Some of a patch's blocks, with a bit for each.
pub type Blocks = u16

pub const no_weights: Weights = [[0; lanes]; block_height]
pub const blank_block: Block = [[0; lanes]; block_height]

// A patch is a region of the world that's no larger than a sheet.
pub type Patch = Region where 1 <= it.width <= side and 1 <= it.height <= side

// The block that has the cell that's `x` across a patch and `y` down it.
pub spec fn block_at(x: Int, y: Int) -> Int { y / block_height * 2 + x / lanes }

// A sheet's number for that cell.
pub spec fn at<T: Exact>(sheet: [[[T; lanes]; block_height]; block_count], x: Int, y: Int) -> T {
  require 0 <= x < side, 0 <= y < side

  sheet[block_at(x, y)][y % block_height][x % lanes]
}

pub spec fn has(blocks: Blocks, number: Int) -> Bool { has_bit(blocks, number) }

// Returns the patches of a tile, row by row.
pub fn cut(tile: Region) -> List<Patch> {
  claim is_cut(tile, result)

  var patches = List<Patch>(), x: Size = 0, y: Size = 0
  while x < tile.width and y < tile.height {
    invariant are_in_order(tile, patches) and next_corner(tile, patches) == (x, y)

    (width, height) = (min(side, tile.width - x), min(side, tile.height - y))
    patches.push(Region { x: tile.x + x, y: tile.y + y, width, height })
    if x + width < tile.width { x += width } else { (x, y) = (0, y + height) }
  }

  patches
}

// The patches fill the tile, with no gap or overlap.
pub spec fn is_cut(tile: Region, patches: [Patch]) -> Bool {
  are_in_order(tile, patches)
    and (tile.width == 0 or next_corner(tile, patches) == (0, tile.height))
}

spec fn are_in_order(tile: Region, patches: [Patch]) -> Bool {
  every number, patch in patches {
    tile.contains(patch)
      and next_corner(tile, patches[..number]) == (patch.x - tile.x, patch.y - tile.y)
      and patch.height == min(side, tile.y + tile.height - patch.y)
  }
}

// How far across and down the tile the patch after these starts.
pub spec fn next_corner(tile: Region, patches: [Patch]) -> (Int, Int) {
  if patches.last() is some(last) { corner_after(tile, last) } else { (0, 0) }
}

pub spec fn corner_after(tile: Region, patch: Patch) -> (Int, Int) {
  (right, top) = (patch.x + patch.width - tile.x, patch.y - tile.y)
  if right < tile.width { (right, top) } else { (0, top + patch.height) }
}

// Calls `visit` with the row and the lane of each cell of a block.
pub inline fn each_cell(visit: fn(Size, Size)) {
  for y in 0..block_height {
    for k in 0..lanes { visit(y, k) }
  }
}

// Returns the blocks that have any of a patch's cells.
pub fn blocks_of(patch: Patch) -> Blocks {
  claim every number in 0..block_count {
    has(result, number)
      == (number / 2 * block_height < patch.height and number % 2 * lanes < patch.width)
  }

  levels = u16((1 << (2 * patch.height.ceil_div(block_height))) - 1)
  if patch.width > lanes { levels } else { levels & 0x5555 }
}

// How many of the blocks come before that one.
pub spec fn rank(blocks: Blocks, number: Int) -> Int {
  claim result >= 0

  if number <= 0 { 0 } else { rank(blocks, number - 1) + Int(has(blocks, number - 1)) }
}

// `rest` is what's left of the blocks once the first `done` have been taken.
pub spec fn is_rest(blocks: Blocks, done: Int, rest: Blocks) -> Bool {
  every number in 0..block_count {
    has(rest, number) == (has(blocks, number) and rank(blocks, number) >= done)
  }
}

// Returns the number of the next block in a walk over `blocks`, and removes it from `rest`.
pub inline fn take_next(
  blocks: ProofOnly<Blocks>,
  done: ProofOnly<Size>,
  edit rest: Blocks,
) -> Size {
  require rest != 0
  proved require is_rest(blocks, done, rest)
  claim result < block_count
  claim is_rest(blocks, done + 1, rest)
  claim every number in 0..block_count {
    (has(blocks, number) and rank(blocks, number) == done) == (number == result)
  }

  number = take_first(edit rest)
  proof taken_in_order(blocks, done, old rest, number, rest)
  number
}

// Removes the first of the blocks, and returns its number.
inline fn take_first(edit blocks: Blocks) -> Size {
  require blocks != 0
  claim result < block_count
  claim is_first(old blocks, result, blocks)

  number = blocks.trailing_zeros()
  blocks &= blocks - 1
  number
}

// A cell's cover, where each of the blocks has one of `covers`, in order, and the others have none.
pub spec fn cover_in(covers: [Cover], blocks: Blocks, number: Int, y: Int, k: Int) -> Int {
  require 0 <= y < block_height, 0 <= k < lanes

  if has(blocks, number) and covers.get(rank(blocks, number)) is some(cover) {
    Int(cover[y][k])
  } else {
    0
  }
}

pub spec fn cover_at(covers: [Cover], blocks: Blocks, x: Int, y: Int) -> Int {
  require x >= 0, y >= 0

  cover_in(covers, blocks, block_at(x, y), y % block_height, x % lanes)
}

// A cover for each bit is enough for every block to have one.
pub proof fn ranks_are_below_count(blocks: Blocks) {
  claim every number in 0..block_count {
    if has(blocks, number) { rank(blocks, number) < blocks.count_ones() }
  }
}

// Clears the cells that are beyond the patch, so that only real cells are counted.
pub fn trim(patch: Patch, blocks: Blocks, edit covers: [Cover]) {
  proved require every number in 0..block_count {
    if has(blocks, number) { has(blocks_of(patch), number) }
  }

  claim is_trimmed(patch, blocks, covers.size, old covers, covers)

  if patch.width % lanes == 0 and patch.height % block_height == 0 { return }
  var rest = blocks
  for done, edit cover in covers {
    invariant is_rest(blocks, done, rest) and is_trimmed(patch, blocks, done, old covers, covers)

    trim_block(patch, take_next(proof_only(blocks), proof_only(done), edit rest), edit cover)
  }
}

simd fn trim_block(patch: Patch, number: Size, edit weights: Cover) {
  require number < block_count
  claim every y in 0..block_height {
    every k in 0..lanes {
      weights[y][k]
        == if number / 2 * block_height + y < patch.height
            and number % 2 * lanes + k < patch.width {
              (old weights)[y][k]
            } else {
              0
            }
    }
  }

  for y in 0..block_height {
    is_inside = number / 2 * block_height + y < patch.height
    count = if is_inside { u16(max(patch.width - number % 2 * lanes, 0)) } else { 0 }
    for k in 0..lanes {
      weights[y][k] = if u16(k) < count { weights[y][k] } else { 0 }
    }
  }
}

pub simd fn clear(edit sheet: WeightSheet, patch: Patch) {
  claim every y in 0..patch.height {
    every x in 0..patch.width { at(sheet, x, y) == 0 }
  }

  sheet[..2 * patch.height.ceil_div(block_height)].fill(no_weights)
}

// Calls `visit` for each run of the patch's cells that's one row of a block. It gets the block's
// number, the row, where the run starts among the cells of `area`, and how long it is.
pub inline fn each_run(patch: Patch, area: Region, visit: fn(Size, Size, Size, Size)) {
  first = (patch.y - area.y) * area.width + patch.x - area.x
  if patch.width == side {
    for y in 0..patch.height {
      visit(y / block_height * 2, y % block_height, first + y * area.width, lanes)
      visit(y / block_height * 2 + 1, y % block_height, first + y * area.width + lanes, lanes)
    }
  } else {
    for y in 0..patch.height {
      for x in 0..patch.width by lanes {
        visit(
          y / block_height * 2 + x / lanes,
          y % block_height,
          first + y * area.width + x,
          min(lanes, patch.width - x),
        )
      }
    }
  }
}

// A tile's weight for one of the world's cells.
pub spec fn weight_in(weights: [u8], tile: Region, x: Int, y: Int) -> Int {
  Int(weights.get(tile.cell_at(x, y)) else 0)
}

// Copies a patch's part of a tile's weights to the sheet.
pub simd fn load(weights: [u8], tile: Region, patch: Patch, edit sheet: WeightSheet) {
  claim every y in 0..patch.height {
    every x in 0..patch.width {
      at(sheet, x, y) == weight_in(weights, tile, patch.x + x, patch.y + y)
    }
  }

  each_run(patch, tile, (number, y, start, count) => {
    run = weights[start..start + count]
    var row = [Weight(0); lanes]
    for k in 0..count { row[k] = u16(run[k]) }
    sheet[number][y] = row
  })
}

// Copies the sheet to a patch's part of a tile's weights.
pub simd fn store(sheet: WeightSheet, patch: Patch, edit weights: [u8], tile: Region) {
  claim if tile.contains(patch) {
    is_stored_before(0, patch.height, sheet, patch, old weights, weights, tile)
  }

  spec var left = 0
  spec var top = 0
  each_run(patch, tile, (number, y, start, count) => {
    invariant if tile.contains(patch) {
      is_stored_before(left, top, sheet, patch, old weights, weights, tile)
    }

    prove left == number % 2 * lanes and top == number / 2 * block_height + y
    prove start == tile.cell_at(patch.x + left, patch.y + top)
    proof region.run_stays_in_row(tile, patch.x + left, patch.y + top, count)
    edit run = weights[start..start + count]
    row = sheet[number][y]
    for k in 0..count { run[k] = u8(row[k]) }
    spec top += Int(left + count == patch.width)
    spec left = if left + count == patch.width { 0 } else { lanes }
  })
}

// Returns value * fraction / 65536, rounded down, which is one instruction.
pub inline fn part_of(value: u16, fraction: u16) -> u16 { u16((u32(value) * u32(fraction)) >> 16) }

// Returns amount * fraction / 255, to the nearest whole number.
pub inline fn scaled(amount: Weight, fraction: Weight) -> Weight {
  claim result == (Int(amount) * fraction + 127) / 255
  claim result <= amount

  part_of(amount * fraction + 128, 257)
}
