// A tile is painted in patches of up to 64 by 64 cells, and each patch in 16 blocks of 32 by 8.
//
// A block's row is one vector of AVX-512, or two of AVX2. A block is small enough to stay in
// registers, and to lie wholly on one side of most edges.
import ./region { Region }

pub const side = 64
pub const lanes = 32
pub const block_height = 8
pub const block_count = 16

pub type Row = [u16; lanes]
pub type Block = [Row; block_height]

// A number for each cell of a patch. The blocks go two abreast, from the top. Where a patch is cut
// short, the cells beyond it may hold anything.
pub type Sheet = [Block; block_count]

// A weight, or a rule's cover of a cell, out of 255. It has a 16-bit lane to be multiplied in.
pub type Weight = u16 where it <= 255
pub type Weights = [[Weight; lanes]; block_height]

pub type WeightSheet = [Weights; block_count]

// A block's weights, packed to be stored.
pub type Cover = [[u8; lanes]; block_height]

// Some of a patch's blocks, with a bit for each.
pub type Blocks = u16

pub const no_weights: Weights = [[0; lanes]; block_height]
pub const blank_block: Block = [[0; lanes]; block_height]

// A patch is a region of the world that's no larger than a sheet.
pub type Patch = Region where 1 <= it.width <= side and 1 <= it.height <= side

// Returns the patches of a tile, row by row.
pub fn cut(tile: Region) -> List<Patch> {
  var patches = List<Patch>()
  for y in 0..tile.height by side {
    for x in 0..tile.width by side {
      (width, height) = (min(side, tile.width - x), min(side, tile.height - y))
      patches.push(Region { x: tile.x + x, y: tile.y + y, width, height })
    }
  }

  patches
}

// Calls `visit` with the row and the lane of each cell of a block.
pub inline fn each_cell(visit: fn(Size, Size)) {
  for y in 0..block_height {
    for k in 0..lanes { visit(y, k) }
  }
}

// Returns the blocks that have any of a patch's cells.
pub fn blocks_of(patch: Patch) -> Blocks {
  levels = u16((1 << (2 * patch.height.ceil_div(block_height))) - 1)
  if patch.width > lanes { levels } else { levels & 0x5555 }
}

// Removes the first of the blocks, and returns its number.
pub inline fn take_first(edit blocks: Blocks) -> Size {
  require blocks != 0
  claim result < block_count

  number = blocks.trailing_zeros()
  blocks &= blocks - 1
  number
}

// Clears the cells of a block that are beyond the patch.
pub simd fn trim(patch: Patch, number: Size, edit weights: Cover) {
  require number < block_count

  for y in 0..block_height {
    is_inside = number / 2 * block_height + y < patch.height
    count = if is_inside { u16(max(patch.width - number % 2 * lanes, 0)) } else { 0 }
    for k in 0..lanes {
      weights[y][k] = if u16(k) < count { weights[y][k] } else { 0 }
    }
  }
}

pub simd fn clear(edit sheet: WeightSheet, patch: Patch) {
  sheet[..2 * patch.height.ceil_div(block_height)].fill(no_weights)
}

// Calls `visit` for each run of the patch's cells that's one row of a block. It gets the block's
// number, the row, where the run starts among the cells of `area`, and how long it is.
pub inline fn each_run(patch: Patch, area: Region, visit: fn(Size, Size, Size, Size)) {
  first = (patch.y - area.y) * area.width + patch.x - area.x
  if patch.width == side {
    for y in 0..patch.height {
      visit(y / block_height * 2, y % block_height, first + y * area.width, lanes)
      visit(y / block_height * 2 + 1, y % block_height, first + y * area.width + lanes, lanes)
    }
  } else {
    for y in 0..patch.height {
      for x in 0..patch.width by lanes {
        visit(
          y / block_height * 2 + x / lanes,
          y % block_height,
          first + y * area.width + x,
          min(lanes, patch.width - x),
        )
      }
    }
  }
}

// Copies a patch's part of a tile's weights to the sheet.
pub simd fn load(weights: [u8], tile: Region, patch: Patch, edit sheet: WeightSheet) {
  each_run(patch, tile, (number, y, start, count) => {
    run = weights[start..start + count]
    var row = [Weight(0); lanes]
    for k in 0..count { row[k] = u16(run[k]) }
    sheet[number][y] = row
  })
}

// Copies the sheet to a patch's part of a tile's weights.
pub simd fn store(sheet: WeightSheet, patch: Patch, edit weights: [u8], tile: Region) {
  each_run(patch, tile, (number, y, start, count) => {
    edit run = weights[start..start + count]
    row = sheet[number][y]
    for k in 0..count { run[k] = u8(row[k]) }
  })
}

// Returns value * fraction / 65536, rounded down, which is one instruction.
pub inline fn part_of(value: u16, fraction: u16) -> u16 { u16((u32(value) * u32(fraction)) >> 16) }

// Returns amount * fraction / 255, to the nearest whole number.
pub inline fn scaled(amount: Weight, fraction: Weight) -> Weight {
  claim result == (Int(amount) * fraction + 127) / 255
  claim result <= amount

  part_of(amount * fraction + 128, 257)
}
