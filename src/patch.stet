// A tile is painted in patches of up to 64 by 64 cells, and each patch in 16 blocks of 32 by 8.
//
// A block's row is one vector of AVX-512, or two of AVX2. A block is small enough to stay in
// registers, and to lie wholly on one side of most edges.
import ./region { Region }

pub const side = 64
pub const lanes = 32
pub const block_height = 8
pub const block_count = 16

pub type Row = [u16; lanes]
pub type Block = [Row; block_height]

// A number for each cell of a patch. The blocks go two abreast, from the top. Where a patch is cut
// short, the cells beyond it may hold anything.
pub type Sheet = [Block; block_count]

pub const blank_block: Block = [[0; lanes]; block_height]

// A patch is a region of the world that's no larger than a sheet.
pub type Patch = Region where 1 <= it.width <= side and 1 <= it.height <= side

// Returns the patches of a tile, row by row.
pub fn cut(tile: Region) -> List<Patch> {
  var patches = List<Patch>()
  for y in 0..tile.height by side {
    for x in 0..tile.width by side {
      (width, height) = (min(side, tile.width - x), min(side, tile.height - y))
      patches.push(Region { x: tile.x + x, y: tile.y + y, width, height })
    }
  }

  patches
}

// Returns value * fraction / 65536, rounded down, which is one instruction.
pub inline fn part_of(value: u16, fraction: u16) -> u16 { u16((u32(value) * u32(fraction)) >> 16) }
