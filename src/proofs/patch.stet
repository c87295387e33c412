// Terms and lemmas about walks over a patch's blocks and runs.
part of patch

spec fn is_first(blocks: Blocks, first: Size, rest: Blocks) -> Bool {
  has(blocks, first) and every number in 0..block_count {
    (number >= first or not has(blocks, number))
      and has(rest, number) == (has(blocks, number) and number != first)
  }
}

// Taking the blocks one at a time meets each at its rank.
proof fn taken_in_order(blocks: Blocks, done: Size, before: Blocks, number: Size, rest: Blocks) {
  require number < block_count, is_rest(blocks, done, before), is_first(before, number, rest)
  claim is_rest(blocks, done + 1, rest)
  claim every other in 0..block_count {
    (has(blocks, other) and rank(blocks, other) == done) == (other == number)
  }

  prove every other in 0..=number { rank(blocks, other) <= done }
  prove every other in number + 1..=block_count { rank(blocks, other) > done }
}

// The patch's cells that come before the one at `left` and `top` have the sheet's weights, and the
// tile's other cells are as they were.
spec fn is_stored_before(
  left: Int,
  top: Int,
  sheet: WeightSheet,
  patch: Patch,
  were: [u8],
  weights: [u8],
  tile: Region,
) -> Bool {
  every y in tile.y..tile.y + tile.height {
    every x in tile.x..tile.x + tile.width {
      weight_in(weights, tile, x, y)
        == if patch.has(x, y)
            and (y < patch.y + top or (y == patch.y + top and x < patch.x + left)) {
              Int(at(sheet, x - patch.x, y - patch.y))
            } else {
              weight_in(were, tile, x, y)
            }
    }
  }
}

// The first `done` of the blocks are blank beyond the patch, and all else is as it was.
spec fn is_trimmed(
  patch: Patch,
  blocks: Blocks,
  done: Int,
  were: [Cover],
  covers: [Cover],
) -> Bool {
  every y in 0..side {
    every x in 0..side {
      is_cleared = (x >= patch.width or y >= patch.height) and rank(blocks, block_at(x, y)) < done
      cover_at(covers, blocks, x, y) == if is_cleared { 0 } else { cover_at(were, blocks, x, y) }
    }
  }
}
