// The terms and lemmas that show that the reaches and the seams are model.stet's.
part of blend

pub spec fn is_reach(weights: [u8], tile: Region, others: [Region], blend: Size) -> Bool {
  opaque

  weights.size == tile.width * tile.height and every y in tile.y..tile.y + tile.height {
    every x in tile.x..tile.x + tile.width {
      weight_in(weights, tile, x, y) == model.reach(others, blend, x, y)
    }
  }
}

// The rows above `bottom` have no more than the reach from `other`, and are otherwise as they were.
spec fn is_lowered(
  were: [u8],
  weights: [u8],
  tile: Region,
  other: Region,
  blend: Size,
  bottom: Int,
) -> Bool {
  weights.size == were.size and every y in tile.y..tile.y + tile.height {
    every x in tile.x..tile.x + tile.width {
      weight_in(weights, tile, x, y)
        == if y < bottom {
          min(weight_in(were, tile, x, y), model.reach_at(model.gap(other, x, y), blend))
        } else {
          weight_in(were, tile, x, y)
        }
    }
  }
}

proof fn reach_rises(near: Int, far: Int, blend: Size) {
  claim if 0 <= near <= far { model.reach_at(near, blend) <= model.reach_at(far, blend) }
}

proof fn one_more_tile(others: [Region], done: Size, blend: Size, x: Int, y: Int) {
  require done < others.size
  claim model.reach(others[..done + 1], blend, x, y) == min(
    model.reach(others[..done], blend, x, y),
    model.reach_at(model.gap(others[done], x, y), blend),
  )
}

proof fn cell_has_place(tile: Region, cell: Int) {
  require 0 <= cell < tile.width * tile.height
  claim tile.has(tile.x + cell % tile.width, tile.y + cell / tile.width)
  claim tile.cell_at(tile.x + cell % tile.width, tile.y + cell / tile.width) == cell
}

proof fn only_touching_has_no_reach(reaches: [u8], tile: Region, others: [Region], cell: Int) {
  require is_reach(reaches, tile, others, 1), 0 <= cell < tile.width * tile.height
  claim reaches.size == tile.width * tile.height
  claim (reaches[cell] == 0)
    == model.touches(others, tile.x + cell % tile.width, tile.y + cell / tile.width)

  cell_has_place(tile, cell)
}
