// The lemmas that show that adding up a rule's weight by lanes, blocks and patches counts each of a
// tile's cells once.
part of coats

spec fn block_total(rows: [WeightRow]) -> Int { rows.sum(row => row.sum()) }

spec fn sheet_total(blocks: [Weights]) -> Int { blocks.sum(block => block_total(block)) }

spec fn taken_from(each: Patch, rule: Int, plain: Layering) -> Int {
  opaque

  plain.taken_in(rule, each.x, each.x + each.width, each.y, each.y + each.height)
}

// What the rule takes from the patches that come before the one at `corner`.
spec fn taken_before(corner: (Int, Int), rule: Int, plain: Layering) -> Int {
  opaque

  tile = plain.tile
  top = tile.y + corner.1
  plain.taken_in(rule, tile.x, tile.x + tile.width, tile.y, top) + plain.taken_in(
    rule,
    tile.x,
    tile.x + corner.0,
    top,
    min(top + patch.side, tile.y + tile.height),
  )
}

proof fn columns_join(
  plain: Layering,
  rule: Int,
  left: Int,
  middle: Int,
  right: Int,
  top: Int,
  bottom: Int,
) {
  require left <= middle
  claim plain.taken_in(rule, left, right, top, bottom)
    == plain.taken_in(rule, left, min(middle, right), top, bottom)
      + plain.taken_in(rule, middle, right, top, bottom)

  prove every y in top..bottom {
    plain.taken_across(rule, left, right, y)
      == plain.taken_across(rule, left, min(middle, right), y)
        + plain.taken_across(rule, middle, right, y)
  }
}

proof fn patch_is_counted(each: Patch, rule: Int, plain: Layering) {
  spec tile = plain.tile

  require tile.contains(each), each.height == min(patch.side, tile.y + tile.height - each.y)

  claim taken_before(patch.corner_after(tile, each), rule, plain)
    == taken_before((each.x - tile.x, each.y - tile.y), rule, plain) + taken_from(each, rule, plain)

  bottom = each.y + each.height
  columns_join(plain, rule, tile.x, each.x, each.x + each.width, each.y, bottom)
  columns_join(
    plain,
    rule,
    tile.x,
    tile.x,
    tile.x,
    bottom,
    min(bottom + patch.side, tile.y + tile.height),
  )
}

// The sheet has lost what the rule takes from the patch's cells, and nothing beyond them.
spec fn has_lost(
  was: WeightSheet,
  open: WeightSheet,
  each: Patch,
  rule: Int,
  plain: Layering,
) -> Bool {
  every y in 0..patch.side {
    every x in 0..patch.side {
      patch.at(was, x, y) - patch.at(open, x, y)
        == if x < each.width and y < each.height {
          plain.taken(rule, each.x + x, each.y + y)
        } else {
          0
        }
    }
  }
}

proof fn row_is_counted(
  was: WeightRow,
  open: WeightRow,
  plain: Layering,
  rule: Int,
  left: Int,
  right: Int,
  y: Int,
) {
  require every k in 0..lanes {
    was[k] - open[k] == if left + k < right { plain.taken(rule, left + k, y) } else { 0 }
  }

  claim was.sum() - open.sum() == plain.taken_across(rule, left, min(left + lanes, right), y)

  prove every k in 0..=lanes {
    was[..k].sum() - open[..k].sum() == plain.taken_across(rule, left, min(left + k, right), y)
  }
}

proof fn block_is_counted(
  was: WeightSheet,
  open: WeightSheet,
  each: Patch,
  rule: Int,
  plain: Layering,
  level: Size,
  half: Size,
) {
  spec number = 2 * level + half
  spec left = each.x + half * lanes
  spec top = each.y + level * block_height
  spec right = min(left + lanes, each.x + each.width)
  spec bottom = each.y + each.height

  require half < 2, number < block_count, has_lost(was, open, each, rule, plain)

  claim block_total(was[number]) - block_total(open[number])
    == plain.taken_in(rule, left, right, top, min(top + block_height, bottom))

  prove every y in 0..block_height {
    every k in 0..lanes {
      was[number][y][k] - open[number][y][k]
        == patch.at(was, half * lanes + k, level * block_height + y)
          - patch.at(open, half * lanes + k, level * block_height + y)
    }
  }

  prove every y in 0..block_height {
    was[number][y].sum() - open[number][y].sum()
      == if top + y < bottom { plain.taken_across(rule, left, right, top + y) } else { 0 }
  } by {
    row_is_counted(
      was[number][y],
      open[number][y],
      plain,
      rule,
      left,
      if top + y < bottom { right } else { left },
      top + y,
    )
  }

  prove every y in 0..=block_height {
    block_total(was[number][..y]) - block_total(open[number][..y])
      == plain.taken_in(rule, left, right, top, min(top + y, bottom))
  }
}

proof fn levels_are_counted(
  was: WeightSheet,
  open: WeightSheet,
  each: Patch,
  rule: Int,
  plain: Layering,
  levels: Size,
) {
  spec right = each.x + each.width
  spec bottom = each.y + min(levels * block_height, each.height)

  require 2 * levels <= block_count, has_lost(was, open, each, rule, plain)

  claim sheet_total(was[..2 * levels]) - sheet_total(open[..2 * levels])
    == plain.taken_in(rule, each.x, right, each.y, bottom)

  if levels > 0 {
    top = each.y + (levels - 1) * block_height
    levels_are_counted(was, open, each, rule, plain, levels - 1)
    block_is_counted(was, open, each, rule, plain, levels - 1, 0)
    block_is_counted(was, open, each, rule, plain, levels - 1, 1)
    columns_join(plain, rule, each.x, each.x + lanes, right, top, bottom)
  }
}

proof fn coat_is_counted(
  coat: Coat,
  covers: [Cover],
  was: WeightSheet,
  open: WeightSheet,
  each: Patch,
  plain: Layering,
) {
  require is_blended(covers, coat.blocks, coat.rule, each, plain)
  require is_open_under(coat.rule + 1, each, was, plain),
    is_taken(covers, coat.blocks, covers.size, was, open)
  claim has_lost(was, open, each, coat.rule, plain)
  claim sheet_total(was) - sheet_total(open) == taken_from(each, coat.rule, plain)

  levels_are_counted(was, open, each, coat.rule, plain, block_count / 2)
}

proof fn nothing_is_taken(each: Patch, rule: Int, plain: Layering) {
  require not plain.is_on(rule) or is_blank(rule, each, plain.scene)
  claim taken_from(each, rule, plain) == 0

  prove every y in each.y..each.y + each.height {
    every x in each.x..each.x + each.width { plain.cover_at(rule, x, y) == 0 }
  }

  prove every y in each.y..each.y + each.height {
    plain.taken_across(rule, each.x, each.x + each.width, y) == 0
  }
}
