// The terms and lemmas that show that the coats, and the layers from them, are model.stet's.
part of coats

pub spec fn Coats.started(self) -> [Patch] { @patches.map(each => each.patch) }

// The covers are the rule's own in every cell of the patch, and blank beyond it.
pub spec fn is_coat(covers: [Cover], blocks: Blocks, rule: Int, each: Patch, scene: Scene) -> Bool {
  opaque

  every y in 0..patch.side {
    every x in 0..patch.side {
      patch.cover_at(covers, blocks, x, y)
        == if x < each.width and y < each.height {
          scene.cover_at(rule, each.x + x, each.y + y)
        } else {
          0
        }
    }
  }
}

pub spec fn are_reaches_of(reaches: [Layer], plain: Layering) -> Bool {
  blend.are_rule_reaches(
    reaches, plain.tile, plain.neighbors, plain.is_allowed, plain.scene.recipe.blend,
  )
}

// They're the rule's covers once they've been faded by its material's reach.
spec fn is_blended(
  covers: [Cover],
  blocks: Blocks,
  rule: Int,
  each: Patch,
  plain: Layering,
) -> Bool {
  opaque

  every y in 0..patch.side {
    every x in 0..patch.side {
      patch.cover_at(covers, blocks, x, y)
        == if x < each.width and y < each.height {
          plain.cover_at(rule, each.x + x, each.y + y)
        } else {
          0
        }
    }
  }
}

// The first `done` of the blocks have been multiplied by the sheet's, and the rest are as they
// were.
spec fn is_multiplied(
  were: [Cover],
  blocks: Blocks,
  sheet: WeightSheet,
  done: Int,
  covers: [Cover],
) -> Bool {
  covers.size == were.size and every number in 0..block_count {
    every y in 0..block_height {
      every k in 0..lanes {
        was = patch.cover_in(were, blocks, number, y, k)
        patch.cover_in(covers, blocks, number, y, k)
          == if patch.rank(blocks, number) < done { portion(was, sheet[number][y][k]) } else { was }
      }
    }
  }
}

// Beyond the patch, a blank cell stays blank.
spec fn is_faded(
  covers: [Cover],
  blocks: Blocks,
  reach: [u8],
  tile: Region,
  each: Patch,
  faded: [Cover],
) -> Bool {
  opaque

  every y in 0..patch.side {
    every x in 0..patch.side {
      (was, now) = (patch.cover_at(covers, blocks, x, y), patch.cover_at(faded, blocks, x, y))
      if x < each.width and y < each.height {
        now == portion(was, weight_in(reach, tile, each.x + x, each.y + y))
      } else {
        was != 0 or now == 0
      }
    }
  }
}

proof fn faded_is_blended(
  coat: Coat,
  covers: [Cover],
  reach: Layer,
  faded: [Cover],
  each: Patch,
  plain: Layering,
) {
  spec recipe = plain.scene.recipe

  require plain.is_on(coat.rule), recipe.rules.get(coat.rule)?.material == reach.material
  require is_coat(covers, coat.blocks, coat.rule, each, plain.scene), plain.tile.contains(each)
  require blend.is_reach(
    reach.weights,
    plain.tile,
    model.dropping(plain.neighbors, reach.material),
    recipe.blend,
  )
  require is_faded(covers, coat.blocks, reach.weights, plain.tile, each, faded)

  claim is_blended(faded, coat.blocks, coat.rule, each, plain)
}

pub spec fn is_blank(rule: Int, each: Patch, scene: Scene) -> Bool {
  opaque

  every y in 0..each.height {
    every x in 0..each.width { scene.cover_at(rule, each.x + x, each.y + y) == 0 }
  }
}

// The lowest rule among a patch's coats before `end`.
spec fn lowest_rule(coats: [Coat], first: Int, end: Int, scene: Scene) -> Int {
  if first < end and coats.get(end - 1) is some(coat) { coat.rule } else { scene.recipe.rules.size }
}

// Each rule from the top down to `rule` either has its coat, in order, or covers none of the patch.
spec fn CoatedPatch.is_right(
  self,
  coats: [Coat],
  covers: [Cover],
  rule: Int,
  scene: Scene,
) -> Bool {
  @first <= @end <= coats.size
    and rule <= lowest_rule(coats, @first, @end, scene)
    and (every skipped in rule..lowest_rule(coats, @first, @end, scene) {
      is_blank(skipped, @patch, scene)
    })
    and every at in @first..@end {
      coats[at].is_next(lowest_rule(coats, @first, at, scene), covers, @patch, scene)
    }
}

spec fn Coat.is_next(self, above: Int, covers: [Cover], each: Patch, scene: Scene) -> Bool {
  @rule < above <= scene.recipe.rules.size
    and @first <= @end <= covers.size
    and is_coat(covers[@first..@end], @blocks, @rule, each, scene)
    and every skipped in @rule + 1..above { is_blank(skipped, each, scene) }
}

// The latest patch is right down to `rule`, and the others all the way.
pub spec fn Coats.are_right_down_to(self, rule: Int, scene: Scene) -> Bool {
  @used <= @covers.size
    and (if @patches.last() is some(latest) { latest.end == @coats.size })
    and every number, each in @patches {
      each.is_right(
        @coats,
        @covers[..@used],
        if number == @patches.size - 1 { rule } else { 0 },
        scene,
      )
    }
}

pub spec fn Coats.has_filled(self, rule: Size, blocks: Blocks, scene: Scene) -> Bool {
  end = @used + blocks.count_ones()
  end <= @covers.size
    and @patches.last() is some(latest)
    and is_coat(@covers[@used..end], blocks, rule, latest.patch, scene)
}

spec fn is_row_taken(cover: [u8; lanes], was: WeightRow, open: WeightRow) -> Bool {
  every k in 0..lanes { open[k] == was[k] - portion(was[k], cover[k]) }
}

// The first `done` of a coat's blocks have taken their part of what was open.
spec fn is_taken(
  covers: [Cover],
  blocks: Blocks,
  done: Int,
  was: WeightSheet,
  open: WeightSheet,
) -> Bool {
  every number in 0..block_count {
    rank = patch.rank(blocks, number)
    if patch.has(blocks, number) and rank < min(done, covers.size) {
      every y in 0..block_height {
        is_row_taken(covers[rank][y], was[number][y], open[number][y])
      }
    } else {
      open[number] == was[number]
    }
  }
}

// The cover has taken its part of a block, and `sums` has gained as much.
spec fn is_block_laid(
  cover: Cover,
  was: Weights,
  open: Weights,
  sums_were: Row,
  sums: Row,
) -> Bool {
  (every y in 0..block_height { is_row_taken(cover[y], was[y], open[y]) })
    and (every k in 0..lanes { sums[k] <= sums_were[k] + 255 * block_height })
    and sums.sum() + block_total(open) == sums_were.sum() + block_total(was)
}

// What each cell of one row has lost, the other's has gained.
spec fn is_moved(from_was: WeightRow, from: WeightRow, to_was: WeightRow, to: WeightRow) -> Bool {
  every k in 0..lanes { from[k] + to[k] == from_was[k] + to_was[k] }
}

// The sheet at `target` has gained what `open` has lost, and the other sheets are as they were.
spec fn is_moved_to(
  target: Size?,
  was: WeightSheet,
  open: WeightSheet,
  shares_were: [WeightSheet],
  shares: [WeightSheet],
) -> Bool {
  shares.size == shares_were.size and every at, sheet in shares {
    if target == at {
      every number in 0..block_count {
        every y in 0..block_height {
          is_moved(was[number][y], open[number][y], shares_were[at][number][y], sheet[number][y])
        }
      }
    } else {
      sheet == shares_were[at]
    }
  }
}

spec fn is_laid_down_to(
  rule: Int,
  each: Patch,
  open: WeightSheet,
  shares: [WeightSheet],
  layers: [Layer],
  plain: Layering,
) -> Bool {
  layers.all_distinct(layer => layer.material)
    and are_given(rule, each, shares, layers, plain)
    and is_open_under(rule, each, open, plain)
}

spec fn is_open_under(rule: Int, each: Patch, open: WeightSheet, plain: Layering) -> Bool {
  opaque

  every y in 0..each.height {
    every x in 0..each.width {
      patch.at(open, x, y) == plain.open_under(rule, each.x + x, each.y + y)
    }
  }
}

spec fn are_given(
  rule: Int,
  each: Patch,
  shares: [WeightSheet],
  layers: [Layer],
  plain: Layering,
) -> Bool {
  shares.size == layers.size
    and every at, layer in layers { is_given(rule, each, shares[at], layer.material, plain) }
}

spec fn is_given(
  rule: Int,
  each: Patch,
  shares: WeightSheet,
  material: Size,
  plain: Layering,
) -> Bool {
  opaque

  every y in 0..each.height {
    every x in 0..each.width {
      patch.at(shares, x, y) == plain.given(material, rule, each.x + x, each.y + y)
    }
  }
}

// The layer is right in the patches that come before the one at `corner`.
spec fn is_given_before(corner: (Int, Int), layer: Layer, plain: Layering) -> Bool {
  opaque

  tile = plain.tile
  (left, top) = (tile.x + corner.0, tile.y + corner.1)
  every y in tile.y..tile.y + tile.height {
    every x in tile.x..tile.x + tile.width {
      if y < top or (y < top + patch.side and x < left) {
        weight_in(layer.weights, tile, x, y) == plain.given(layer.material, 0, x, y)
      }
    }
  }
}

proof fn blanks_change_nothing(
  rule: Int,
  above: Int,
  each: Patch,
  open: WeightSheet,
  shares: [WeightSheet],
  layers: [Layer],
  plain: Layering,
) {
  require 0 <= rule <= above <= plain.scene.recipe.rules.size
  require every skipped in rule..above { is_blank(skipped, each, plain.scene) }
  require is_laid_down_to(above, each, open, shares, layers, plain)
  claim is_laid_down_to(rule, each, open, shares, layers, plain)
  decreases above - rule

  if rule < above {
    blanks_change_nothing(rule + 1, above, each, open, shares, layers, plain)
    prove is_blank(rule, each, plain.scene)
  }
}
