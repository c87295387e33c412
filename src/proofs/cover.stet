// The terms and lemmas that show that skipping blocks and noises never changes a rule's cover.
part of cover

spec fn numbered_field(number: Size, grid_count: Size) -> Field {
  if number < grid_count { :grid(number) } else { :noise(number - grid_count) }
}

spec fn Test.follows(self, condition: Condition, grid_count: Size) -> Bool {
  @ramp.edge == condition.edge
    and numbered_field(@field, grid_count) == condition.field
    and if condition.wobble_by is some(number) { @noise == grid_count + number }
}

spec fn Plan.follows(self, rule: Rule, grid_count: Size) -> Bool {
  @strength == rule.strength
    and @tests.size == rule.conditions.size
    and every number, test in @tests { test.follows(rule.conditions[number], grid_count) }
}

// A field's true sample, `x` across the patch and `y` down it.
spec fn sample_in(field: Size, patch: Patch, scene: Scene, x: Int, y: Int) -> u16 {
  scene.sample_at(numbered_field(field, scene.recipe.grids.size), patch.x + x, patch.y + y)
}

spec fn Ranges.allow(self, number: Int, sample: u16) -> Bool {
  0 <= number < block_count and @lows[number] <= sample <= @highs[number]
}

spec fn is_copied(sheet: Sheet, field: Size, patch: Patch, scene: Scene) -> Bool {
  every y in 0..patch.height {
    every x in 0..patch.width { at(sheet, x, y) == sample_in(field, patch, scene, x, y) }
  }
}

spec fn is_bounded(ranges: Ranges, field: Size, patch: Patch, scene: Scene) -> Bool {
  every y in 0..patch.height {
    every x in 0..patch.width {
      ranges.allow(block_at(x, y), sample_in(field, patch, scene, x, y))
    }
  }
}

// Every field's ranges are true of this patch, and so are the sheets of those that are ready.
spec fn Surveyor.has_loaded(self, patch: Patch, scene: Scene) -> Bool {
  @recipe == scene.recipe and every field in 0..@sheets.size {
    is_bounded(@ranges[field], field, patch, scene)
      and if @is_ready[field] { is_copied(@sheets[field], field, patch, scene) }
  }
}

// The edge gives this cover to any sample and noise that the block's ranges allow.
spec fn Test.always_gives(self, cover: u8, ranges: [Ranges], number: Int) -> Bool {
  @field < ranges.size
    and @noise < ranges.size
    and is_flat(@ramp.edge, cover, ranges[@field], ranges[@noise], number)
}

spec fn is_flat(edge: Edge, cover: u8, samples: Ranges, noises: Ranges, number: Int) -> Bool {
  every sample: u16 {
    every noise: u16 {
      if samples.allow(number, sample) and noises.allow(number, noise) {
        edge.cover_at(sample, noise) == cover
      }
    }
  }
}

// A block is only ruled out if an edge covers none of it. In one that's left, an edge is only
// passed over if it covers all of it.
spec fn is_sifted(tests: [Test], ranges: [Ranges], blocks: Blocks, left: Blocks) -> Bool {
  every number in 0..block_count {
    if has(left, number) {
      has(blocks, number) and every test in tests {
        has(test.crosses, number) or test.always_gives(255, ranges, number)
      }
    } else {
      not has(blocks, number) or any test in tests { test.always_gives(0, ranges, number) }
    }
  }
}

proof fn blocks_combine(a: Blocks, b: Blocks, c: Blocks) {
  claim every number in 0..block_count {
    has(a & b, number) == (has(a, number) and has(b, number))
      and has(a & ~b, number) == (has(a, number) and not has(b, number))
      and has(~(b | c), number) == not (has(b, number) or has(c, number))
      and not has(0, number)
  }
}

// Each edge that crosses one of the blocks has the sheets that it reads.
spec fn Surveyor.are_ready(self, tests: [Test], blocks: Blocks) -> Bool {
  every test in tests {
    every number in 0..block_count {
      if has(blocks, number) and has(test.crosses, number) {
        @is_ready.get(test.field) == true and @is_ready.get(test.noise) == true
      }
    }
  }
}

spec fn Surveyor.has_found_blocks(self, rule: Size, each: Patch, blocks: Blocks) -> Bool {
  @rules.get(rule) is some(plan)
    and @are_ready(plan.tests, blocks)
    and if plan.strength == 0 {
      blocks == 0
    } else {
      is_sifted(plan.tests, @ranges, patch.blocks_of(each), blocks)
    }
}

// A strength, times the cover of each edge that crosses the block, as its sheets have it.
spec fn product(
  strength: Weight,
  tests: [Test],
  sheets: [Sheet],
  number: Int,
  y: Int,
  k: Int,
) -> Int {
  require 0 <= number < block_count, 0 <= y < block_height, 0 <= k < lanes

  last = tests.last() else return strength
  others = product(strength, tests[..tests.size - 1], sheets, number, y, k)
  if not has(last.crosses, number) or max(last.field, last.noise) >= sheets.size { return others }
  portion(
    others,
    last.ramp.edge.cover_at(sheets[last.field][number][y][k], sheets[last.noise][number][y][k]),
  )
}

spec fn is_product(
  weights: Weights,
  strength: Weight,
  tests: [Test],
  sheets: [Sheet],
  number: Int,
) -> Bool {
  0 <= number < block_count and every y in 0..block_height {
    every k in 0..lanes {
      weights[y][k] == product(strength, tests, sheets, number, y, k)
    }
  }
}

// The first `done` of the blocks have their products.
spec fn is_covered(
  rule: Plan,
  sheets: [Sheet],
  blocks: Blocks,
  covers: [Cover],
  done: Int,
) -> Bool {
  every number in 0..block_count {
    every y in 0..block_height {
      every k in 0..lanes {
        if has(blocks, number) and patch.rank(blocks, number) < done {
          patch.cover_in(covers, blocks, number, y, k)
            == product(rule.strength, rule.tests, sheets, number, y, k)
        }
      }
    }
  }
}

proof fn sheets_give_cover(
  surveyor: Surveyor,
  rule: Size,
  each: Patch,
  scene: Scene,
  blocks: Blocks,
) {
  require surveyor.has_loaded(each, scene), surveyor.has_found_blocks(rule, each, blocks)
  claim every y in 0..each.height {
    every x in 0..each.width {
      scene.cover_at(rule, each.x + x, each.y + y) == surveyor.cover_at(rule, blocks, x, y)
    }
  } by {
    sheets_give_cell(surveyor, rule, each, scene, blocks, x, y)
  }
}

spec fn Surveyor.cover_at(self, rule: Size, blocks: Blocks, x: Int, y: Int) -> Int {
  require rule < @rules.size, 0 <= x < patch.side, 0 <= y < patch.side

  if not has(blocks, block_at(x, y)) { return 0 }
  product(
    @rules[rule].strength,
    @rules[rule].tests,
    @sheets,
    block_at(x, y),
    y % block_height,
    x % lanes,
  )
}

proof fn sheets_give_cell(
  surveyor: Surveyor,
  rule: Size,
  each: Patch,
  scene: Scene,
  blocks: Blocks,
  x: Int,
  y: Int,
) {
  require surveyor.has_loaded(each, scene), surveyor.has_found_blocks(rule, each, blocks)
  require 0 <= x < each.width, 0 <= y < each.height
  claim scene.cover_at(rule, each.x + x, each.y + y) == surveyor.cover_at(rule, blocks, x, y)

  tests = surveyor.rules[rule].tests
  strength = scene.recipe.rules[rule].strength
  conditions = scene.recipe.rules[rule].conditions
  number = block_at(x, y)
  prove every n, test in tests {
    scene.edge_at(conditions[n], each.x + x, each.y + y) == test.ramp.edge.cover_at(
      sample_in(test.field, each, scene, x, y),
      sample_in(test.noise, each, scene, x, y),
    )
  }

  if has(blocks, number) {
    prove every n, test in tests {
      has(test.crosses, number) or scene.edge_at(conditions[n], each.x + x, each.y + y) == 255
    }

    prove every n in 0..=tests.size {
      scene.faded(strength, conditions[..n], each.x + x, each.y + y)
        == product(strength, tests[..n], surveyor.sheets, number, y % block_height, x % lanes)
    }
  } else {
    nothing_is_left(scene, strength, conditions, each.x + x, each.y + y)
  }
}

proof fn nothing_is_left(scene: Scene, strength: u8, conditions: [Condition], x: Int, y: Int) {
  require strength == 0 or any condition in conditions { scene.edge_at(condition, x, y) == 0 }
  claim scene.faded(strength, conditions, x, y) == 0
}
