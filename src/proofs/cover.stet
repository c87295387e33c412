// The terms and lemmas that show that skipping blocks and noises never changes a rule's cover.
part of cover

spec fn numbered_field(number: Size, grid_count: Size) -> Field {
  if number < grid_count { :grid(number) } else { :noise(number - grid_count) }
}

spec fn Test.follows(self, condition: Condition, grid_count: Size) -> Bool {
  @ramp.edge == condition.edge
    and numbered_field(@field, grid_count) == condition.field
    and if condition.wobble_by is some(number) { @noise == grid_count + number }
}

spec fn Plan.follows(self, rule: Rule, grid_count: Size) -> Bool {
  @strength == rule.strength
    and @tests.size == rule.conditions.size
    and every number, test in @tests { test.follows(rule.conditions[number], grid_count) }
}

// A field's true sample, `x` across the patch and `y` down it.
spec fn sample_in(field: Size, patch: Patch, scene: Scene, x: Int, y: Int) -> u16 {
  scene.sample_at(numbered_field(field, scene.recipe.grids.size), patch.x + x, patch.y + y)
}

spec fn Ranges.allow(self, number: Int, sample: u16) -> Bool {
  0 <= number < block_count and @lows[number] <= sample <= @highs[number]
}

spec fn is_copied(sheet: Sheet, field: Size, patch: Patch, scene: Scene) -> Bool {
  every y in 0..patch.height {
    every x in 0..patch.width { at(sheet, x, y) == sample_in(field, patch, scene, x, y) }
  }
}

spec fn is_bounded(ranges: Ranges, field: Size, patch: Patch, scene: Scene) -> Bool {
  every y in 0..patch.height {
    every x in 0..patch.width {
      ranges.allow(block_at(x, y), sample_in(field, patch, scene, x, y))
    }
  }
}

// Every field's ranges are true of this patch, and so are the sheets of those that are ready.
spec fn Surveyor.has_loaded(self, patch: Patch, scene: Scene) -> Bool {
  @recipe == scene.recipe and every field in 0..@sheets.size {
    is_bounded(@ranges[field], field, patch, scene)
      and if @is_ready[field] { is_copied(@sheets[field], field, patch, scene) }
  }
}

// The edge gives this cover to any sample and noise that the block's ranges allow.
spec fn Test.always_gives(self, cover: u8, ranges: [Ranges], number: Int) -> Bool {
  @field < ranges.size
    and @noise < ranges.size
    and is_flat(@ramp.edge, cover, ranges[@field], ranges[@noise], number)
}

spec fn is_flat(edge: Edge, cover: u8, samples: Ranges, noises: Ranges, number: Int) -> Bool {
  every sample: u16 {
    every noise: u16 {
      if samples.allow(number, sample) and noises.allow(number, noise) {
        edge.cover_at(sample, noise) == cover
      }
    }
  }
}

// A block is only ruled out if an edge covers none of it. In one that's left, an edge is only
// passed over if it covers all of it.
spec fn is_narrowed(tests: [Test], ranges: [Ranges], blocks: Blocks, left: Blocks) -> Bool {
  every number in 0..block_count {
    if has(left, number) {
      every test in tests {
        has(test.crosses, number) or test.always_gives(255, ranges, number)
      }
    } else {
      not has(blocks, number) or any test in tests { test.always_gives(0, ranges, number) }
    }
  }
}

proof fn blocks_combine(a: Blocks, b: Blocks, c: Blocks) {
  claim every number in 0..block_count {
    has(a & b, number) == (has(a, number) and has(b, number))
      and has(a & ~b, number) == (has(a, number) and not has(b, number))
      and has(~(b | c), number) == not (has(b, number) or has(c, number))
      and not has(0, number)
  }
}
