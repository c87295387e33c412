// Works out how much of each cell a rule covers, before anything is layered.
//
// Most blocks lie wholly on one side of most edges. So each field's range in each block is found
// first, and an edge is only evaluated in the blocks that it may cross.
import masks
import ./coats { Coats }
import ./noise { Noise }
import ./patch { Blocks, Cover, Patch, Sheet, Weight, block_count, block_height, lanes }
import ./ramp { Ramp }
import ./recipe { Condition, Recipe }
import ./region { Region }
import ./rows { Rows }

// A recipe's rules, and the room to evaluate them in. Fields are numbered with the grids first.
//
// A noise is only rendered once a patch needs it. Until then, its ranges allow any value.
pub type Surveyor {
  rules: List<Plan>,
  noises: List<Noise>,
  sheets: List<Sheet>,
  ranges: List<Ranges>,
  is_ready: List<Bool>,
}

data Plan { strength: Weight, tests: List<Test> }

// `crosses` has the blocks of the current patch that the edge may cross. Without a wobble the noise
// has no effect, so the field itself stands in for it.
data Test { field: Size, noise: Size, ramp: Ramp, crosses: Blocks = 0 }

// A sample, widened to the lanes that it is compared in.
type Bound = i32 where 0 <= it <= 65535

data Ranges {
  lows: [Bound; block_count] = [0; block_count],
  highs: [Bound; block_count] = [65535; block_count],
}

pub fn Surveyor.new(recipe: Recipe) -> Surveyor {
  fields = recipe.grids.size + recipe.noises.size
  Surveyor {
    rules: recipe.rules.map(rule => Plan {
      strength: u16(rule.strength),
      tests: rule.conditions.map(condition => Test(condition, recipe.grids.size)),
    }),
    noises: recipe.noises.map(pattern => Noise(pattern)),
    sheets: List.filled(fields, [patch.blank_block; block_count]),
    ranges: List.filled(fields, Ranges {}),
    is_ready: List.filled(fields, true),
  }
}

fn Test.new(condition: Condition, grid_count: Size) -> Test {
  field: Size = match condition.field {
    :grid(number) => number
    :noise(number) => grid_count + number
  }

  noise: Size = if condition.wobble_by is some(number) { grid_count + number } else { field }
  Test { field, noise, ramp: Ramp(condition.edge) }
}

// Replaces `coats` with those of a tile. It calls `meanwhile` for each block that a rule reaches.
pub fn Surveyor.survey(edit self, tile: Region, grids: [Rows], edit coats: Coats, meanwhile: fn()) {
  coats.start_tile(tile)
  for each in patch.cut(tile) {
    @load(each, grids)
    coats.start_patch(each)
    for rule in reverse 0..@rules.size {
      blocks = @reach(rule, each)
      if blocks != 0 {
        cover(@rules[rule], @sheets, blocks, edit coats.add(rule, blocks), meanwhile)
      }
    }

    coats.trim_patch()
  }
}

fn Surveyor.load(edit self, patch: Patch, grids: [Rows]) {
  for number, rows in grids {
    rows.decode(patch, edit @sheets[number])
    measure(@sheets[number], patch.height, edit @ranges[number])
  }

  @ranges[grids.size..].fill(Ranges {})
  @is_ready[grids.size..].fill(false)
}

simd fn measure(sheet: Sheet, height: Size, edit ranges: Ranges) {
  require height <= patch.side

  for number in 0..2 * height.ceil_div(block_height) {
    var lows = sheet[number][0], highs = sheet[number][0]
    for y in 1..block_height {
      for k in 0..lanes {
        lows[k] = min(lows[k], sheet[number][y][k])
        highs[k] = max(highs[k], sheet[number][y][k])
      }
    }

    var low: u16 = 65535, high: u16 = 0
    for k in 0..lanes { low = min(low, lows[k]) }
    for k in 0..lanes { high = max(high, highs[k]) }
    (ranges.lows[number], ranges.highs[number]) = (i32(low), i32(high))
  }
}

// Returns the blocks where a rule may give cover, and renders the noises that it needs there.
fn Surveyor.reach(edit self, rule: Size, each: Patch) -> Blocks {
  if @rules[rule].strength == 0 { return 0 }
  loop {
    blocks = narrow(patch.blocks_of(each), @ranges, edit @rules[rule].tests)
    field = @missing_field(@rules[rule].tests, blocks) else return blocks
    @noises[field - (@sheets.size - @noises.size)].render(each, edit @sheets[field])
    measure(@sheets[field], each.height, edit @ranges[field])
    @is_ready[field] = true
  }
}

fn Surveyor.missing_field(self, tests: [Test], blocks: Blocks) -> Size? {
  for test in tests {
    if test.crosses & blocks == 0 { continue }
    if not @is_ready[test.field] { return test.field }
    if not @is_ready[test.noise] { return test.noise }
  }

  none
}

// Returns those of the blocks that no test rules out, and notes which each edge may cross.
simd fn narrow(blocks: Blocks, ranges: [Ranges], edit tests: [Test]) -> Blocks {
  var left = blocks
  for edit test in tests {
    edge = test.ramp.edge
    (samples, noise) = (ranges[test.field], ranges[test.noise])
    before = masks.bitmask_x16(k => edge.is_before(u16(samples.highs[k]), u16(noise.highs[k])))
    past = masks.bitmask_x16(k => edge.is_past(u16(samples.lows[k]), u16(noise.lows[k])))
    test.crosses = ~(before | past)
    left &= ~if edge.side is :above { before } else { past }
    if left == 0 { break }
  }

  left
}

// Works out the rule's cover of each of the blocks, in order.
simd fn cover(rule: Plan, sheets: [Sheet], blocks: Blocks, edit covers: [Cover], meanwhile: fn()) {
  var rest = blocks
  for edit stored in covers {
    meanwhile()
    number = patch.take_first(edit rest)
    var weights = patch.no_weights, is_full = rule.strength == 255
    patch.each_cell((y, k) => { weights[y][k] = rule.strength })
    for test in rule.tests {
      if (test.crosses >> number) & 1 == 0 { continue }
      edge = test.ramp.cover(sheets[test.field][number], sheets[test.noise][number])
      if is_full {
        patch.each_cell((y, k) => { weights[y][k] = edge[y][k] })
      } else {
        patch.each_cell((y, k) => { weights[y][k] = patch.scaled(weights[y][k], edge[y][k]) })
      }

      is_full = false
    }

    for y in 0..block_height {
      var row = [u8(0); lanes]
      for k in 0..lanes { row[k] = u8(weights[y][k]) }
      stored[y] = row
    }
  }
}
