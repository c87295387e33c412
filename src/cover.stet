// Works out how much of each cell a rule covers, before anything is layered.
//
// Most blocks lie wholly on one side of most edges. So each field's range in each block is found
// first, and an edge is only evaluated in the blocks that it may cross.
part proofs/cover

import masks
import ./coats { Coats, is_blank, is_coat }
import ./edge { Edge }
import ./model { Scene, portion }
import ./noise { Noise }
import ./patch {
  Blocks, Cover, Patch, Sheet, Weight, Weights, at, block_at, block_count, block_height, has, lanes,
}
import ./ramp { Ramp }
import ./recipe { Condition, Field, Recipe, Rule }
import ./region { Region }
import ./rows { Rows }

// A recipe's rules, and the room to evaluate them in. Fields are numbered with the grids first.
//
// A noise is only rendered once a patch needs it. Until then, its ranges allow any value.
pub type Surveyor {
  rules: List<Plan>,
  noises: List<Noise>,
  sheets: List<Sheet>,
  ranges: List<Ranges>,
  is_ready: List<Bool>,
  pub readonly recipe: ProofOnly<Recipe>,
}
  claim @rules.size == @recipe.rules.size and @noises.size == @recipe.noises.size
  claim every number, plan in @rules { plan.follows(@recipe.rules[number], @recipe.grids.size) }
  claim every number, noise in @noises { noise.pattern == @recipe.noises[number] }
  claim @sheets.size == @recipe.grids.size + @noises.size
  claim @ranges.size == @sheets.size and @is_ready.size == @sheets.size

data Plan { strength: Weight, tests: List<Test> }

// `crosses` has the blocks of the current patch that the edge may cross. Without a wobble the noise
// has no effect, so the field itself stands in for it.
data Test { field: Size, noise: Size, ramp: Ramp, crosses: Blocks = 0 }

// A sample, widened to the lanes that it is compared in.
type Bound = i32 where 0 <= it <= 65535

data Ranges {
  lows: [Bound; block_count] = [0; block_count],
  highs: [Bound; block_count] = [65535; block_count],
}

pub fn Surveyor.new(recipe: Recipe) -> Surveyor {
  claim result.recipe == recipe

  fields = recipe.grids.size + recipe.noises.size
  Surveyor {
    rules: recipe.rules.map(rule => Plan {
      strength: u16(rule.strength),
      tests: rule.conditions.map(condition => Test(condition, recipe.grids.size)),
    }),
    noises: recipe.noises.map(pattern => Noise(pattern)),
    sheets: List.filled(fields, [patch.blank_block; block_count]),
    ranges: List.filled(fields, Ranges {}),
    is_ready: List.filled(fields, true),
    recipe: proof_only(recipe),
  }
}

fn Test.new(condition: Condition, grid_count: Size) -> Test {
  claim result.follows(condition, grid_count)
    or (condition.field is :grid(number) and number >= grid_count)

  field: Size = match condition.field {
    :grid(number) => number
    :noise(number) => grid_count + number
  }

  noise: Size = if condition.wobble_by is some(number) { grid_count + number } else { field }
  Test { field, noise, ramp: Ramp(condition.edge) }
}

// Replaces `coats` with those of a tile. It calls `meanwhile` for each block that a rule may cover.
pub fn Surveyor.survey(edit self, tile: Region, grids: [Rows], edit coats: Coats, meanwhile: fn()) {
  require grids.size + @noises.size == @sheets.size
  claim @recipe == old @recipe
  claim coats.tile == tile and coats.are_of(Scene { recipe: @recipe, grids })

  scene: ProofOnly<Scene> = proof_only(Scene { recipe: @recipe, grids })
  coats.start_tile(tile)
  patches = patch.cut(tile)
  for done, each in patches {
    invariant coats.started() == patches[..done] and coats.are_right_down_to(0, scene)

    @load(each, grids)
    coats.start_patch(each, scene)
    for rule in reverse 0..@rules.size {
      // The rules above this one have their coats of this patch.
      invariant coats.started() == patches[..done + 1] and coats.are_right_down_to(rule, scene)

      @coat(rule, each, scene, edit coats, meanwhile)
    }
  }
}

// Adds the rule's coat of a patch, unless it covers none of it.
fn Surveyor.coat(
  edit self,
  rule: Size,
  each: Patch,
  scene: ProofOnly<Scene>,
  edit coats: Coats,
  meanwhile: fn(),
) {
  proved require @has_loaded(each, scene)
  proved require coats.started().last() == each and coats.are_right_down_to(rule + 1, scene)
  claim @has_loaded(each, scene)
  claim coats.started() == (old coats).started() and coats.are_right_down_to(rule, scene)

  blocks = @find_blocks(rule, each, scene)
  proof sheets_give_cover(self, rule, each, scene, blocks)
  prove if blocks == 0 { is_blank(rule, each, scene) }
  if blocks == 0 { return }
  edit covers = coats.room_for(blocks)
  proof patch.ranks_are_below_count(blocks)
  cover(@rules[rule], @sheets, blocks, edit covers, meanwhile)
  patch.trim(each, blocks, edit covers)
  prove is_coat(covers, blocks, rule, each, scene)
  coats.add(rule, blocks, scene)
}

fn Surveyor.load(edit self, patch: Patch, grids: [Rows]) {
  proved require grids.size == @recipe.grids.size
  claim @has_loaded(patch, Scene { recipe: old @recipe, grids })

  for number, rows in grids {
    rows.decode(patch, edit @sheets[number])
    measure(@sheets[number], patch.height, edit @ranges[number])
  }

  @ranges[grids.size..].fill(Ranges {})
  @is_ready[grids.size..].fill(false)
}

simd fn measure(sheet: Sheet, height: Size, edit ranges: Ranges) {
  require height <= patch.side
  claim every y in 0..height {
    every x in 0..patch.side { ranges.allow(block_at(x, y), at(sheet, x, y)) }
  }

  for number in 0..2 * height.ceil_div(block_height) {
    (low, high) = extremes(sheet[number])
    (ranges.lows[number], ranges.highs[number]) = (i32(low), i32(high))
  }
}

inline fn extremes(block: patch.Block) -> (u16, u16) {
  claim every y in 0..block_height {
    every k in 0..lanes { result.0 <= block[y][k] <= result.1 }
  }

  var lows = block[0], highs = block[0]
  for y in 1..block_height {
    for k in 0..lanes {
      lows[k] = min(lows[k], block[y][k])
      highs[k] = max(highs[k], block[y][k])
    }
  }

  var low: u16 = 65535, high: u16 = 0
  for k in 0..lanes { low = min(low, lows[k]) }
  for k in 0..lanes { high = max(high, highs[k]) }
  (low, high)
}

// Returns the blocks where a rule may give cover, and renders the noises that it needs there.
fn Surveyor.find_blocks(edit self, rule: Size, each: Patch, scene: ProofOnly<Scene>) -> Blocks {
  require rule < @rules.size
  proved require @has_loaded(each, scene)
  claim @has_loaded(each, scene)
  claim @has_found_blocks(rule, each, result)

  if @rules[rule].strength == 0 { return 0 }
  loop {
    blocks = sift(patch.blocks_of(each), @ranges, edit @rules[rule].tests)
    field = @missing_field(@rules[rule].tests, blocks) else return blocks
    @render(field, each, scene)
  }
}

fn Surveyor.render(edit self, field: Size, patch: Patch, scene: ProofOnly<Scene>) {
  proved require @has_loaded(patch, scene)
  claim @has_loaded(patch, scene)

  @noises[field - (@sheets.size - @noises.size)].render(patch, edit @sheets[field])
  measure(@sheets[field], patch.height, edit @ranges[field])
  prove is_bounded(@ranges[field], field, patch, scene)
  @is_ready[field] = true
}

fn Surveyor.missing_field(self, tests: [Test], blocks: Blocks) -> Size? {
  claim if result is none { @are_ready(tests, blocks) }

  for test in tests {
    if test.crosses & blocks == 0 { continue }
    if not @is_ready[test.field] { return test.field }
    if not @is_ready[test.noise] { return test.noise }
  }

  none
}

// Returns those of the blocks that no test rules out, and notes which each edge may cross.
simd fn sift(blocks: Blocks, ranges: [Ranges], edit tests: [Test]) -> Blocks {
  claim is_sifted(tests, ranges, blocks, result)
  claim every number, test in tests {
    test == Test { ..(old tests)[number], crosses: test.crosses }
  }

  var left = blocks
  for done, edit test in tests {
    invariant is_sifted(tests[..done], ranges, blocks, left)

    (nowhere, everywhere) = test.verdicts(ranges)
    test.crosses = ~(nowhere | everywhere)
    proof blocks_combine(left, nowhere, everywhere)
    left &= ~nowhere
    if left == 0 { break }
  }

  left
}

// Returns blocks in which the edge covers nothing, and blocks that it covers in full.
inline fn Test.verdicts(self, ranges: [Ranges]) -> (Blocks, Blocks) {
  claim every number in 0..block_count {
    if has(result.0, number) { @always_gives(0, ranges, number) }
  }

  claim every number in 0..block_count {
    if has(result.1, number) { @always_gives(255, ranges, number) }
  }

  edge = @ramp.edge
  (samples, noise) = (ranges[@field], ranges[@noise])
  before = masks.bitmask_x16(k => edge.is_before(u16(samples.highs[k]), u16(noise.highs[k])))
  past = masks.bitmask_x16(k => edge.is_past(u16(samples.lows[k]), u16(noise.lows[k])))

  if edge.side is :above { (before, past) } else { (past, before) }
}

// Works out the rule's cover of each of the blocks, in order.
simd fn cover(rule: Plan, sheets: [Sheet], blocks: Blocks, edit covers: [Cover], meanwhile: fn()) {
  claim is_covered(rule, sheets, blocks, covers, covers.size)

  var rest = blocks
  for done, edit stored in covers {
    invariant patch.is_rest(blocks, done, rest) and is_covered(rule, sheets, blocks, covers, done)

    meanwhile()
    number = patch.take_next(proof_only(blocks), proof_only(done), edit rest)
    pack(cover_block(rule, sheets, number), edit stored)
  }
}

inline fn cover_block(rule: Plan, sheets: [Sheet], number: Size) -> Weights {
  require number < block_count
  claim is_product(result, rule.strength, rule.tests, sheets, number)

  var weights = patch.no_weights, is_full = rule.strength == 255
  patch.each_cell((y, k) => { weights[y][k] = rule.strength })
  for done, test in rule.tests {
    invariant is_product(weights, rule.strength, rule.tests[..done], sheets, number)
    invariant if is_full {
      every y in 0..block_height {
        every k in 0..lanes { weights[y][k] == 255 }
      }
    }

    prove has(test.crosses, number) == ((test.crosses >> number) & 1 != 0)
    if (test.crosses >> number) & 1 == 0 { continue }
    edge = test.ramp.cover(sheets[test.field][number], sheets[test.noise][number])
    multiply(edit weights, is_full, edge)
    is_full = false
  }

  weights
}

inline fn multiply(edit weights: Weights, is_full: Bool, edge: Weights) {
  claim every y in 0..block_height {
    every k in 0..lanes {
      weights[y][k] == portion(if is_full { 255 } else { (old weights)[y][k] }, edge[y][k])
    }
  }

  if is_full {
    patch.each_cell((y, k) => { weights[y][k] = edge[y][k] })
  } else {
    patch.each_cell((y, k) => { weights[y][k] = patch.scaled(weights[y][k], edge[y][k]) })
  }
}

inline fn pack(weights: Weights, edit stored: Cover) {
  claim every y in 0..block_height {
    every k in 0..lanes { stored[y][k] == weights[y][k] }
  }

  for y in 0..block_height {
    var row = [u8(0); lanes]
    for k in 0..lanes { row[k] = u8(weights[y][k]) }
    stored[y] = row
  }
}
