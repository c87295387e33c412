// The rules' covers of one tile, and the layering of them. They're kept for the whole tile, because
// they're laid twice: once to see what the tile would use, and again with what it can afford.
//
// Paint goes on from the top down, and each rule takes its part of the weight that's still open.
part proofs/amounts, proofs/coats

import ./blend
import ./canvas { Layer }
import ./model { Layering, Scene, portion }
import ./patch {
  Blocks, Cover, Patch, Row, Weight, WeightRow, WeightSheet, Weights, block_count, block_height,
  lanes, scaled, weight_in,
}
import ./recipe { Rule }
import ./region { Region, nowhere }

// Only the blocks that a rule may cover are kept. They're the first `used` of `covers`, whose room
// is reused from tile to tile, as is that of `open` and `shares`.
pub type Coats {
  pub readonly tile: Region = nowhere,
  patches: List<CoatedPatch> = [],
  coats: List<Coat> = [],
  covers: List<Cover> = [],
  used: Size = 0,
  open: Box<WeightSheet>,
  shares: List<WeightSheet> = [],
}

// Its coats are those from `first` up to `end`, from the top down.
data CoatedPatch { patch: Patch, first: Size, end: Size }

// One rule in one patch. Each of its blocks has a cover, and they're those from `first` up to
// `end`.
data Coat { rule: Size, blocks: Blocks, first: Size, end: Size }

const blank_sheet: WeightSheet = [patch.no_weights; block_count]

pub fn Coats.new() -> Coats { Coats { open: Box.of(blank_sheet) } }

// It has every rule's cover of every cell of its tile.
pub spec fn Coats.are_of(self, scene: Scene) -> Bool {
  patch.is_cut(@tile, @started()) and @are_right_down_to(0, scene)
}

pub fn Coats.start_tile(edit self, tile: Region) {
  claim @tile == tile and @started().is_empty()

  (@tile, @used) = (tile, 0)
  @patches.clear()
  @coats.clear()
}

pub fn Coats.start_patch(edit self, patch: Patch, scene: ProofOnly<Scene>) {
  proved require @are_right_down_to(0, scene)
  claim @are_right_down_to(scene.recipe.rules.size, scene)
  claim @started() == old @started() + [patch]

  @patches.push(CoatedPatch { patch, first: @coats.size, end: @coats.size })
}

// Returns the covers of the next coat, for the caller to fill in.
pub fn Coats.room_for(edit self, blocks: Blocks) -> edit [Cover] {
  @covers.grow_to(@used + blocks.count_ones(), [[0; lanes]; block_height])
  @covers[@used..@used + blocks.count_ones()]
}

// Adds that coat beneath the latest patch's others.
pub fn Coats.add(edit self, rule: Size, blocks: Blocks, scene: ProofOnly<Scene>) {
  proved require @are_right_down_to(rule + 1, scene) and @has_filled(rule, blocks, scene)
  claim @are_right_down_to(rule, scene)
  claim @started() == old @started()

  first = @used
  @used += blocks.count_ones()
  @coats.push(Coat { rule, blocks, first, end: @used })
  @patches[@patches.size - 1].end = @coats.size
}

// Returns whether each rule gives any cell any cover.
pub fn Coats.matches(self, rule_count: Size) -> List<Bool> {
  var is_matched = List.filled(rule_count, false)
  for coat in @coats {
    if not is_matched[coat.rule] {
      is_matched[coat.rule] = has_cover(@covers[coat.first..coat.end])
    }
  }

  is_matched
}

simd fn has_cover(covers: [Cover]) -> Bool {
  for cover in covers {
    var row = [u16(0); lanes], bits: u16 = 0
    for y in 0..block_height {
      for k in 0..lanes { row[k] |= u16(cover[y][k]) }
    }

    for k in 0..lanes { bits |= row[k] }
    if bits != 0 { return true }
  }

  false
}

// The weight that each rule got in all, and the weight that's still open.
pub data Laid { amounts: List<Size>, open: Size }

pub spec fn Laid.is_total_of(self, plain: Layering) -> Bool {
  @amounts.size == plain.scene.recipe.rules.size
    and (every rule, amount in @amounts { amount == plain.amount(rule) })
    and @open == plain.unpainted.sum() - @amounts.sum()
}

// Lays the rules of the allowed materials on the weight that the strokes left in each cell. Each of
// `layers` is set to what the rules give its material. A rule's cover is faded by its material's
// layer in `reaches`, if there is one.
pub fn Coats.lay(
  edit self,
  rules: [Rule],
  unpainted: [u8],
  is_allowed: [Bool],
  reaches: [Layer],
  edit layers: [Layer],
  plain: ProofOnly<Layering>,
) -> Laid {
  proved require @are_of(plain.scene) and plain.scene.recipe.rules == rules
  proved require plain.tile == @tile
    and plain.unpainted == unpainted
    and plain.is_allowed == is_allowed
  proved require are_reaches_of(reaches, plain)
  proved require layers.all_distinct(layer => layer.material)
  claim @are_of(plain.scene)
  claim every at, layer in layers { layer.material == (old layers)[at].material }
  claim every layer in layers { plain.gives(layer) }
  claim result.is_total_of(plain)

  prove every rule in 0..rules.size {
    taken_before((0, 0), rule, plain) == 0
      and taken_before(patch.next_corner(@tile, @started()), rule, plain) == plain.amount(rule)
  }

  var amounts = List<Size>.filled(rules.size, 0)
  @shares.grow_to(layers.size, blank_sheet)
  edit open = @open.value
  edit shares = @shares[..layers.size]
  for done, coated in @patches {
    invariant every layer in layers {
      is_given_before(patch.next_corner(@tile, @started()[..done]), layer, plain)
    }

    invariant every rule, amount in amounts {
      amount == taken_before(patch.next_corner(@tile, @started()[..done]), rule, plain)
    }

    each = coated.patch
    prove every rule, amount in amounts {
      taken_before(patch.corner_after(@tile, each), rule, plain)
        == amount + taken_from(each, rule, plain)
    } by {
      patch_is_counted(each, rule, plain)
    }

    patch.load(unpainted, @tile, each, edit open)
    for edit sheet in shares { patch.clear(edit sheet, each) }
    coated.lay(
      @coats,
      @covers,
      rules,
      is_allowed,
      reaches,
      @tile,
      layers,
      edit open,
      edit shares,
      edit amounts,
      plain,
    )
    store(shares, each, edit layers, @tile, plain)
  }

  Laid { open: canvas.total(unpainted) - amounts.sum(), amounts }
}

// Moves weight from `open` to `shares`, which has a sheet for each of the layers.
inline fn CoatedPatch.lay(
  self,
  coats: [Coat],
  covers: [Cover],
  rules: [Rule],
  is_allowed: [Bool],
  reaches: [Layer],
  tile: Region,
  layers: [Layer],
  edit open: WeightSheet,
  edit shares: [WeightSheet],
  edit amounts: [Size],
  plain: ProofOnly<Layering>,
) {
  proved require plain.scene.recipe.rules == rules and plain.is_allowed == is_allowed
  proved require are_reaches_of(reaches, plain) and plain.tile == tile and tile.contains(@patch)
  proved require @is_right(coats, covers, 0, plain.scene) and amounts.size == rules.size
  proved require is_laid_down_to(rules.size, @patch, open, shares, layers, plain)
  claim is_laid_down_to(0, @patch, open, shares, layers, plain)
  claim every rule, amount in amounts {
    amount == (old amounts)[rule] + taken_from(@patch, rule, plain)
  }

  prove every rule in 0..rules.size {
    if is_blank(rule, @patch, plain.scene) { taken_from(@patch, rule, plain) == 0 }
  } by {
    nothing_is_taken(@patch, rule, plain)
  }

  for number in @first..@end {
    // Every rule down to the latest coat's has been laid, since those with no coat take nothing.
    invariant is_laid_down_to(
      lowest_rule(coats, @first, number, plain.scene),
      @patch,
      open,
      shares,
      layers,
      plain,
    )
    invariant every rule, amount in amounts {
      amount
        == (old amounts)[rule]
          + if rule < lowest_rule(coats, @first, number, plain.scene) {
            0
          } else {
            taken_from(@patch, rule, plain)
          }
    }

    coat = coats[number]
    proof blanks_change_nothing(
      coat.rule + 1,
      lowest_rule(coats, @first, number, plain.scene),
      @patch,
      open,
      shares,
      layers,
      plain,
    )
    material = rules[coat.rule].material
    amounts[coat.rule] += coat.lay(
      covers[coat.first..coat.end],
      material,
      is_allowed,
      reaches,
      tile,
      layers,
      edit open,
      edit shares,
      @patch,
      plain,
    )
  }

  proof blanks_change_nothing(
    0,
    lowest_rule(coats, @first, @end, plain.scene),
    @patch,
    open,
    shares,
    layers,
    plain,
  )
}

// Returns the weight that it took.
inline fn Coat.lay(
  self,
  covers: [Cover],
  material: Size,
  is_allowed: [Bool],
  reaches: [Layer],
  tile: Region,
  layers: [Layer],
  edit open: WeightSheet,
  edit shares: [WeightSheet],
  each: Patch,
  plain: ProofOnly<Layering>,
) -> Size {
  proved require plain.scene.recipe.rules.get(@rule)?.material == material
    and plain.is_allowed == is_allowed
  proved require are_reaches_of(reaches, plain) and plain.tile == tile and tile.contains(each)
  proved require is_coat(covers, @blocks, @rule, each, plain.scene)
  proved require is_laid_down_to(@rule + 1, each, open, shares, layers, plain)
  claim is_laid_down_to(@rule, each, open, shares, layers, plain)
  claim result == taken_from(each, @rule, plain)

  if not is_allowed[material] {
    proof nothing_is_taken(each, @rule, plain)
    return 0
  }

  if reaches.first_where(layer => layer.material == material) is some(reach) {
    faded = fade(covers, @blocks, reach.weights, tile, each)
    proof faded_is_blended(self, covers, reach, faded, each, plain)
    return @lay_blended(faded, material, layers, edit open, edit shares, proof_only(each), plain)
  }

  @lay_blended(covers, material, layers, edit open, edit shares, proof_only(each), plain)
}

inline fn Coat.lay_blended(
  self,
  covers: [Cover],
  material: Size,
  layers: [Layer],
  edit open: WeightSheet,
  edit shares: [WeightSheet],
  each: ProofOnly<Patch>,
  plain: ProofOnly<Layering>,
) -> Size {
  proved require plain.scene.recipe.rules.get(@rule)?.material == material
  proved require is_blended(covers, @blocks, @rule, each, plain)
  proved require is_laid_down_to(@rule + 1, each, open, shares, layers, plain)
  claim is_laid_down_to(@rule, each, open, shares, layers, plain)
  claim result == taken_from(each, @rule, plain)

  at = layers.find_where(layer => layer.material == material)
  amount = lay_covers(covers, @blocks, edit open, edit shares, at)
  proof coat_is_counted(self, covers, old open, open, each, plain)
  amount
}

// Returns the covers of a patch's blocks, times the reach in each of the tile's cells.
fn fade(covers: [Cover], blocks: Blocks, reach: [u8], tile: Region, each: Patch) -> List<Cover> {
  claim is_faded(covers, blocks, reach, tile, each, result)

  var sheet = blank_sheet, faded = copy covers
  patch.load(reach, tile, each, edit sheet)
  multiply(edit faded, blocks, sheet)
  faded
}

simd fn multiply(edit covers: [Cover], blocks: Blocks, sheet: WeightSheet) {
  claim is_multiplied(old covers, blocks, sheet, covers.size, covers)

  var rest = blocks
  for done, edit cover in covers {
    invariant patch.is_rest(blocks, done, rest)
      and is_multiplied(old covers, blocks, sheet, done, covers)

    number = patch.take_next(proof_only(blocks), proof_only(done), edit rest)
    multiply_block(edit cover, sheet[number])
  }
}

inline fn multiply_block(edit cover: Cover, weights: Weights) {
  claim every y in 0..block_height {
    every k in 0..lanes { cover[y][k] == portion((old cover)[y][k], weights[y][k]) }
  }

  for y in 0..block_height {
    var row = [u8(0); lanes]
    for k in 0..lanes { row[k] = u8(scaled(u16(cover[y][k]), weights[y][k])) }
    cover[y] = row
  }
}

fn store(
  shares: [WeightSheet],
  each: Patch,
  edit layers: [Layer],
  tile: Region,
  plain: ProofOnly<Layering>,
) {
  proved require plain.tile == tile
    and tile.contains(each)
    and each.height == min(patch.side, tile.y + tile.height - each.y)
  proved require are_given(0, each, shares, layers, plain)
  proved require every layer in layers {
    is_given_before((each.x - tile.x, each.y - tile.y), layer, plain)
  }

  claim every at, layer in layers { layer.material == (old layers)[at].material }
  claim every layer in layers {
    is_given_before(patch.corner_after(tile, each), layer, plain)
  }

  for at, sheet in shares {
    patch.store(sheet, each, edit layers[at].weights, tile)
    prove is_given_before(patch.corner_after(tile, each), layers[at], plain)
  }
}

// Moves what the covers take from `open` to the sheet at `target`, if there is one. Returns the
// total.
simd fn lay_covers(
  covers: [Cover],
  blocks: Blocks,
  edit open: WeightSheet,
  edit shares: [WeightSheet],
  target: Size?,
) -> Size {
  require covers.size <= block_count
  claim is_taken(covers, blocks, covers.size, old open, open)
  claim result == sheet_total(old open) - sheet_total(open)
  claim is_moved_to(target, old open, open, old shares, shares)

  var rest = blocks, sums = [u16(0); lanes]
  for done, cover in covers {
    invariant every k in 0..lanes { sums[k] <= 255 * block_height * done }
    invariant patch.is_rest(blocks, done, rest) and is_taken(covers, blocks, done, old open, open)
    invariant sums.sum() == sheet_total(old open) - sheet_total(open)

    number = patch.take_next(proof_only(blocks), proof_only(done), edit rest)
    if target is some(at) {
      lay_block_onto(cover, edit open[number], edit sums, edit shares[at][number])
    } else {
      lay_block(cover, edit open[number], edit sums, (_, _) => {})
    }
  }

  var amount: u32 = 0
  for k in 0..lanes { amount += sums[k] }
  amount
}

inline fn lay_block_onto(cover: Cover, edit open: Weights, edit sums: Row, edit shares: Weights) {
  proved require every k in 0..lanes { sums[k] + 255 * block_height <= 65535 }
  claim is_block_laid(cover, old open, open, old sums, sums)
  claim every y in 0..block_height { is_moved((old open)[y], open[y], (old shares)[y], shares[y]) }

  lay_block(cover, edit open, edit sums, (y, taken) => add_row(edit shares[y], taken))
}

inline fn add_row(edit shares: WeightRow, taken: WeightRow) {
  claim every k in 0..lanes { shares[k] == (old shares)[k] + taken[k] }

  for k in 0..lanes { shares[k] += taken[k] }
}

// Passes `keep` what the cover takes from each row.
inline fn lay_block(cover: Cover, edit open: Weights, edit sums: Row, keep: fn(Size, WeightRow)) {
  proved require every k in 0..lanes { sums[k] + 255 * block_height <= 65535 }
  claim is_block_laid(cover, old open, open, old sums, sums)

  for y in 0..block_height {
    invariant every k in 0..lanes { sums[k] <= (old sums)[k] + 255 * y }
    invariant sums.sum() + block_total(open) == (old sums).sum() + block_total(old open)

    keep(y, lay_row(cover[y], edit open[y], edit sums))
  }
}

// Returns what the cover takes from each cell, and adds that to `sums`.
inline fn lay_row(cover: [u8; lanes], edit open: WeightRow, edit sums: Row) -> WeightRow {
  proved require every k in 0..lanes { sums[k] + 255 <= 65535 }
  claim is_row_taken(cover, old open, open)
  claim sums.sum() + open.sum() == (old sums).sum() + (old open).sum()
  claim every k in 0..lanes {
    result[k] == (old open)[k] - open[k] and sums[k] == (old sums)[k] + result[k]
  }

  var left = open, taken = [Weight(0); lanes]
  for k in 0..lanes {
    share = scaled(left[k], u16(cover[k]))
    left[k] -= share
    sums[k] = sums[k] +% share  // The claim shows that this never wraps.
    taken[k] = share
  }

  open = left
  taken
}
