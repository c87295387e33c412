// The rules' covers of one tile, and the layering of them. They're kept for the whole tile, because
// they're laid twice: once to see what the tile would use, and again with what it can afford.
//
// Paint goes on from the top down, and each rule takes its part of the weight that's still open.
part proofs/coats

import ./canvas { Layer }
import ./model { Scene }
import ./patch {
  Blocks, Cover, Patch, Weight, WeightSheet, block_count, block_height, lanes, scaled,
}
import ./recipe { Rule }
import ./region { Region, nowhere }

// Only the blocks that a rule may reach are kept. They're the first `used` of `covers`, whose room
// is reused from tile to tile, as is that of `open` and `shares`.
pub type Coats {
  pub readonly tile: Region = nowhere,
  patches: List<CoatedPatch> = [],
  coats: List<Coat> = [],
  covers: List<Cover> = [],
  used: Size = 0,
  open: Box<WeightSheet>,
  shares: List<WeightSheet> = [],
}

// Its coats are those from `first` up to `end`, from the top down.
data CoatedPatch { patch: Patch, first: Size, end: Size }

// One rule in one patch. Each of its blocks has a cover, and they're those from `first` up to
// `end`.
data Coat { rule: Size, blocks: Blocks, first: Size, end: Size }

const blank_sheet: WeightSheet = [patch.no_weights; block_count]

pub fn Coats.new() -> Coats { Coats { open: Box.of(blank_sheet) } }

// It has every rule's cover of every cell of its tile.
pub spec fn Coats.are_of(self, scene: Scene) -> Bool {
  patch.is_cut(@tile, @started()) and @are_right_down_to(0, scene)
}

pub fn Coats.start_tile(edit self, tile: Region) {
  claim @tile == tile and @started().is_empty()

  (@tile, @used) = (tile, 0)
  @patches.clear()
  @coats.clear()
}

pub fn Coats.start_patch(edit self, patch: Patch, scene: ProofOnly<Scene>) {
  proved require @are_right_down_to(0, scene)
  claim @are_right_down_to(scene.recipe.rules.size, scene)
  claim @started() == old @started() + [patch]

  @patches.push(CoatedPatch { patch, first: @coats.size, end: @coats.size })
}

// Returns the covers of the next coat, for the caller to fill in.
pub fn Coats.room_for(edit self, blocks: Blocks) -> edit [Cover] {
  @covers.grow_to(@used + blocks.count_ones(), [[0; lanes]; block_height])
  @covers[@used..@used + blocks.count_ones()]
}

// Adds that coat beneath the latest patch's others.
pub fn Coats.add(edit self, rule: Size, blocks: Blocks, scene: ProofOnly<Scene>) {
  proved require @are_right_down_to(rule + 1, scene) and @has_filled(rule, blocks, scene)
  claim @are_right_down_to(rule, scene)
  claim @started() == old @started()

  first = @used
  @used += blocks.count_ones()
  @coats.push(Coat { rule, blocks, first, end: @used })
  @patches[@patches.size - 1].end = @coats.size
}

// Returns whether each rule gives any cell any cover.
pub fn Coats.matches(self, rule_count: Size) -> List<Bool> {
  var is_matched = List.filled(rule_count, false)
  for coat in @coats {
    if not is_matched[coat.rule] {
      is_matched[coat.rule] = has_cover(@covers[coat.first..coat.end])
    }
  }

  is_matched
}

simd fn has_cover(covers: [Cover]) -> Bool {
  for cover in covers {
    var row = [u16(0); lanes], bits: u16 = 0
    for y in 0..block_height {
      for k in 0..lanes { row[k] |= u16(cover[y][k]) }
    }

    for k in 0..lanes { bits |= row[k] }
    if bits != 0 { return true }
  }

  false
}

// The weight that each rule got in all, and the weight that's still open.
pub data Laid { amounts: List<Size>, open: Size }

// Lays the rules of the allowed materials on the weight that the strokes left in each cell. Each of
// `layers` is set to what the rules give its material.
pub fn Coats.lay(
  edit self,
  rules: [Rule],
  unpainted: [u8],
  is_allowed: [Bool],
  edit layers: [Layer],
) -> Laid {
  claim every at, layer in layers { layer.material == (old layers)[at].material }

  var amounts = List<Size>.filled(rules.size, 0)
  @shares.grow_to(layers.size, blank_sheet)
  edit open = @open.value
  edit shares = @shares[..layers.size]
  for CoatedPatch { patch: each, first, end } in @patches {
    patch.load(unpainted, @tile, each, edit open)
    for edit sheet in shares { patch.clear(edit sheet, each) }
    for coat in @coats[first..end] {
      material = rules[coat.rule].material
      if not is_allowed[material] { continue }
      covers = @covers[coat.first..coat.end]
      amounts[coat.rule] += if layers.find_where(layer => layer.material == material) is some(at) {
        lay_onto(covers, coat.blocks, edit open, edit shares[at])
      } else {
        lay_unseen(covers, coat.blocks, edit open)
      }
    }

    for at, sheet in shares { patch.store(sheet, each, edit layers[at].weights, @tile) }
  }

  Laid { open: canvas.total(unpainted) - amounts.sum(), amounts }
}

simd fn lay_onto(
  covers: [Cover],
  blocks: Blocks,
  edit open: WeightSheet,
  edit shares: WeightSheet,
) -> Size {
  lay_coat(covers, blocks, edit open, (number, y, taken) => {
    for k in 0..lanes { shares[number][y][k] += taken[k] }
  })
}

simd fn lay_unseen(covers: [Cover], blocks: Blocks, edit open: WeightSheet) -> Size {
  lay_coat(covers, blocks, edit open, (_, _, _) => {})
}

// Passes `keep` what the coat takes from each row of each block, and returns the total.
inline fn lay_coat(
  covers: [Cover],
  blocks: Blocks,
  edit open: WeightSheet,
  keep: fn(Size, Size, [Weight; lanes]),
) -> Size {
  require covers.size <= block_count

  var rest = blocks, sums = [u16(0); lanes]
  for done, cover in covers {
    invariant every k in 0..lanes { sums[k] <= 255 * block_height * done }
    invariant patch.is_rest(blocks, done, rest)

    number = patch.take_next(proof_only(blocks), proof_only(done), edit rest)
    for y in 0..block_height {
      invariant every k in 0..lanes { sums[k] <= 255 * (block_height * done + y) }

      var left = open[number][y], taken = [Weight(0); lanes]
      for k in 0..lanes {
        invariant every j in 0..lanes { sums[j] <= 255 * (block_height * done + y + Int(j < k)) }

        share = scaled(left[k], u16(cover[y][k]))
        left[k] -= share
        sums[k] += share
        taken[k] = share
      }

      open[number][y] = left
      keep(number, y, taken)
    }
  }

  var amount: u32 = 0
  for k in 0..lanes { amount += sums[k] }
  amount
}
