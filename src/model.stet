// How a tile is painted, a cell at a time, in whole numbers and with no shortcuts. The SIMD code is
// proved to give these answers. `x` and `y` are always a place in the world.
part proofs/model

import ./blend { Neighbor }
import ./canvas { Layer }
import ./noise_model
import ./patch { weight_in }
import ./recipe { Condition, Field, Recipe, Rule }
import ./region { Region }
import ./rows { Rows }

pub spec data Scene { recipe: Recipe, grids: List<Rows> }

pub spec fn Scene.sample_at(self, field: Field, x: Int, y: Int) -> u16 {
  u16.wrap(match field {
    :grid(number) => if @grids.get(number) is some(rows) { rows.sample_at(x, y) } else { 0 }
    :noise(number) => if @recipe.noises.get(number) is some(pattern) {
      noise_model.value_at(pattern, x, y)
    } else {
      0
    }
  })
}

pub spec fn Scene.edge_at(self, condition: Condition, x: Int, y: Int) -> u8 {
  noise = if condition.wobble_by is some(number) { @sample_at(:noise(number), x, y) } else { 0 }
  condition.edge.cover_at(@sample_at(condition.field, x, y), noise)
}

// A rule's strength, times the cover of each condition in turn.
pub spec fn Scene.faded(self, strength: u8, conditions: [Condition], x: Int, y: Int) -> Int {
  claim 0 <= result <= 255

  last = conditions.last() else return strength
  portion(@faded(strength, conditions[..conditions.size - 1], x, y), @edge_at(last, x, y))
}

pub spec fn Scene.cover_at(self, rule: Int, x: Int, y: Int) -> Int {
  if @recipe.rules.get(rule) is some(each) {
    @faded(each.strength, each.conditions, x, y)
  } else {
    0
  }
}

// How many cells lie between a cell and a tile, across or down, whichever is more.
pub spec fn gap(tile: Region, x: Int, y: Int) -> Int {
  across = max(tile.x - 1 - x, x - (tile.x + tile.width))
  down = max(tile.y - 1 - y, y - (tile.y + tile.height))
  max(max(across, down), 0)
}

// The gap to the nearest of the tiles, or `blend` if that's less.
pub spec fn nearest_gap(tiles: [Region], blend: Size, x: Int, y: Int) -> Int {
  claim 0 <= result <= blend
  claim every tile in tiles { result <= gap(tile, x, y) }
  claim result == blend or any tile in tiles { result == gap(tile, x, y) }

  last = tiles.last() else return blend
  min(nearest_gap(tiles[..tiles.size - 1], blend, x, y), gap(last, x, y))
}

// It's 255 * gap / blend, to the nearest whole number with halves up, and at most 255.
pub spec fn reach_at(gap: Int, blend: Size) -> Int {
  opaque

  claim 0 <= result <= 255

  if max(gap, 0) >= blend { 255 } else { (2 * 255 * max(gap, 0) + blend) / (2 * blend) }
}

pub spec fn reach(tiles: [Region], blend: Size, x: Int, y: Int) -> Int {
  reach_at(nearest_gap(tiles, blend, x, y), blend)
}

pub spec fn dropping(neighbors: [Neighbor], material: Size) -> [Region] {
  neighbors.filter(each => each.cut.dropped.has(material)).map(each => each.region)
}

// Those that don't keep it, whether they dropped it or never used it.
pub spec fn lacking(neighbors: [Neighbor], material: Size) -> [Region] {
  neighbors.filter(each => not each.cut.kept.has(material)).map(each => each.region)
}

// The rules of the allowed materials, laid from the top down on what a tile's strokes left
// unpainted. Each fades towards the neighbors that dropped its material.
pub spec data Layering {
  scene: Scene,
  tile: Region,
  unpainted: List<u8>,
  is_allowed: List<Bool>,
  neighbors: List<Neighbor>,
}

// The weight that's still open once `rule` and those above it have been laid.
pub spec fn Layering.open_under(self, rule: Int, x: Int, y: Int) -> Int {
  claim 0 <= result <= 255
  decreases @scene.recipe.rules.size - rule

  if rule >= @scene.recipe.rules.size { return weight_in(@unpainted, @tile, x, y) }
  open = @open_under(rule + 1, x, y)
  open - portion(open, @cover_at(rule, x, y))
}

pub spec fn Layering.is_on(self, rule: Int) -> Bool {
  @scene.recipe.rules.get(rule) is some(each) and @is_allowed.get(each.material) == true
}

pub spec fn Layering.cover_at(self, rule: Int, x: Int, y: Int) -> Int {
  if @is_on(rule) { portion(@scene.cover_at(rule, x, y), @reach_of(rule, x, y)) } else { 0 }
}

pub spec fn Layering.reach_of(self, rule: Int, x: Int, y: Int) -> Int {
  opaque

  claim 0 <= result <= 255

  each = @scene.recipe.rules.get(rule) else return 0
  reach(dropping(@neighbors, each.material), @scene.recipe.blend, x, y)
}

// The weight that one rule takes.
pub spec fn Layering.taken(self, rule: Int, x: Int, y: Int) -> Int {
  portion(@open_under(rule + 1, x, y), @cover_at(rule, x, y))
}

// What it takes from the whole tile.
pub spec fn Layering.amount(self, rule: Int) -> Int {
  @taken_in(rule, @tile.x, @tile.x + @tile.width, @tile.y, @tile.y + @tile.height)
}

pub spec fn Layering.taken_in(
  self,
  rule: Int,
  left: Int,
  right: Int,
  top: Int,
  bottom: Int,
) -> Int {
  range_list(top, bottom).sum(y => @taken_across(rule, left, right, y))
}

pub spec fn Layering.taken_across(self, rule: Int, left: Int, right: Int, y: Int) -> Int {
  range_list(left, right).sum(x => @taken(rule, x, y))
}

// The weight that `rule` and those above it give to a material.
pub spec fn Layering.given(self, material: Size, rule: Int, x: Int, y: Int) -> Int {
  decreases @scene.recipe.rules.size - rule

  each = @scene.recipe.rules.get(rule) else return 0
  @given(material, rule + 1, x, y) + if each.material == material { @taken(rule, x, y) } else { 0 }
}

// In every cell, the layer has just what the rules give its material.
pub spec fn Layering.gives(self, layer: Layer) -> Bool {
  every y in @tile.y..@tile.y + @tile.height {
    every x in @tile.x..@tile.x + @tile.width {
      weight_in(layer.weights, @tile, x, y) == @given(layer.material, 0, x, y)
    }
  }
}

pub spec data PlainTile {
  scene: Scene,
  region: Region,
  strokes: List<Layer>,
  neighbors: List<Neighbor>,
}

pub spec fn PlainTile.layering(self, is_allowed: [Bool]) -> Layering {
  Layering {
    scene: @scene,
    tile: @region,
    unpainted: @unpainted(),
    is_allowed,
    neighbors: @neighbors,
  }
}

// All the rules, with no blending.
pub spec fn PlainTile.unlimited(self) -> Layering {
  Layering { ..@layering(@scene.recipe.materials.map(_ => true)), neighbors: [] }
}

// What the strokes leave of each cell.
pub spec fn PlainTile.unpainted(self) -> [u8] {
  range_list(0, @region.width * @region.height)
    .map(cell => u8.wrap(canvas.left_by(@strokes, @strokes.size, cell)))
}

// How much of a material the tile would have by hand, and from the rules, if there were no limit.
pub spec fn use_by_hand(strokes: [Layer], material: Int) -> Int {
  strokes.sum(stroke => if stroke.material == material { stroke.weights.sum() } else { 0 })
}

pub spec fn PlainTile.use_by_rules(self, material: Int) -> Int {
  recipe = @scene.recipe
  unlimited = @unlimited()
  amounts = range_list(0, recipe.rules.size).map(rule => unlimited.amount(rule))
  amount_of(material, recipe.rules, amounts)
    + if material == recipe.base { @unpainted().sum() - amounts.sum() } else { 0 }
}

// The base and then its stand-ins, without those that the tile doesn't keep.
pub spec fn kept_grounds(recipe: Recipe, is_kept: [Bool]) -> [Size] {
  ([recipe.base] + recipe.stand_ins).filter(material => is_kept.get(material) == true)
}

// The sum of the amounts of a material's rules.
pub spec fn amount_of(material: Int, rules: [Rule], amounts: [Int]) -> Int {
  last = rules.last() else return 0
  amount_of(material, rules[..rules.size - 1], amounts)
    + if last.material == material { amounts.get(rules.size - 1) else 0 } else { 0 }
}

pub spec fn PlainTile.with_strokes_of(self, is_kept: [Bool]) -> PlainTile {
  PlainTile { ..self, strokes: @strokes.filter(stroke => is_kept.get(stroke.material) == true) }
}

// What's left of a cell's bare ground once each of `grounds` in turn has taken its part.
pub spec fn PlainTile.remainder(self, grounds: [Size], bare: Int, x: Int, y: Int) -> Int {
  last = grounds.last() else return bare
  left = @remainder(grounds[..grounds.size - 1], bare, x, y)
  left - portion(left, reach(lacking(@neighbors, last), @scene.recipe.blend, x, y))
}

// What one material takes of it.
pub spec fn PlainTile.ground_of(
  self,
  material: Size,
  grounds: [Size],
  bare: Int,
  x: Int,
  y: Int,
) -> Int {
  last = grounds.last() else return 0
  earlier = grounds[..grounds.size - 1]
  part = @remainder(earlier, bare, x, y) - @remainder(grounds, bare, x, y)
  @ground_of(material, earlier, bare, x, y) + if last == material { part } else { 0 }
}

// A material gets its strokes, its rules' paint and its part of the bare ground. The filler also
// gets all that's left.
pub spec fn PlainTile.weight(
  self,
  material: Size,
  is_kept: [Bool],
  filler: Size,
  x: Int,
  y: Int,
) -> Int {
  @weight_after(kept_grounds(@scene.recipe, is_kept), material, is_kept, filler, x, y)
}

// That's if the bare ground is only offered to `grounds`.
pub spec fn PlainTile.weight_after(
  self,
  grounds: [Size],
  material: Size,
  is_kept: [Bool],
  filler: Size,
  x: Int,
  y: Int,
) -> Int {
  rules = @layering(is_kept)
  bare = rules.open_under(0, x, y)
  canvas.by_hand(@strokes, @strokes.size, material, @region.cell_at(x, y))
    + rules.given(material, 0, x, y)
    + @ground_of(material, grounds, bare, x, y)
    + if material == filler { @remainder(grounds, bare, x, y) } else { 0 }
}

pub spec fn touches(tiles: [Region], x: Int, y: Int) -> Bool {
  any tile in tiles { gap(tile, x, y) == 0 }
}

// A layer's weight in each cell that touches a tile which dropped its material, and 0 in the
// others.
pub spec fn at_seam(layer: Layer, tile: Region, neighbors: [Neighbor]) -> [u8] {
  range_list(0, tile.width * tile.height).map(cell => {
    (x, y) = (tile.x + cell % tile.width, tile.y + cell / tile.width)
    if touches(dropping(neighbors, layer.material), x, y) {
      layer.weights.get(cell) else 0
    } else {
      0
    }
  })
}

// It's amount * fraction / 255, to the nearest whole number.
pub spec fn portion(amount: Int, fraction: Int) -> Int { (amount * fraction + 127) / 255 }
