// Paints one tile: the strokes, then the rules, and then again without what the tile can't afford.
import ./budget { Usage }
import ./canvas { Canvas, Layer, has_material, weight_at, weight_of }
import ./coats { Coats, Laid }
import ./cover { Surveyor }
import ./model { Layering, Scene }
import ./recipe { Limit, Recipe }
import ./region { Region }
import ./rows { Rows }

// What's supplied for a tile. `grids` are in the recipe's order, and `strokes` in their materials'.
pub data Ground { region: Region, limit: Limit, grids: [Rows], strokes: [Layer] }

// `fates` has an entry for each rule.
pub type Tile {
  pub readonly limit: Limit,
  pub readonly layers: List<Layer>,
  pub readonly fates: List<Fate>,
  pub readonly dropped: List<Size>,
  pub readonly conflicts: List<Conflict>,
}
  // It's within its limit, has each material once, and has none that it says it dropped.
  claim @layers.size <= @limit
  claim canvas.is_in_order(@layers)
  claim every layer in @layers { not @dropped.has(layer.material) }

// How far a rule got, from worst to best.
pub type Fate = unmatched | covered | dropped | shown

pub type Conflict =
  | overlap(Overlap)
  | stroke_dropped(material: Size)

  // Hand-painted materials took every slot, so this one also had to fill the unpainted ground.
  | stroke_spread(material: Size)

// The cells whose strokes add up to more than 255. `x` and `y` are the first one's place in the
// world.
pub data Overlap { cells: Size, x: Size, y: Size, materials: List<Size> }

// It has the room that it works in, so each core needs its own.
pub type Painter { pub readonly recipe: Recipe, surveyor: Surveyor, coats: Coats }
  claim @surveyor.recipe == @recipe

pub fn Painter.new(take recipe: Recipe) -> Painter {
  Painter { surveyor: Surveyor(recipe), coats: Coats(), recipe }
}

// `meanwhile` is called often during the busiest part, when memory is otherwise idle.
pub fn Painter.paint(edit self, ground: Ground, meanwhile: fn()) -> Tile {
  claim canvas.is_complete(result.layers, ground.region.width * ground.region.height)
  claim result.limit == ground.limit

  // A material has at least its hand paint in every cell, unless a conflict names it.
  claim every cell in 0..ground.region.cells() {
    every material: Size {
      weight_of(result.layers, material, cell) >= weight_of(ground.strokes, material, cell)
        or result.conflicts.has(:stroke_dropped(material))
        or (weight_at(ground.strokes, cell) > 255 and has_overlap_of(result.conflicts, material))
    }
  }

  // Neither of those conflicts comes without a cause.
  claim every conflict in result.conflicts { has_cause(conflict, ground) }

  cells = ground.region.cells()
  @surveyor.survey(ground.region, ground.grids, edit @coats, meanwhile)
  var canvas = Canvas(cells, ground.strokes), layers = List<Layer>()
  anything = @recipe.materials.map(_ => true)
  spec scene = Scene { recipe: @recipe, grids: ground.grids }
  spec unlimited = Layering {
    scene,
    tile: ground.region,
    unpainted: canvas.open,
    is_allowed: anything,
  }

  draft = @coats.lay(@recipe.rules, canvas.open, anything, edit layers, proof_only(unlimited))
  usages = @usages(ground, draft)
  is_kept = budget.choose(usages, ground.limit)
  dropped = dropped_materials(usages, is_kept)
  proof paint_is_measured(usages, ground.strokes)
  prove every lost in dropped {
    if usages[lost].by_hand > 0 { ground.strokes.size > ground.limit }
  } by {
    no_fewer_than_kept(ground.strokes, is_kept.with_item_at(lost, true))
  }

  filler = if is_kept[@recipe.base] { @recipe.base } else { stand_in(usages, is_kept) }
  if ground.strokes.any(stroke => not is_kept[stroke.material]) {
    canvas = Canvas(cells, kept_strokes(ground.strokes, is_kept))
  }

  layers = blank_layers(is_kept, filler, cells)
  spec limited = Layering { ..unlimited, unpainted: canvas.open, is_allowed: is_kept }
  final = @coats.lay(@recipe.rules, canvas.open, is_kept, edit layers, proof_only(limited))
  is_matched = @coats.matches(@recipe.rules.size)
  fates =
    List.filled_by(is_matched.size, r => fate(is_matched[r], draft.amounts[r], final.amounts[r]))

  var conflicts = losses(ground, usages, dropped)
  if is_forced(filler, @recipe.base, usages, is_kept) and final.open > 0 {
    conflicts.push(:stroke_spread(filler))
  }

  prove are_kept(canvas.layers, is_kept)
  prove are_kept(layers, is_kept)
  canvas.lay(layers)
  prove are_kept(canvas.layers, is_kept)
  finished = canvas.finish(filler)
  proof no_more_than_kept(finished, is_kept)
  Tile { limit: ground.limit, layers: finished, fates, dropped, conflicts }
}

spec fn has_overlap_of(conflicts: [Conflict], material: Size) -> Bool {
  any conflict in conflicts {
    conflict is :overlap(overlap) and overlap.materials.has(material)
  }
}

spec fn has_cause(conflict: Conflict, ground: Ground) -> Bool {
  match conflict {
    :overlap(_) => any cell in 0..ground.region.width * ground.region.height {
      weight_at(ground.strokes, cell) > 255
    }
    :stroke_dropped(_) => ground.strokes.size > ground.limit
    :stroke_spread(_) => true
  }
}

spec fn are_kept(layers: [Layer], is_kept: [Bool]) -> Bool {
  every layer in layers { layer.material < is_kept.size and is_kept[layer.material] }
}

proof fn no_more_than_kept(layers: [Layer], is_kept: [Bool]) {
  require canvas.is_in_order(layers), are_kept(layers, is_kept)
  claim layers.size <= is_kept.count(each => each)

  if layers.last() is some(last) {
    no_more_than_kept(layers[..layers.size - 1], is_kept[..last.material])
  }
}

proof fn no_fewer_than_kept(strokes: [Layer], is_kept: [Bool]) {
  require every material in 0..is_kept.size {
    if is_kept[material] { has_material(strokes, material) }
  }

  claim is_kept.count(each => each) <= strokes.size
  decreases strokes.size

  if strokes.last() is some(last) {
    rest = if last.material < is_kept.size {
      is_kept.with_item_at(last.material, false)
    } else {
      is_kept
    }

    no_fewer_than_kept(strokes[..strokes.size - 1], rest)
  }
}

proof fn paint_is_measured(usages: [Usage], strokes: [Layer]) {
  require measures(usages, strokes)
  claim every cell: Size {
    every material: Size {
      if weight_of(strokes, material, cell) > 0 {
        material < usages.size and usages[material].by_hand > 0
      }
    }
  }
}

fn dropped_materials(usages: [Usage], is_kept: [Bool]) -> List<Size> {
  require is_kept.size == usages.size
  claim every material in result { material < usages.size and not is_kept[material] }
  claim every material, usage in usages {
    if usage.is_wanted() and not is_kept[material] { result.has(material) }
  }

  var dropped = List<Size>()
  for material, usage in usages {
    if usage.is_wanted() and not is_kept[material] { dropped.push(material) }
  }

  dropped
}

fn kept_strokes(strokes: [Layer], is_kept: [Bool]) -> List<Layer> {
  claim are_kept(result, is_kept)
  claim every cell: Size { weight_at(result, cell) <= weight_at(strokes, cell) }
  claim every cell: Size {
    every material in 0..is_kept.size {
      if is_kept[material] {
        weight_of(result, material, cell) == weight_of(strokes, material, cell)
      }
    }
  }

  strokes.filter(stroke => is_kept[stroke.material])
}

// The filler needs no layer yet, since it gets whatever the others leave.
fn blank_layers(is_kept: [Bool], filler: Size, cells: Size) -> List<Layer> {
  claim are_kept(result, is_kept) and canvas.is_in_order(result)

  var layers = List<Layer>()
  for material in 0..is_kept.size {
    if is_kept[material] and material != filler {
      layers.push(Layer { material, weights: List.filled(cells, u8(0)) })
    }
  }

  layers
}

// Returns the conflicts in which hand paint is lost.
fn losses(ground: Ground, usages: [Usage], dropped: [Size]) -> List<Conflict> {
  claim every material in dropped {
    usages[material].by_hand == 0 or result.has(:stroke_dropped(material))
  }

  claim every cell in 0..ground.region.cells() {
    every material: Size {
      if is_crowded_in(ground.strokes, material, cell) { has_overlap_of(result, material) }
    }
  }

  claim every conflict in result {
    has_cause(conflict, ground) or any material in dropped {
      usages[material].by_hand > 0 and conflict is :stroke_dropped(_)
    }
  }

  var conflicts = List<Conflict>()
  if find_overlap(ground) is some(overlap) { conflicts.push(:overlap(overlap)) }
  for material in dropped {
    if usages[material].by_hand > 0 { conflicts.push(:stroke_dropped(material)) }
  }

  conflicts
}

// A material counts as hand-painted if any of its strokes has weight, and not if it has no stroke.
spec fn measures(usages: [Usage], strokes: [Layer]) -> Bool {
  (every stroke in strokes {
    stroke.material < usages.size and usages[stroke.material].by_hand >= stroke.weights.sum()
  }) and every material, usage in usages { usage.by_hand == 0 or has_material(strokes, material) }
}

fn Painter.usages(self, ground: Ground, draft: Laid) -> List<Usage> {
  claim measures(result, ground.strokes)

  var usages = @recipe.materials.map(_ => Usage {})
  for stroke in ground.strokes {
    usages[stroke.material].by_hand += canvas.total(stroke.weights)
  }

  for r, rule in @recipe.rules { usages[rule.material].by_rules += draft.amounts[r] }
  usages[@recipe.base].by_rules += draft.open
  usages
}

// Returns the material that replaces the base: of those kept, the first that the rules use most.
fn stand_in(usages: [Usage], is_kept: [Bool]) -> Size {
  claim result < is_kept.size and is_kept[result]

  var best: Size = is_kept.find(true) else panic("a tile has cells, so it keeps a material")
  for material, usage in usages {
    if is_kept[material] and usage.by_rules > usages[best].by_rules { best = material }
  }

  best
}

// Whether `filler` only replaces the base because hand-painted materials took every slot.
fn is_forced(filler: Size, base: Size, usages: [Usage], is_kept: [Bool]) -> Bool {
  for material, usage in usages {
    if is_kept[material] and usage.by_hand == 0 { return false }
  }

  filler != base and usages[filler].by_rules <= usages[base].by_rules
}

table fate(is_matched: Bool, draft_amount: Size, final_amount: Size) -> Fate {
  false | _ | _ => :unmatched
  true  | 0 | 0 => :covered
  true  | _ | 0 => :dropped
  true  | _ | _ => :shown
}

spec fn is_crowded_in(strokes: [Layer], material: Size, cell: Int) -> Bool {
  weight_at(strokes, cell) > 255 and weight_of(strokes, material, cell) > 0
}

fn find_overlap(ground: Ground) -> Overlap? {
  claim if result is some(overlap) { has_cause(:overlap(overlap), ground) }
  claim every cell in 0..ground.region.cells() {
    every material: Size {
      if is_crowded_in(ground.strokes, material, cell) {
        result is some(overlap) and overlap.materials.has(material)
      }
    }
  }

  region = ground.region
  crowded = canvas.crowded_cells(ground.strokes, region.cells())
  first = (try crowded.first()).cell
  Overlap {
    cells: crowded.size,
    x: region.x + first % region.width,
    y: region.y + first / region.width,
    materials: ground.strokes.filter_map(stroke => {
      if crowded.any(each => stroke.weights[each.cell] > 0) { stroke.material } else { none }
    }),
  }
}
