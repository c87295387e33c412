// Paints one tile: the strokes, then the rules, and then again without what the tile can't afford.
import ./budget { Usage }
import ./canvas { Canvas, Layer }
import ./cover { Fields }
import ./noise { Noise }
import ./recipe { Limit, Recipe }
import ./region { Region }

// What's supplied for a tile. `grids` are in the recipe's order, and `strokes` in their materials'.
pub data Ground { region: Region, limit: Limit, grids: List<List<u16>>, strokes: List<Layer> }

// `fates` has an entry for each rule.
pub data Tile {
  limit: Limit,
  layers: List<Layer>,
  fates: List<Fate>,
  dropped: List<Size>,
  conflicts: List<Conflict>,
} where layers.size <= limit

// How far a rule got, from worst to best.
pub type Fate = unmatched | covered | dropped | shown

pub type Conflict =
  | overlap(Overlap)
  | stroke_dropped(material: Size)

  // Hand-painted materials took every slot, so this one also had to fill the unpainted ground.
  | stroke_spread(material: Size)

// The cells whose strokes add up to more than 255. `x` and `y` are the first one's place in the
// world.
pub data Overlap { cells: Size, x: Size, y: Size, materials: List<Size> }

pub data Painter { recipe: Recipe, noises: List<Noise> }

pub fn Painter.new(take recipe: Recipe) -> Painter {
  noises = recipe.noises.map(pattern => Noise(pattern))
  Painter { recipe, noises }
}

pub fn Painter.paint(edit self, ground: Ground) -> Tile {
  claim canvas.is_complete(result.layers, ground.region.width * ground.region.height)

  var fields = Fields(ground.region, ground.grids, @noises.size)
  covers = @recipe.rules.map(rule => fields.cover(rule, edit @noises))
  draft = @lay(ground, covers, @recipe.materials.map(_ => true))
  usages = @usages(ground, draft)
  is_kept = budget.choose(usages, ground.limit)
  dropped =
    List.filled_by(usages.size, m => Size(m)).filter(m => usages[m].is_wanted() and not is_kept[m])

  draft_amounts = copy draft.amounts
  final = if dropped.is_empty() { draft } else { @lay(ground, covers, is_kept) }
  fates = List.filled_by(
    covers.size,
    r => fate(covers[r] is not none, draft_amounts[r], final.amounts[r]),
  )
  filler = if is_kept[@recipe.base] { @recipe.base } else { stand_in(usages, is_kept) }

  var conflicts = List<Conflict>()
  if find_overlap(ground) is some(overlap) { conflicts.push(:overlap(overlap)) }
  for material in dropped {
    if usages[material].by_hand > 0 { conflicts.push(:stroke_dropped(material)) }
  }

  if is_forced(filler, @recipe.base, usages, is_kept) and final.canvas.open_weight() > 0 {
    conflicts.push(:stroke_spread(filler))
  }

  Tile { limit: ground.limit, layers: final.canvas.finish(filler), fates, dropped, conflicts }
}

// A canvas that has everything but its base, and the weight that each rule put on it.
data Coats { canvas: Canvas, amounts: List<Size> }

fn Painter.lay(self, ground: Ground, covers: [List<u8>?], is_allowed: [Bool]) -> Coats {
  claim result.canvas.cells() == ground.region.cells()

  var canvas = Canvas(ground.region.cells()), amounts = List<Size>.filled(covers.size, 0)
  canvas.lay_strokes(ground.strokes.filter(stroke => is_allowed[stroke.material]))
  for r, rule in reverse @recipe.rules {
    if is_allowed[rule.material] and covers[r] is some(cover) {
      amounts[r] = canvas.lay_rule(rule.material, cover)
    }
  }

  Coats { canvas, amounts }
}

fn Painter.usages(self, ground: Ground, draft: Coats) -> List<Usage> {
  var usages = @recipe.materials.map(_ => Usage {})
  for stroke in ground.strokes {
    usages[stroke.material].by_hand = canvas.total(stroke.weights)
  }

  for r, rule in @recipe.rules { usages[rule.material].by_rules += draft.amounts[r] }
  usages[@recipe.base].by_rules += draft.canvas.open_weight()
  usages
}

// Returns the material that replaces the base: of those kept, the first that the rules use most.
fn stand_in(usages: [Usage], is_kept: [Bool]) -> Size {
  var best: Size = is_kept.find(true) else panic("a tile has cells, so it keeps a material")
  for material, usage in usages {
    if is_kept[material] and usage.by_rules > usages[best].by_rules { best = material }
  }

  best
}

// Whether `filler` only replaces the base because hand-painted materials took every slot.
fn is_forced(filler: Size, base: Size, usages: [Usage], is_kept: [Bool]) -> Bool {
  for material, usage in usages {
    if is_kept[material] and usage.by_hand == 0 { return false }
  }

  filler != base and usages[filler].by_rules <= usages[base].by_rules
}

table fate(is_matched: Bool, draft_amount: Size, final_amount: Size) -> Fate {
  false | _ | _ => :unmatched
  true  | 0 | 0 => :covered
  true  | _ | 0 => :dropped
  true  | _ | _ => :shown
}

fn find_overlap(ground: Ground) -> Overlap? {
  if ground.strokes.size < 2 { return none }
  region = ground.region
  sums = canvas.cell_sums(ground.strokes, region.cells())
  first = try sums.find_where(sum => sum > 255)
  materials = ground.strokes.filter_map(stroke => {
    for cell in first..sums.size {
      if sums[cell] > 255 and stroke.weights[cell] > 0 { return stroke.material }
    }

    none
  })

  Overlap {
    cells: canvas.count_over_full(sums),
    x: region.x + first % region.width,
    y: region.y + first / region.width,
    materials,
  }
}
