// Paints one tile: the strokes, then the rules, and then again without what the tile can't afford.
import ./budget { Usage }
import ./canvas { Canvas, Layer }
import ./coats { Coats, Laid }
import ./cover { Surveyor }
import ./recipe { Limit, Recipe }
import ./region { Region }
import ./rows { Rows }

// What's supplied for a tile. `grids` are in the recipe's order, and `strokes` in their materials'.
pub data Ground { region: Region, limit: Limit, grids: [Rows], strokes: [Layer] }

// `fates` has an entry for each rule.
pub data Tile {
  limit: Limit,
  layers: List<Layer>,
  fates: List<Fate>,
  dropped: List<Size>,
  conflicts: List<Conflict>,
} where layers.size <= limit

// How far a rule got, from worst to best.
pub type Fate = unmatched | covered | dropped | shown

pub type Conflict =
  | overlap(Overlap)
  | stroke_dropped(material: Size)

  // Hand-painted materials took every slot, so this one also had to fill the unpainted ground.
  | stroke_spread(material: Size)

// The cells whose strokes add up to more than 255. `x` and `y` are the first one's place in the
// world.
pub data Overlap { cells: Size, x: Size, y: Size, materials: List<Size> }

// It has the room that it works in, so each core needs its own.
pub type Painter { pub readonly recipe: Recipe, surveyor: Surveyor, coats: Coats }

pub fn Painter.new(take recipe: Recipe) -> Painter {
  Painter { surveyor: Surveyor(recipe), coats: Coats(), recipe }
}

// `meanwhile` is called often during the busiest part, when memory is otherwise idle.
pub fn Painter.paint(edit self, ground: Ground, meanwhile: fn()) -> Tile {
  claim canvas.is_complete(result.layers, ground.region.width * ground.region.height)

  cells = ground.region.cells()
  @surveyor.survey(ground.region, ground.grids, edit @coats, meanwhile)
  var canvas = Canvas(cells, ground.strokes), layers = List<Layer>()
  draft = @coats.lay(@recipe.rules, canvas.open, @recipe.materials.map(_ => true), edit layers)
  usages = @usages(ground, draft)
  is_kept = budget.choose(usages, ground.limit)
  filler = if is_kept[@recipe.base] { @recipe.base } else { stand_in(usages, is_kept) }

  // The filler needs no layer yet, since it gets whatever the others leave.
  var dropped = List<Size>()
  for material, usage in usages {
    if is_kept[material] and material != filler {
      layers.push(Layer { material, weights: List.filled(cells, u8(0)) })
    } else if usage.is_wanted() and not is_kept[material] {
      dropped.push(material)
    }
  }

  if ground.strokes.any(stroke => not is_kept[stroke.material]) {
    canvas = Canvas(cells, ground.strokes.filter(stroke => is_kept[stroke.material]))
  }

  final = @coats.lay(@recipe.rules, canvas.open, is_kept, edit layers)
  is_matched = @coats.matches(@recipe.rules.size)
  fates =
    List.filled_by(is_matched.size, r => fate(is_matched[r], draft.amounts[r], final.amounts[r]))

  var conflicts = List<Conflict>()
  if find_overlap(ground) is some(overlap) { conflicts.push(:overlap(overlap)) }
  for material in dropped {
    if usages[material].by_hand > 0 { conflicts.push(:stroke_dropped(material)) }
  }

  if is_forced(filler, @recipe.base, usages, is_kept) and final.open > 0 {
    conflicts.push(:stroke_spread(filler))
  }

  for layer in take layers { canvas.lay(layer) }
  Tile { limit: ground.limit, layers: canvas.finish(filler), fates, dropped, conflicts }
}

fn Painter.usages(self, ground: Ground, draft: Laid) -> List<Usage> {
  var usages = @recipe.materials.map(_ => Usage {})
  for stroke in ground.strokes {
    usages[stroke.material].by_hand = canvas.total(stroke.weights)
  }

  for r, rule in @recipe.rules { usages[rule.material].by_rules += draft.amounts[r] }
  usages[@recipe.base].by_rules += draft.open
  usages
}

// Returns the material that replaces the base: of those kept, the first that the rules use most.
fn stand_in(usages: [Usage], is_kept: [Bool]) -> Size {
  var best: Size = is_kept.find(true) else panic("a tile has cells, so it keeps a material")
  for material, usage in usages {
    if is_kept[material] and usage.by_rules > usages[best].by_rules { best = material }
  }

  best
}

// Whether `filler` only replaces the base because hand-painted materials took every slot.
fn is_forced(filler: Size, base: Size, usages: [Usage], is_kept: [Bool]) -> Bool {
  for material, usage in usages {
    if is_kept[material] and usage.by_hand == 0 { return false }
  }

  filler != base and usages[filler].by_rules <= usages[base].by_rules
}

table fate(is_matched: Bool, draft_amount: Size, final_amount: Size) -> Fate {
  false | _ | _ => :unmatched
  true  | 0 | 0 => :covered
  true  | _ | 0 => :dropped
  true  | _ | _ => :shown
}

fn find_overlap(ground: Ground) -> Overlap? {
  region = ground.region
  crowded = canvas.crowded_cells(ground.strokes, region.cells())
  first = (try crowded.first()).cell
  Overlap {
    cells: crowded.size,
    x: region.x + first % region.width,
    y: region.y + first / region.width,
    materials: ground.strokes.filter_map(stroke => {
      if crowded.any(each => stroke.weights[each.cell] > 0) { stroke.material } else { none }
    }),
  }
}
