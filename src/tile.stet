// Paints one tile: the strokes, then the rules, and then again without what the tile can't afford.
part proofs/tile

import ./blend { Cut, Neighbor, Seam }
import ./budget { Usage }
import ./canvas { Canvas, Layer, has_material, weight_at, weight_of }
import ./coats { Coats, Laid }
import ./cover { Surveyor }
import ./choice { Choice, measures, paint_is_measured, strokes_only_give_way_to_strokes, usages_of }
import ./fate { Fate, fates_of }
import ./model { Layering, PlainTile, Scene }
import ./patch
import ./recipe { Limit, Recipe, Rule }
import ./region { Region }
import ./rows { Rows }

// What's supplied for a tile. `grids` are in the recipe's order, and `strokes` in their materials'.
// `neighbors` are the cut-down tiles that it blends towards.
pub data Ground {
  region: Region,
  limit: Limit,
  grids: [Rows],
  strokes: [Layer],
  neighbors: [Neighbor],
}

// `fates` has an entry for each rule.
pub type Tile {
  pub readonly limit: Limit,
  pub readonly layers: List<Layer>,
  pub readonly fates: List<Fate>,
  pub readonly dropped: List<Size>,
  pub readonly conflicts: List<Conflict>,
  pub readonly seams: List<Seam>,
}
  // It's within its limit, has each material once, and has none that it says it dropped.
  claim @layers.size <= @limit
  claim canvas.is_in_order(@layers)
  claim every layer in @layers { not @dropped.has(layer.material) }

pub type Conflict =
  | overlap(Overlap)
  | stroke_dropped(material: Size)

  // Hand-painted materials took every slot, so this one also had to fill the unpainted ground.
  | stroke_takeover(material: Size)

  // A mark cost a more-used material its slot, so this one had to fill the unpainted ground.
  | mark_takeover(material: Size)

// The cells whose strokes add up to more than 255. `x` and `y` are the first one's place in the
// world.
pub data Overlap { cells: Size, x: Size, y: Size, materials: List<Size> }

// It has the room that it works in, so each core needs its own.
pub type Painter { pub readonly recipe: Recipe, surveyor: Surveyor, coats: Coats }
  claim @surveyor.recipe == @recipe

pub fn Painter.new(take recipe: Recipe) -> Painter {
  Painter { surveyor: Surveyor(recipe), coats: Coats(), recipe }
}

// `meanwhile` is called often during the busiest part, when memory is otherwise idle.
pub fn Painter.paint(edit self, ground: Ground, meanwhile: fn()) -> Tile {
  claim canvas.is_complete(result.layers, ground.region.width * ground.region.height)
  claim result.limit == ground.limit

  // A material has at least its hand paint in every cell, unless a conflict names it.
  claim every cell in 0..ground.region.cells() {
    every material: Size {
      weight_of(result.layers, material, cell) >= weight_of(ground.strokes, material, cell)
        or result.conflicts.has(:stroke_dropped(material))
        or (weight_at(ground.strokes, cell) > 255 and has_overlap_of(result.conflicts, material))
    }
  }

  // Neither of those conflicts comes without a cause.
  claim every conflict in result.conflicts { has_cause(conflict, ground) }

  // If it dropped a marked material, each one that it has is marked too, or painted by hand.
  spec materials = old @recipe.materials
  claim every lost in result.dropped {
    if materials[lost].is_marked {
      every layer in result.layers {
        materials[layer.material].is_marked or model.use_by_hand(ground.strokes, layer.material) > 0
      }
    }
  }

  // Its seams have all the weight that's left beside a tile which dropped the material.
  claim blend.are_seams(result.seams, ground.region, ground.neighbors, result.layers)

  // It's exactly the plain model's tile, and nothing takes over its ground unreported.
  spec plain = plain_tile(old @recipe, ground)
  claim any choice: Choice {
    choice.is_right_for(plain, ground.limit)
      and result.follows(choice, plain)
      and result.reports_takeover(choice, plain)
      and result.blames_marks_rightly(choice, plain)
  }

  cells = ground.region.cells()
  var canvas = Canvas(cells, ground.strokes)
  (trial, choice) = @lay_trial(ground, canvas, meanwhile)
  Choice { usages, is_kept, filler } = choice
  dropped = choice.dropped()
  proof paint_is_measured(usages, ground.strokes)
  proof strokes_only_give_way_to_strokes(choice, ground.strokes, ground.limit)

  spec kept = plain.with_strokes_of(is_kept)
  if ground.strokes.any(stroke => not is_kept[stroke.material]) {
    canvas = Canvas(cells, kept_strokes(ground.strokes, is_kept))
  }

  proof canvas_is_unpainted(canvas, kept)
  offers = blend.ground_reaches(ground.region, ground.neighbors, is_kept, @recipe)

  // The filler gets whatever the others leave. So its rules need no layer, unless their paint has
  // to be told from the bare ground.
  var layers = blank_layers(is_kept, if offers.is_empty() { filler } else { none }, cells)
  reaches = blend.rule_reaches(ground.region, ground.neighbors, is_kept, @recipe.blend)
  final = @coats.lay(
    @recipe.rules,
    canvas.open,
    is_kept,
    reaches,
    edit layers,
    proof_only(kept.layering(is_kept)),
  )
  fates = fates_of(@recipe.rules, @coats.matches(@recipe.rules.size), is_kept, trial, final)

  var conflicts = losses(ground, usages, dropped)
  if not @recipe.is_base_or_stand_in(filler)
      and final.open > 0
      and takeover(filler, usages, is_kept) is some(conflict) {
    conflicts.push(conflict)
  }

  finished = finish(canvas, layers, offers, choice, proof_only(kept))
  proof no_more_than_kept(finished, is_kept)
  seams = blend.seams(ground.region, ground.neighbors, finished)
  tile = Tile { limit: ground.limit, layers: finished, fates, dropped, conflicts, seams }
  prove tile.follows(choice, plain)
  prove tile.reports_takeover(choice, plain)
  prove tile.blames_marks_rightly(choice, plain)
  tile
}

// Returns how `paint` would cut the tile down, or none if it's within its limit.
pub fn Painter.cut(edit self, ground: Ground, meanwhile: fn()) -> Cut? {
  claim any choice: Choice {
    choice.is_right_for(plain_tile(old @recipe, ground), ground.limit) and choice.makes(result)
  }

  (_, choice) = @lay_trial(ground, Canvas(ground.region.cells(), ground.strokes), meanwhile)
  dropped = choice.dropped()
  if dropped.is_empty() { return none }
  Cut { kept: choice.kept(), dropped }
}

spec fn plain_tile(recipe: Recipe, ground: Ground) -> PlainTile {
  PlainTile {
    scene: Scene { recipe, grids: ground.grids },
    region: ground.region,
    strokes: ground.strokes,
    neighbors: ground.neighbors,
  }
}

// A tile's trial has all the rules under the strokes, with no limit and no blending. This lays it,
// and chooses the materials from it. It leaves the tile's coats ready to be laid again.
fn Painter.lay_trial(
  edit self,
  ground: Ground,
  strokes: Canvas,
  meanwhile: fn(),
) -> (Laid, Choice) {
  spec plain = plain_tile(old @recipe, ground)
  proved require strokes.has_only(ground.strokes, ground.strokes.size)
  proved require strokes.cells() == ground.region.width * ground.region.height
  claim @recipe == old @recipe and @coats.tile == ground.region and @coats.are_of(plain.scene)
  claim result.1.is_right_for(plain, ground.limit) and measures(result.1.usages, ground.strokes)

  @surveyor.survey(ground.region, ground.grids, edit @coats, meanwhile)
  var layers = List<Layer>()
  anything = @recipe.materials.map(_ => true)
  trial = @coats.lay(
    @recipe.rules,
    strokes.open,
    anything,
    [],
    edit layers,
    proof_only(plain.unlimited()),
  )
  choice =
    Choice(usages_of(@recipe, ground.strokes, trial, proof_only(plain)), ground.limit, @recipe)
  (trial, choice)
}

// Its weights, the rules that it says showed and the materials that it says it dropped all follow
// from the choice.
spec fn Tile.follows(self, choice: Choice, plain: PlainTile) -> Bool {
  kept = plain.with_strokes_of(choice.is_kept)
  has_weights(@layers, choice, kept)
    and @fates.size == plain.scene.recipe.rules.size
    and (every rule, fate in @fates {
      (fate is :shown) == (kept.layering(choice.is_kept).amount(rule) > 0)
    })
    and every material, usage in choice.usages {
      @dropped.has(material) == (usage.is_wanted() and choice.is_kept.get(material) == false)
    }
}

// Bare ground that goes to the base or a stand-in is never a conflict. It only goes to another
// material if the rules use none more, or if a conflict says so.
spec fn Tile.reports_takeover(self, choice: Choice, plain: PlainTile) -> Bool {
  Choice { usages, filler, .. } = choice
  if filler == plain.scene.recipe.base or plain.scene.recipe.stand_ins.has(filler) {
    return every conflict in @conflicts { conflict is not :stroke_takeover(_) | :mark_takeover(_) }
  }

  if choice.leaves_bare_ground(plain) {
    @conflicts.has(:stroke_takeover(filler))
      or @conflicts.has(:mark_takeover(filler))
      or every usage in usages { usage.by_rules <= usages[filler].by_rules }
  }
}

// A mark is blamed just if the tile keeps an automatic material, but neither the base nor a
// stand-in, and gives bare ground to a material that the rules use less than a dropped one. That's
// said once, and last.
spec fn Tile.blames_marks_rightly(self, choice: Choice, plain: PlainTile) -> Bool {
  Choice { usages, is_kept, filler } = choice
  is_takeover = (any kept, usage in usages { is_kept.get(kept) == true and usage.by_hand == 0 })
    and model.kept_grounds(plain.scene.recipe, is_kept).is_empty()
    and choice.leaves_bare_ground(plain)
    and any lost, usage in usages {
      choice.drops(lost) and usage.by_rules > usages[filler].by_rules
    }

  (@conflicts.last() == :mark_takeover(filler)) == is_takeover
    and every at, conflict in @conflicts {
      if conflict is :mark_takeover(_) { is_takeover and at == @conflicts.size - 1 }
    }
}

spec fn has_weights(layers: [Layer], choice: Choice, plain: PlainTile) -> Bool {
  opaque

  area = plain.region
  every y in area.y..area.y + area.height {
    every x in area.x..area.x + area.width {
      every material: Size {
        weight_of(layers, material, area.cell_at(x, y))
          == plain.weight(material, choice.is_kept, choice.filler, x, y)
      }
    }
  }
}

// Adds the rules' layers to the strokes, offers the bare ground around, and gives the filler the
// rest.
fn finish(
  take strokes: Canvas,
  take layers: List<Layer>,
  offers: [Layer],
  choice: Choice,
  plain: ProofOnly<PlainTile>,
) -> List<Layer> {
  spec skipped = if offers.is_empty() { choice.filler } else { none }
  spec grounds = model.kept_grounds(plain.scene.recipe, choice.is_kept)
  proved require are_parts(strokes, layers, skipped, choice, plain)
    and are_offers(offers, choice, plain)
  proved require are_kept(strokes.layers, choice.is_kept) and are_kept(layers, choice.is_kept)
  proved require choice.is_kept.get(choice.filler) == true
  claim canvas.is_complete(result, old strokes.cells()) and canvas.is_in_order(result)
  claim are_kept(result, choice.is_kept) and has_weights(result, choice, plain)
  claim every cell in 0..old strokes.cells() {
    every material: Size {
      weight_of(result, material, cell) >= weight_of(old strokes.layers, material, cell)
    }
  }

  strokes.lay(layers)
  proof parts_add_up(old strokes, old layers, skipped, choice, plain, strokes)
  for done, reach in offers {
    // The earlier offers have taken their parts, and what's open is the bare ground that they left.
    invariant is_shared(strokes, grounds[..done], choice, plain)
    invariant offers.is_empty() or is_bare(strokes, grounds[..done], choice, plain)

    spec was = strokes
    strokes.offer(reach)
    proof offer_is_shared(was, reach, grounds, done, choice, plain, strokes)
  }

  spec shared = strokes
  finished = strokes.finish(choice.filler)
  proof filler_has_the_rest(shared, grounds[..offers.size], choice, plain, finished)
  finished
}

spec fn has_overlap_of(conflicts: [Conflict], material: Size) -> Bool {
  any conflict in conflicts {
    conflict is :overlap(overlap) and overlap.materials.has(material)
  }
}

spec fn has_cause(conflict: Conflict, ground: Ground) -> Bool {
  match conflict {
    :overlap(_) => any cell in 0..ground.region.width * ground.region.height {
      weight_at(ground.strokes, cell) > 255
    }
    :stroke_dropped(_) => ground.strokes.size > ground.limit
    :stroke_takeover(_) | :mark_takeover(_) => true
  }
}

fn kept_strokes(strokes: [Layer], is_kept: [Bool]) -> List<Layer> {
  claim are_kept(result, is_kept)
  claim result == strokes.filter(stroke => is_kept.get(stroke.material) == true)
  claim every cell: Size { weight_at(result, cell) <= weight_at(strokes, cell) }
  claim every cell: Size {
    every material in 0..is_kept.size {
      if is_kept[material] {
        weight_of(result, material, cell) == weight_of(strokes, material, cell)
      }
    }
  }

  strokes.filter(stroke => is_kept[stroke.material])
}

fn blank_layers(is_kept: [Bool], skipped: Size?, cells: Size) -> List<Layer> {
  claim are_kept(result, is_kept) and canvas.is_in_order(result)
  claim has_all_but(skipped, result, is_kept)

  var layers = List<Layer>()
  for material in 0..is_kept.size {
    if is_kept[material] and material != skipped {
      layers.push(Layer { material, weights: List.filled(cells, u8(0)) })
    }
  }

  layers
}

// Returns the conflicts in which hand paint is lost.
fn losses(ground: Ground, usages: [Usage], dropped: [Size]) -> List<Conflict> {
  claim every material in dropped {
    usages[material].by_hand == 0 or result.has(:stroke_dropped(material))
  }

  claim every cell in 0..ground.region.cells() {
    every material: Size {
      if is_crowded_in(ground.strokes, material, cell) { has_overlap_of(result, material) }
    }
  }

  claim every conflict in result { conflict is not :stroke_takeover(_) | :mark_takeover(_) }
  claim every conflict in result {
    has_cause(conflict, ground) or any material in dropped {
      usages[material].by_hand > 0 and conflict is :stroke_dropped(_)
    }
  }

  var conflicts = List<Conflict>()
  if find_overlap(ground) is some(overlap) { conflicts.push(:overlap(overlap)) }
  for material in dropped {
    if usages[material].by_hand > 0 { conflicts.push(:stroke_dropped(material)) }
  }

  conflicts
}

// Returns the conflict if `filler` only replaces the base because hand paint or a mark took the
// slot of a material that the rules would choose.
fn takeover(filler: Size, usages: [Usage], is_kept: [Bool]) -> Conflict? {
  proved require is_kept.size == usages.size and filler < usages.size
  spec has_automatic = any material, usage in usages { is_kept[material] and usage.by_hand == 0 }
  spec is_outdone = any material, usage in usages {
    not is_kept[material] and usage.by_rules > usages[filler].by_rules
  }

  spec is_tied = any material, usage in usages {
    not is_kept[material] and usage.by_rules == usages[filler].by_rules
  }

  // Where hand paint takes every slot, a tie is a conflict. Where a mark takes one, it isn't.
  claim (result == :stroke_takeover(filler)) == (not has_automatic and (is_outdone or is_tied))
  claim (result == :mark_takeover(filler)) == (has_automatic and is_outdone)
  claim result is none or result == :stroke_takeover(filler) or result == :mark_takeover(filler)

  if is_stroke_takeover(filler, usages, is_kept) { return :stroke_takeover(filler) }
  if is_mark_takeover(filler, usages, is_kept) { return :mark_takeover(filler) }
  none
}

fn is_stroke_takeover(filler: Size, usages: [Usage], is_kept: [Bool]) -> Bool {
  not keeps_automatic(usages, is_kept) and any material, usage in usages {
    not is_kept[material] and usage.by_rules >= usages[filler].by_rules
  }
}

fn is_mark_takeover(filler: Size, usages: [Usage], is_kept: [Bool]) -> Bool {
  keeps_automatic(usages, is_kept) and any material, usage in usages {
    not is_kept[material] and usage.by_rules > usages[filler].by_rules
  }
}

fn keeps_automatic(usages: [Usage], is_kept: [Bool]) -> Bool {
  any material, usage in usages { is_kept[material] and usage.by_hand == 0 }
}

fn find_overlap(ground: Ground) -> Overlap? {
  claim if result is some(overlap) { has_cause(:overlap(overlap), ground) }
  claim every cell in 0..ground.region.cells() {
    every material: Size {
      if is_crowded_in(ground.strokes, material, cell) {
        result is some(overlap) and overlap.materials.has(material)
      }
    }
  }

  region = ground.region
  crowded = canvas.crowded_cells(ground.strokes, region.cells())
  first = (try crowded.first()).cell
  Overlap {
    cells: crowded.size,
    x: region.x + first % region.width,
    y: region.y + first / region.width,
    materials: ground.strokes.filter_map(stroke => {
      if crowded.any(each => stroke.weights[each.cell] > 0) { stroke.material } else { none }
    }),
  }
}
