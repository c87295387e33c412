// Paints one tile: the strokes, then the rules, and then again without what the tile can't afford.
part proofs/tile

import ./blend { Cut, Neighbor, Seam }
import ./budget { Usage }
import ./canvas { Canvas, Layer, has_material, weight_at, weight_of }
import ./choice { Choice, measures, paint_is_measured, strokes_only_give_way_to_strokes, usages_of }
import ./coats { Coats, Laid }
import ./conflict { Conflict, add_takeover, are_takeovers_right, has_cause, has_overlap_of, losses }
import ./cover { Surveyor }
import ./fate { Fate, fates_of }
import ./ground { Ground }
import ./model { Layering, PlainTile, Scene }
import ./patch
import ./recipe { Limit, Recipe, Rule }
import ./region { Region }
import ./rows { Rows }

// `fates` has an entry for each rule.
pub type Tile {
  pub readonly limit: Limit,
  pub readonly layers: List<Layer>,
  pub readonly fates: List<Fate>,
  pub readonly dropped: List<Size>,
  pub readonly conflicts: List<Conflict>,
  pub readonly seams: List<Seam>,
}
  // It's within its limit, has each material once, and has none that it says it dropped.
  claim @layers.size <= @limit
  claim canvas.is_in_order(@layers)
  claim every layer in @layers { not @dropped.has(layer.material) }

// It has the room that it works in, so each core needs its own.
pub type Painter { pub readonly recipe: Recipe, surveyor: Surveyor, coats: Coats }
  claim @surveyor.recipe == @recipe

pub fn Painter.new(take recipe: Recipe) -> Painter {
  Painter { surveyor: Surveyor(recipe), coats: Coats(), recipe }
}

// `meanwhile` is called often during the busiest part, when memory is otherwise idle.
pub fn Painter.paint(edit self, ground: Ground, meanwhile: fn()) -> Tile {
  claim canvas.is_complete(result.layers, ground.region.width * ground.region.height)
  claim result.limit == ground.limit

  // A material has at least its hand paint in every cell, unless a conflict names it.
  claim every cell in 0..ground.region.cells() {
    every material: Size {
      weight_of(result.layers, material, cell) >= weight_of(ground.strokes, material, cell)
        or result.conflicts.has(:stroke_dropped(material))
        or (weight_at(ground.strokes, cell) > 255 and has_overlap_of(result.conflicts, material))
    }
  }

  // Neither of those conflicts comes without a cause.
  claim every conflict in result.conflicts { has_cause(conflict, ground) }

  // If it dropped a marked material, each one that it has is marked too, or painted by hand.
  spec materials = old @recipe.materials
  claim every lost in result.dropped {
    if materials[lost].is_marked {
      every layer in result.layers {
        materials[layer.material].is_marked or model.use_by_hand(ground.strokes, layer.material) > 0
      }
    }
  }

  // Its seams have all the weight that's left beside a tile which dropped the material.
  claim blend.are_seams(result.seams, ground.region, ground.neighbors, result.layers)

  // It's exactly the plain model's tile, and nothing takes over its ground unreported.
  spec plain = plain_tile(old @recipe, ground)
  claim any choice: Choice {
    choice.is_right_for(plain, ground.limit)
      and result.follows(choice, plain)
      and are_takeovers_right(
        result.conflicts,
        choice,
        old @recipe,
        choice.leaves_bare_ground(plain),
      )
  }

  cells = ground.region.cells()
  var canvas = Canvas(cells, ground.strokes)
  (trial, choice) = @lay_trial(ground, canvas, meanwhile)
  Choice { usages, is_kept, filler } = choice
  dropped = choice.dropped()
  proof paint_is_measured(usages, ground.strokes)
  proof strokes_only_give_way_to_strokes(choice, ground.strokes, ground.limit)

  spec kept = plain.with_strokes_of(is_kept)
  if ground.strokes.any(stroke => not is_kept[stroke.material]) {
    canvas = Canvas(cells, kept_strokes(ground.strokes, is_kept))
  }

  proof canvas_is_unpainted(canvas, kept)
  offers = blend.ground_reaches(ground.region, ground.neighbors, is_kept, @recipe)

  // The filler gets whatever the others leave. So its rules need no layer, unless their paint has
  // to be told from the bare ground.
  var layers = blank_layers(is_kept, if offers.is_empty() { filler } else { none }, cells)
  reaches = blend.rule_reaches(ground.region, ground.neighbors, is_kept, @recipe.blend)
  final = @coats.lay(
    @recipe.rules,
    canvas.open,
    is_kept,
    reaches,
    edit layers,
    proof_only(kept.layering(is_kept)),
  )
  fates = fates_of(@recipe.rules, @coats.matches(@recipe.rules.size), is_kept, trial, final)

  prove (final.open > 0) == choice.leaves_bare_ground(plain)
  var conflicts = losses(ground, usages, dropped)
  add_takeover(edit conflicts, choice, @recipe, final.open > 0)

  finished = finish(canvas, layers, offers, choice, proof_only(kept))
  proof no_more_than_kept(finished, is_kept)
  seams = blend.seams(ground.region, ground.neighbors, finished)
  tile = Tile { limit: ground.limit, layers: finished, fates, dropped, conflicts, seams }
  prove tile.follows(choice, plain)
  tile
}

// Returns how `paint` would cut the tile down, or none if it's within its limit.
pub fn Painter.cut(edit self, ground: Ground, meanwhile: fn()) -> Cut? {
  claim any choice: Choice {
    choice.is_right_for(plain_tile(old @recipe, ground), ground.limit) and choice.makes(result)
  }

  (_, choice) = @lay_trial(ground, Canvas(ground.region.cells(), ground.strokes), meanwhile)
  dropped = choice.dropped()
  if dropped.is_empty() { return none }
  Cut { kept: choice.kept(), dropped }
}

spec fn plain_tile(recipe: Recipe, ground: Ground) -> PlainTile {
  PlainTile {
    scene: Scene { recipe, grids: ground.grids },
    region: ground.region,
    strokes: ground.strokes,
    neighbors: ground.neighbors,
  }
}

// A tile's trial has all the rules under the strokes, with no limit and no blending. This lays it,
// and chooses the materials from it. It leaves the tile's coats ready to be laid again.
fn Painter.lay_trial(
  edit self,
  ground: Ground,
  strokes: Canvas,
  meanwhile: fn(),
) -> (Laid, Choice) {
  spec plain = plain_tile(old @recipe, ground)
  proved require strokes.has_only(ground.strokes, ground.strokes.size)
  proved require strokes.cells() == ground.region.width * ground.region.height
  claim @recipe == old @recipe and @coats.tile == ground.region and @coats.are_of(plain.scene)
  claim result.1.is_right_for(plain, ground.limit) and measures(result.1.usages, ground.strokes)

  @surveyor.survey(ground.region, ground.grids, edit @coats, meanwhile)
  var layers = List<Layer>()
  anything = @recipe.materials.map(_ => true)
  trial = @coats.lay(
    @recipe.rules,
    strokes.open,
    anything,
    [],
    edit layers,
    proof_only(plain.unlimited()),
  )
  choice =
    Choice(usages_of(@recipe, ground.strokes, trial, proof_only(plain)), ground.limit, @recipe)
  (trial, choice)
}

// Its weights, the rules that it says showed and the materials that it says it dropped all follow
// from the choice.
spec fn Tile.follows(self, choice: Choice, plain: PlainTile) -> Bool {
  kept = plain.with_strokes_of(choice.is_kept)
  has_weights(@layers, choice, kept)
    and @fates.size == plain.scene.recipe.rules.size
    and (every rule, fate in @fates {
      (fate is :shown) == (kept.layering(choice.is_kept).amount(rule) > 0)
    })
    and every material, usage in choice.usages {
      @dropped.has(material) == (usage.is_wanted() and choice.is_kept.get(material) == false)
    }
}

spec fn has_weights(layers: [Layer], choice: Choice, plain: PlainTile) -> Bool {
  opaque

  area = plain.region
  every y in area.y..area.y + area.height {
    every x in area.x..area.x + area.width {
      every material: Size {
        weight_of(layers, material, area.cell_at(x, y))
          == plain.weight(material, choice.is_kept, choice.filler, x, y)
      }
    }
  }
}

// Adds the rules' layers to the strokes, offers the bare ground around, and gives the filler the
// rest.
fn finish(
  take strokes: Canvas,
  take layers: List<Layer>,
  offers: [Layer],
  choice: Choice,
  plain: ProofOnly<PlainTile>,
) -> List<Layer> {
  spec skipped = if offers.is_empty() { choice.filler } else { none }
  spec grounds = model.kept_grounds(plain.scene.recipe, choice.is_kept)
  proved require are_parts(strokes, layers, skipped, choice, plain)
    and are_offers(offers, choice, plain)
  proved require are_kept(strokes.layers, choice.is_kept) and are_kept(layers, choice.is_kept)
  proved require choice.is_kept.get(choice.filler) == true
  claim canvas.is_complete(result, old strokes.cells()) and canvas.is_in_order(result)
  claim are_kept(result, choice.is_kept) and has_weights(result, choice, plain)
  claim every cell in 0..old strokes.cells() {
    every material: Size {
      weight_of(result, material, cell) >= weight_of(old strokes.layers, material, cell)
    }
  }

  strokes.lay(layers)
  proof parts_add_up(old strokes, old layers, skipped, choice, plain, strokes)
  for done, reach in offers {
    // The earlier offers have taken their parts.
    invariant is_shared(strokes, grounds[..done], choice, plain)

    // What's open is the bare ground that they left.
    invariant offers.is_empty() or is_bare(strokes, grounds[..done], choice, plain)

    spec was = strokes
    strokes.offer(reach)
    proof offer_is_shared(was, reach, grounds, done, choice, plain, strokes)
  }

  spec shared = strokes
  finished = strokes.finish(choice.filler)
  proof filler_has_the_rest(shared, grounds[..offers.size], choice, plain, finished)
  finished
}

fn kept_strokes(strokes: [Layer], is_kept: [Bool]) -> List<Layer> {
  claim are_kept(result, is_kept)
  claim result == strokes.filter(stroke => is_kept.get(stroke.material) == true)
  claim every cell: Size { weight_at(result, cell) <= weight_at(strokes, cell) }
  claim every cell: Size {
    every material in 0..is_kept.size {
      if is_kept[material] {
        weight_of(result, material, cell) == weight_of(strokes, material, cell)
      }
    }
  }

  strokes.filter(stroke => is_kept[stroke.material])
}

fn blank_layers(is_kept: [Bool], skipped: Size?, cells: Size) -> List<Layer> {
  claim are_kept(result, is_kept) and canvas.is_in_order(result)
  claim has_all_but(skipped, result, is_kept)

  var layers = List<Layer>()
  for material in 0..is_kept.size {
    if is_kept[material] and material != skipped {
      layers.push(Layer { material, weights: List.filled(cells, u8(0)) })
    }
  }

  layers
}
