// The terms and lemmas that put a tile's parts together.
part of tile

spec fn are_kept(layers: [Layer], is_kept: [Bool]) -> Bool {
  every layer in layers { layer.material < is_kept.size and is_kept[layer.material] }
}

proof fn no_more_than_kept(layers: [Layer], is_kept: [Bool]) {
  require canvas.is_in_order(layers), are_kept(layers, is_kept)
  claim layers.size <= is_kept.count(each => each)

  if layers.last() is some(last) {
    no_more_than_kept(layers[..layers.size - 1], is_kept[..last.material])
  }
}

proof fn no_fewer_than_kept(strokes: [Layer], is_kept: [Bool]) {
  require every material in 0..is_kept.size {
    if is_kept[material] { has_material(strokes, material) }
  }

  claim is_kept.count(each => each) <= strokes.size
  decreases strokes.size

  if strokes.last() is some(last) {
    rest = if last.material < is_kept.size {
      is_kept.with_item_at(last.material, false)
    } else {
      is_kept
    }

    no_fewer_than_kept(strokes[..strokes.size - 1], rest)
  }
}

// A material counts as hand-painted if any of its strokes has weight, and not if it has no stroke.
spec fn measures(usages: [Usage], strokes: [Layer]) -> Bool {
  (every stroke in strokes {
    stroke.material < usages.size and usages[stroke.material].by_hand >= stroke.weights.sum()
  }) and every material, usage in usages { usage.by_hand == 0 or has_material(strokes, material) }
}

proof fn paint_is_measured(usages: [Usage], strokes: [Layer]) {
  require measures(usages, strokes)
  claim every cell: Size {
    every material: Size {
      if weight_of(strokes, material, cell) > 0 {
        material < usages.size and usages[material].by_hand > 0
      }
    }
  }
}

spec fn is_crowded_in(strokes: [Layer], material: Size, cell: Int) -> Bool {
  weight_at(strokes, cell) > 255 and weight_of(strokes, material, cell) > 0
}

proof fn strokes_only_give_way_to_strokes(choice: Choice, strokes: [Layer], limit: Limit) {
  require measures(choice.usages, strokes), budget.is_fair(choice.is_kept, choice.usages, limit)
  claim every lost, usage in choice.usages {
    if usage.by_hand > 0 and not choice.is_kept[lost] { strokes.size > limit }
  } by {
    no_fewer_than_kept(strokes, choice.is_kept.with_item_at(lost, true))
  }
}

proof fn canvas_is_unpainted(strokes: Canvas, plain: PlainTile) {
  require strokes.has_only(plain.strokes, plain.strokes.size)
  require strokes.cells() == plain.region.width * plain.region.height
  claim strokes.open == plain.unpainted()
}

spec fn has_all_but(skipped: Size?, layers: [Layer], is_kept: [Bool]) -> Bool {
  (every layer in layers { layer.material != skipped }) and every material in 0..is_kept.size {
    if is_kept[material] and material != skipped { has_material(layers, material) }
  }
}

// The canvas has the strokes, and the layers have the rules' paint of all but the filler.
spec fn are_parts(strokes: Canvas, layers: [Layer], choice: Choice, plain: PlainTile) -> Bool {
  strokes.has_only(plain.strokes, plain.strokes.size)
    and strokes.cells() == plain.region.width * plain.region.height
    and layers.all_distinct(layer => layer.material)
    and has_all_but(choice.filler, layers, choice.is_kept)
    and every layer in layers { plain.layering(choice.is_kept).gives(layer) }
}

proof fn parts_add_up(
  strokes: Canvas,
  layers: [Layer],
  choice: Choice,
  plain: PlainTile,
  finished: [Layer],
) {
  require are_parts(strokes, layers, choice, plain)
  require every cell in 0..strokes.cells() {
    every material: Size {
      weight_of(finished, material, cell)
        == sum_of_parts(strokes, layers, choice.filler, material, cell)
    }
  }

  claim has_weights(finished, choice, plain)

  area = plain.region
  prove every y in area.y..area.y + area.height {
    every x in area.x..area.x + area.width {
      every material: Size {
        weight_of(finished, material, area.cell_at(x, y))
          == plain.weight(material, choice.is_kept, choice.filler, x, y)
      }
    }
  } by {
    parts_add_up_at(strokes, layers, choice, plain, material, x, y)
  }
}

spec fn sum_of_parts(
  strokes: Canvas,
  layers: [Layer],
  filler: Size,
  material: Size,
  cell: Int,
) -> Int {
  weight_of(strokes.layers, material, cell)
    + weight_of(layers, material, cell)
    + if material == filler { (strokes.open.get(cell) else 0) - weight_at(layers, cell) } else { 0 }
}

proof fn parts_add_up_at(
  strokes: Canvas,
  layers: [Layer],
  choice: Choice,
  plain: PlainTile,
  material: Size,
  x: Int,
  y: Int,
) {
  spec cell = plain.region.cell_at(x, y)

  require are_parts(strokes, layers, choice, plain), plain.region.has(x, y)

  claim 0 <= cell < strokes.cells()
  claim sum_of_parts(strokes, layers, choice.filler, material, cell)
    == plain.weight(material, choice.is_kept, choice.filler, x, y)

  rules = plain.layering(choice.is_kept)
  layers_have_what_is_given(layers, rules, material, x, y)
  if material == choice.filler {
    nothing_else_is_given(layers, rules, material, 0, x, y)
  } else if not has_material(layers, material) {
    nothing_is_given(rules, material, 0, x, y)
  }
}

spec fn given_to(layers: [Layer], rules: Layering, rule: Int, x: Int, y: Int) -> Int {
  last = layers.last() else return 0
  given_to(layers[..layers.size - 1], rules, rule, x, y) + rules.given(last.material, rule, x, y)
}

proof fn layers_have_what_is_given(
  layers: [Layer],
  rules: Layering,
  material: Size,
  x: Int,
  y: Int,
) {
  spec cell = rules.tile.cell_at(x, y)

  require rules.tile.has(x, y), layers.all_distinct(layer => layer.material)
  require every layer in layers { rules.gives(layer) }

  claim weight_at(layers, cell) == given_to(layers, rules, 0, x, y)
  claim weight_of(layers, material, cell)
    == if has_material(layers, material) { rules.given(material, 0, x, y) } else { 0 }

  if layers.size > 0 {
    layers_have_what_is_given(layers[..layers.size - 1], rules, material, x, y)
  }
}

proof fn nothing_is_given(rules: Layering, material: Size, rule: Int, x: Int, y: Int) {
  require rule >= 0, rules.is_allowed.get(material) != true
  claim rules.given(material, rule, x, y) == 0
  decreases rules.scene.recipe.rules.size - rule

  if rule < rules.scene.recipe.rules.size { nothing_is_given(rules, material, rule + 1, x, y) }
}

// What the layers didn't get is the filler's own paint, and what's still open.
proof fn nothing_else_is_given(
  layers: [Layer],
  rules: Layering,
  filler: Size,
  rule: Int,
  x: Int,
  y: Int,
) {
  require rule >= 0,
    layers.all_distinct(layer => layer.material),
    has_all_but(filler, layers, rules.is_allowed)
  claim patch.weight_in(rules.unpainted, rules.tile, x, y) - given_to(layers, rules, rule, x, y)
    == rules.given(filler, rule, x, y) + rules.open_under(rule, x, y)
  decreases rules.scene.recipe.rules.size - rule

  one_layer_gains(layers, rules, rule, x, y)
  if rule < rules.scene.recipe.rules.size {
    nothing_else_is_given(layers, rules, filler, rule + 1, x, y)
  }
}

proof fn one_layer_gains(layers: [Layer], rules: Layering, rule: Int, x: Int, y: Int) {
  require layers.all_distinct(layer => layer.material)
  claim given_to(layers, rules, rule, x, y)
    == if rules.scene.recipe.rules.get(rule) is some(each) {
      given_to(layers, rules, rule + 1, x, y)
        + if has_material(layers, each.material) { rules.taken(rule, x, y) } else { 0 }
    } else {
      0
    }

  if layers.size > 0 {
    one_layer_gains(layers[..layers.size - 1], rules, rule, x, y)
  }
}
