// The terms and lemmas that put a tile's parts together.
part of tile

spec fn are_kept(layers: [Layer], is_kept: [Bool]) -> Bool {
  every layer in layers { layer.material < is_kept.size and is_kept[layer.material] }
}

proof fn no_more_than_kept(layers: [Layer], is_kept: [Bool]) {
  require canvas.is_in_order(layers), are_kept(layers, is_kept)
  claim layers.size <= is_kept.count(each => each)

  if layers.last() is some(last) {
    no_more_than_kept(layers[..layers.size - 1], is_kept[..last.material])
  }
}

proof fn canvas_is_unpainted(strokes: Canvas, plain: PlainTile) {
  require strokes.has_only(plain.strokes, plain.strokes.size)
  require strokes.cells() == plain.region.width * plain.region.height
  claim strokes.open == plain.unpainted()
}

spec fn has_all_but(skipped: Size?, layers: [Layer], is_kept: [Bool]) -> Bool {
  (every layer in layers { layer.material != skipped }) and every material in 0..is_kept.size {
    if is_kept[material] and material != skipped { has_material(layers, material) }
  }
}

// The canvas has the strokes, and the layers have the rules' paint, unless it's the filler's and
// that's skipped.
spec fn are_parts(
  strokes: Canvas,
  layers: [Layer],
  skipped: Size?,
  choice: Choice,
  plain: PlainTile,
) -> Bool {
  strokes.has_only(plain.strokes, plain.strokes.size)
    and strokes.cells() == plain.region.width * plain.region.height
    and layers.all_distinct(layer => layer.material)
    and (skipped is none or skipped == choice.filler)
    and has_all_but(skipped, layers, choice.is_kept)
    and every layer in layers { plain.layering(choice.is_kept).gives(layer) }
}

spec fn are_offers(offers: [Layer], choice: Choice, plain: PlainTile) -> Bool {
  grounds = model.kept_grounds(plain.scene.recipe, choice.is_kept)
  (grounds.is_empty() or grounds[0] == choice.filler)
    and if plain.neighbors.is_empty() {
      offers.is_empty()
    } else {
      blend.are_ground_reaches(
        offers, plain.region, plain.neighbors, grounds, plain.scene.recipe.blend,
      )
    }
}

// If the filler took all that's open, the weights would be those after offers to `grounds`.
spec fn is_shared(mixed: Canvas, grounds: [Size], choice: Choice, plain: PlainTile) -> Bool {
  opaque

  area = plain.region
  every y in area.y..area.y + area.height {
    every x in area.x..area.x + area.width {
      every material: Size {
        filled(mixed, choice.filler, material, area.cell_at(x, y))
          == plain.weight_after(grounds, material, choice.is_kept, choice.filler, x, y)
      }
    }
  }
}

spec fn filled(mixed: Canvas, filler: Size, material: Size, cell: Int) -> Int {
  weight_of(mixed.layers, material, cell)
    + if material == filler { Int(mixed.open.get(cell) else 0) } else { 0 }
}

// What's open is just the bare ground that those offers left.
spec fn is_bare(mixed: Canvas, grounds: [Size], choice: Choice, plain: PlainTile) -> Bool {
  opaque

  area = plain.region
  every y in area.y..area.y + area.height {
    every x in area.x..area.x + area.width {
      patch.weight_in(mixed.open, area, x, y)
        == plain.remainder(grounds, plain.layering(choice.is_kept).open_under(0, x, y), x, y)
    }
  }
}

proof fn parts_add_up(
  strokes: Canvas,
  layers: [Layer],
  skipped: Size?,
  choice: Choice,
  plain: PlainTile,
  laid: Canvas,
) {
  require are_parts(strokes, layers, skipped, choice, plain), laid.cells() == strokes.cells()
  require every cell in 0..strokes.cells() {
    laid.open[cell] == strokes.open[cell] - weight_at(layers, cell) and every material: Size {
      weight_of(laid.layers, material, cell)
        == weight_of(strokes.layers, material, cell) + weight_of(layers, material, cell)
    }
  }

  claim is_shared(laid, [], choice, plain)
  claim if skipped is none { is_bare(laid, [], choice, plain) }

  area = plain.region
  prove every y in area.y..area.y + area.height {
    every x in area.x..area.x + area.width {
      every material: Size {
        filled(laid, choice.filler, material, area.cell_at(x, y))
          == plain.weight_after([], material, choice.is_kept, choice.filler, x, y)
      }
    }
  } by {
    parts_add_up_at(strokes, layers, skipped, choice, plain, material, x, y)
  }

  prove every y in area.y..area.y + area.height {
    every x in area.x..area.x + area.width {
      skipped is not none
        or patch.weight_in(laid.open, area, x, y)
          == plain.layering(choice.is_kept).open_under(0, x, y)
    }
  } by {
    parts_add_up_at(strokes, layers, skipped, choice, plain, 0, x, y)
  }
}

spec fn sum_of_parts(
  strokes: Canvas,
  layers: [Layer],
  filler: Size,
  material: Size,
  cell: Int,
) -> Int {
  weight_of(strokes.layers, material, cell)
    + weight_of(layers, material, cell)
    + if material == filler { (strokes.open.get(cell) else 0) - weight_at(layers, cell) } else { 0 }
}

proof fn parts_add_up_at(
  strokes: Canvas,
  layers: [Layer],
  skipped: Size?,
  choice: Choice,
  plain: PlainTile,
  material: Size,
  x: Int,
  y: Int,
) {
  spec cell = plain.region.cell_at(x, y)
  spec rules = plain.layering(choice.is_kept)

  require are_parts(strokes, layers, skipped, choice, plain), plain.region.has(x, y)

  claim 0 <= cell < strokes.cells()
  claim sum_of_parts(strokes, layers, choice.filler, material, cell)
    == plain.weight_after([], material, choice.is_kept, choice.filler, x, y)
  claim if skipped is none {
    strokes.open[cell] - weight_at(layers, cell) == rules.open_under(0, x, y)
  }

  layers_have_what_is_given(layers, rules, material, x, y)
  nothing_else_is_given(layers, rules, skipped, 0, x, y)
  if material != skipped and not has_material(layers, material) {
    nothing_is_given(rules, material, 0, x, y)
  }
}

proof fn offer_is_shared(
  was: Canvas,
  reach: Layer,
  grounds: [Size],
  done: Size,
  choice: Choice,
  plain: PlainTile,
  mixed: Canvas,
) {
  spec area = plain.region

  require done < grounds.size, reach.material == grounds[done], mixed.has_offered(reach, was)
  require was.cells() == area.width * area.height
  require blend.is_reach(
    reach.weights,
    area,
    model.lacking(plain.neighbors, reach.material),
    plain.scene.recipe.blend,
  )
  require is_shared(was, grounds[..done], choice, plain),
    is_bare(was, grounds[..done], choice, plain)

  claim is_shared(mixed, grounds[..done + 1], choice, plain)
  claim is_bare(mixed, grounds[..done + 1], choice, plain)

  prove every y in area.y..area.y + area.height {
    every x in area.x..area.x + area.width { 0 <= area.cell_at(x, y) < was.cells() }
  }
}

proof fn filler_has_the_rest(
  mixed: Canvas,
  offered: [Size],
  choice: Choice,
  plain: PlainTile,
  finished: [Layer],
) {
  spec area = plain.region
  spec grounds = model.kept_grounds(plain.scene.recipe, choice.is_kept)

  require mixed.cells() == area.width * area.height, is_shared(mixed, offered, choice, plain)
  require offered == grounds
    or (offered.is_empty() and plain.neighbors.is_empty() and grounds.first() == choice.filler)
  require every cell in 0..mixed.cells() {
    every material: Size {
      weight_of(finished, material, cell) == filled(mixed, choice.filler, material, cell)
    }
  }

  claim has_weights(finished, choice, plain)

  prove every y in area.y..area.y + area.height {
    every x in area.x..area.x + area.width {
      every material: Size {
        weight_of(finished, material, area.cell_at(x, y))
          == plain.weight(material, choice.is_kept, choice.filler, x, y)
      }
    }
  } by {
    prove 0 <= area.cell_at(x, y) < mixed.cells()
    if offered != grounds {
      model.far_ground_is_whole(
        plain,
        material,
        grounds,
        plain.layering(choice.is_kept).open_under(0, x, y),
        x,
        y,
      )
    }
  }
}

spec fn given_to(layers: [Layer], rules: Layering, rule: Int, x: Int, y: Int) -> Int {
  last = layers.last() else return 0
  given_to(layers[..layers.size - 1], rules, rule, x, y) + rules.given(last.material, rule, x, y)
}

proof fn layers_have_what_is_given(
  layers: [Layer],
  rules: Layering,
  material: Size,
  x: Int,
  y: Int,
) {
  spec cell = rules.tile.cell_at(x, y)

  require rules.tile.has(x, y), layers.all_distinct(layer => layer.material)
  require every layer in layers { rules.gives(layer) }

  claim weight_at(layers, cell) == given_to(layers, rules, 0, x, y)
  claim weight_of(layers, material, cell)
    == if has_material(layers, material) { rules.given(material, 0, x, y) } else { 0 }

  if layers.size > 0 {
    layers_have_what_is_given(layers[..layers.size - 1], rules, material, x, y)
  }
}

proof fn nothing_is_given(rules: Layering, material: Size, rule: Int, x: Int, y: Int) {
  require rule >= 0, rules.is_allowed.get(material) != true
  claim rules.given(material, rule, x, y) == 0
  decreases rules.scene.recipe.rules.size - rule

  if rule < rules.scene.recipe.rules.size { nothing_is_given(rules, material, rule + 1, x, y) }
}

// What the layers didn't get is the skipped material's paint, and what's still open.
proof fn nothing_else_is_given(
  layers: [Layer],
  rules: Layering,
  skipped: Size?,
  rule: Int,
  x: Int,
  y: Int,
) {
  require rule >= 0,
    layers.all_distinct(layer => layer.material),
    has_all_but(skipped, layers, rules.is_allowed)
  claim patch.weight_in(rules.unpainted, rules.tile, x, y) - given_to(layers, rules, rule, x, y)
    == rules.open_under(rule, x, y)
      + if skipped is some(material) { rules.given(material, rule, x, y) } else { 0 }
  decreases rules.scene.recipe.rules.size - rule

  one_layer_gains(layers, rules, rule, x, y)
  if rule < rules.scene.recipe.rules.size {
    nothing_else_is_given(layers, rules, skipped, rule + 1, x, y)
  }
}

proof fn one_layer_gains(layers: [Layer], rules: Layering, rule: Int, x: Int, y: Int) {
  require layers.all_distinct(layer => layer.material)
  claim given_to(layers, rules, rule, x, y)
    == if rules.scene.recipe.rules.get(rule) is some(each) {
      given_to(layers, rules, rule + 1, x, y)
        + if has_material(layers, each.material) { rules.taken(rule, x, y) } else { 0 }
    } else {
      0
    }

  if layers.size > 0 {
    one_layer_gains(layers[..layers.size - 1], rules, rule, x, y)
  }
}
