// The lemmas about what the model's blending does, and what it leaves alone.
part of model

spec fn PlainTile.is_far(self, x: Int, y: Int) -> Bool {
  every each in @neighbors { gap(each.region, x, y) >= @scene.recipe.blend }
}

// Far from every neighbor, the first that's offered the bare ground takes it all.
pub proof fn far_ground_is_whole(
  plain: PlainTile,
  material: Size,
  grounds: [Size],
  bare: Int,
  x: Int,
  y: Int,
) {
  require plain.is_far(x, y), bare >= 0
  claim plain.remainder(grounds, bare, x, y) == if grounds.is_empty() { bare } else { 0 }
  claim plain.ground_of(material, grounds, bare, x, y)
    == if grounds.first() == material { bare } else { 0 }

  if grounds.last() is some(last) {
    far_ground_is_whole(plain, material, grounds[..grounds.size - 1], bare, x, y)
  }
}

// Blending changes no cell whose gap to every neighbor is the blend's width or more.
pub proof fn far_cells_are_unchanged(
  plain: PlainTile,
  material: Size,
  is_kept: [Bool],
  filler: Size,
  x: Int,
  y: Int,
) {
  spec alone = PlainTile { ..plain, neighbors: [] }
  spec grounds = kept_grounds(plain.scene.recipe, is_kept)

  require plain.is_far(x, y)

  claim plain.weight(material, is_kept, filler, x, y)
    == alone.weight(material, is_kept, filler, x, y)

  far_rules_are_whole(plain, material, is_kept, 0, x, y)
  bare = plain.layering(is_kept).open_under(0, x, y)
  far_ground_is_whole(plain, material, grounds, bare, x, y)
  far_ground_is_whole(alone, material, grounds, bare, x, y)
}

proof fn far_rules_are_whole(
  plain: PlainTile,
  material: Size,
  is_kept: [Bool],
  rule: Size,
  x: Int,
  y: Int,
) {
  spec rules = plain.layering(is_kept)
  spec alone = Layering { ..rules, neighbors: [] }

  require plain.is_far(x, y)

  claim rules.open_under(rule, x, y) == alone.open_under(rule, x, y)
  claim rules.given(material, rule, x, y) == alone.given(material, rule, x, y)

  decreases plain.scene.recipe.rules.size - rule

  if rule < plain.scene.recipe.rules.size {
    far_rules_are_whole(plain, material, is_kept, rule + 1, x, y)
    prove rules.reach_of(rule, x, y) == 255 and alone.reach_of(rule, x, y) == 255
  }
}

// With blending on, a cell that touches a neighbor which dropped a material has none of it, except
// hand paint and the ground's remainder.
pub proof fn dropped_material_stops_short(
  plain: PlainTile,
  neighbor: Neighbor,
  material: Size,
  is_kept: [Bool],
  filler: Size,
  x: Int,
  y: Int,
) {
  spec grounds = kept_grounds(plain.scene.recipe, is_kept)
  spec bare = plain.layering(is_kept).open_under(0, x, y)

  require plain.scene.recipe.blend > 0,
    plain.neighbors.has(neighbor),
    gap(neighbor.region, x, y) == 0
  require neighbor.cut.dropped.has(material), not neighbor.cut.kept.has(material)

  claim plain.weight(material, is_kept, filler, x, y)
    == canvas.by_hand(plain.strokes, plain.strokes.size, material, plain.region.cell_at(x, y))
      + if material == filler { plain.remainder(grounds, bare, x, y) } else { 0 }

  no_rule_reaches(plain.layering(is_kept), material, 0, x, y)
  no_ground_reaches(plain, material, grounds, bare, x, y)
}

proof fn no_rule_reaches(rules: Layering, material: Size, rule: Size, x: Int, y: Int) {
  require reach(dropping(rules.neighbors, material), rules.scene.recipe.blend, x, y) == 0
  claim rules.given(material, rule, x, y) == 0
  decreases rules.scene.recipe.rules.size - rule

  if rules.scene.recipe.rules.get(rule) is some(each) {
    no_rule_reaches(rules, material, rule + 1, x, y)
  }
}

proof fn no_ground_reaches(
  plain: PlainTile,
  material: Size,
  grounds: [Size],
  bare: Int,
  x: Int,
  y: Int,
) {
  require reach(lacking(plain.neighbors, material), plain.scene.recipe.blend, x, y) == 0
  claim plain.ground_of(material, grounds, bare, x, y) == 0

  if grounds.size > 0 {
    no_ground_reaches(plain, material, grounds[..grounds.size - 1], bare, x, y)
  }
}
