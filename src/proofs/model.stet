// The lemmas about what the model's blending does, and what it leaves alone.
part of model

spec fn PlainTile.is_far(self, x: Int, y: Int) -> Bool {
  every each in @neighbors { gap(each.region, x, y) >= @scene.recipe.blend }
}

// Far from every neighbor, the first that's offered the bare ground takes it all.
pub proof fn far_ground_is_whole(
  plain: PlainTile,
  material: Size,
  grounds: [Size],
  bare: Int,
  x: Int,
  y: Int,
) {
  require plain.is_far(x, y), bare >= 0
  claim plain.remainder(grounds, bare, x, y) == if grounds.is_empty() { bare } else { 0 }
  claim plain.ground_of(material, grounds, bare, x, y)
    == if grounds.first() == material { bare } else { 0 }

  if grounds.last() is some(last) {
    far_ground_is_whole(plain, material, grounds[..grounds.size - 1], bare, x, y)
    prove reach(lacking(plain.neighbors, last), plain.scene.recipe.blend, x, y) == 255
  }
}
