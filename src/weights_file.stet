// Writes weights.bin, whose layout is in README.md.
import ./canvas { Layer }
import ./recipe { Recipe }

pub fn header(recipe: Recipe, width: Size, height: Size) -> List<u8> {
  var bytes = copy "TPW1".bytes
  for number in [width, height, recipe.tile_size, recipe.materials.size] {
    bytes.put_le32(u32(number))
  }

  for material in recipe.materials {
    bytes.put_le32(u32(material.name.size))
    bytes.extend(material.name)
  }

  bytes
}

pub fn add_tile(edit bytes: List<u8>, layers: [Layer]) {
  bytes.put_le32(u32(layers.size))
  for layer in layers { bytes.put_le32(u32(layer.material)) }
  for layer in layers { bytes.extend(layer.weights) }
}

// Returns how many bytes a tile takes.
pub fn tile_size(cells: Size, layers: Size) -> Size { 4 + layers * (4 + cells) }
