// How a tile's materials fade towards the tiles around it that were cut down to their limits.
part proofs/blend

import ./canvas { Layer }
import ./model
import ./patch { weight_in }
import ./recipe { Recipe }
import ./region { Region }

// The materials that a cut-down tile keeps, and those that it dropped. It never used the others.
pub data Cut { kept: List<Size>, dropped: List<Size> }

pub data Neighbor { region: Region, cut: Cut }

// Returns the reach of each kept material that a neighbor dropped. The others' rules don't fade.
pub fn rule_reaches(
  tile: Region,
  neighbors: [Neighbor],
  is_kept: [Bool],
  blend: Size,
) -> List<Layer> {
  claim are_rule_reaches(result, tile, neighbors, is_kept, blend)

  var reaches = List<Layer>()
  if neighbors.is_empty() { return reaches }
  for material in 0..is_kept.size {
    if not is_kept[material] { continue }
    others = dropping(neighbors, material)
    if not others.is_empty() {
      reaches.push(Layer { material, weights: reach(tile, others, blend) })
    }
  }

  reaches
}

pub spec fn are_rule_reaches(
  reaches: [Layer],
  tile: Region,
  neighbors: [Neighbor],
  is_kept: [Bool],
  blend: Size,
) -> Bool {
  (every each in reaches {
    is_reach(each.weights, tile, model.dropping(neighbors, each.material), blend)
  })
    and every material in 0..is_kept.size {
      if is_kept[material] {
        canvas.has_material(reaches, material) or model.dropping(neighbors, material).is_empty()
      }
    }
}

fn dropping(neighbors: [Neighbor], material: Size) -> List<Region> {
  claim result == model.dropping(neighbors, material)

  neighbors.filter_map(each => if each.cut.dropped.has(material) { each.region } else { none })
}

// Returns the reach over bare ground of the base and then of each stand-in, if they're kept. With
// no neighbors there are none, since the first would take it all, and is the tile's filler anyway.
pub fn ground_reaches(
  tile: Region,
  neighbors: [Neighbor],
  is_kept: [Bool],
  recipe: Recipe,
) -> List<Layer> {
  claim if neighbors.is_empty() {
    result.is_empty()
  } else {
    are_ground_reaches(result, tile, neighbors, model.kept_grounds(recipe, is_kept), recipe.blend)
  }

  if neighbors.is_empty() { return [] }
  ([recipe.base] + recipe.stand_ins).filter(material => is_kept[material]).map(material => Layer {
    material,
    weights: reach(tile, lacking(neighbors, material), recipe.blend),
  })
}

pub spec fn are_ground_reaches(
  reaches: [Layer],
  tile: Region,
  neighbors: [Neighbor],
  grounds: [Size],
  blend: Size,
) -> Bool {
  reaches.size == grounds.size and every at, each in reaches {
    each.material == grounds[at]
      and is_reach(each.weights, tile, model.lacking(neighbors, each.material), blend)
  }
}

fn lacking(neighbors: [Neighbor], material: Size) -> List<Region> {
  claim result == model.lacking(neighbors, material)

  neighbors.filter_map(each => if each.cut.kept.has(material) { none } else { each.region })
}

// Returns the reach in each of a tile's cells, row by row. It's 0 in a cell that touches one of
// `others`, and rises to 255 at a gap of `blend` cells from the nearest.
pub fn reach(tile: Region, others: [Region], blend: Size) -> List<u8> {
  claim is_reach(result, tile, others, blend)

  var weights = List.filled(tile.cells(), u8(255))
  for done, other in others {
    // Each cell has its reach from the nearest of the tiles so far.
    invariant is_reach(weights, tile, others[..done], blend)

    lower_towards(other, blend, tile, edit weights)
    prove every y in tile.y..tile.y + tile.height {
      every x in tile.x..tile.x + tile.width {
        weight_in(weights, tile, x, y) == model.reach(others[..done + 1], blend, x, y)
      }
    } by {
      one_more_tile(others, done, blend, x, y)
    }
  }

  weights
}

// A wider gap never has less reach, so a cell has the greater of its column's and its row's.
simd fn lower_towards(other: Region, blend: Size, tile: Region, edit weights: [u8]) {
  proved require weights.size == tile.width * tile.height
  claim is_lowered(old weights, weights, tile, other, blend, tile.y + tile.height)

  columns = List.filled_by(tile.width, x => reach_at(gap(tile.x + x, other.x, other.width), blend))
  for y in 0..tile.height {
    invariant is_lowered(old weights, weights, tile, other, blend, tile.y + y)

    row = reach_at(gap(tile.y + y, other.y, other.height), blend)
    prove every x in tile.x..tile.x + tile.width {
      max(columns[x - tile.x], row) == model.reach_at(model.gap(other, x, tile.y + y), blend)
    } by {
      reach_rises(gap(x, other.x, other.width), gap(tile.y + y, other.y, other.height), blend)
    }

    if row < 255 { lower(edit weights.chunk(y, tile.width), columns, row) }
  }
}

// The number of cells between the one at `at` and a run of them.
inline fn gap(at: Size, start: Size, length: Size) -> Size {
  if at < start { start - at - 1 } else { max(at - start - length, 0) }
}

inline fn reach_at(gap: Size, blend: Size) -> u8 {
  claim result == model.reach_at(gap, blend)

  if gap >= blend { 255 } else { u8((255 * gap + blend / 2) / blend) }
}

inline fn lower(edit weights: [u8], columns: [u8], row: u8) {
  require columns.size == weights.size
  claim every x, weight in weights { weight == min((old weights)[x], max(columns[x], row)) }

  for x in 0..weights.size { weights[x] = min(weights[x], max(columns[x], row)) }
}

// The weight that a material still has in those of a tile's cells that touch a tile which dropped
// it, and how many of them have any.
pub data Seam { material: Size, weight: Size, cells: Size }

// Returns a seam for each of the layers that has one, in their order.
pub fn seams(tile: Region, neighbors: [Neighbor], layers: [Layer]) -> List<Seam> {
  claim are_seams(result, tile, neighbors, layers)

  var found = List<Seam>()
  if neighbors.is_empty() { return found }
  for layer in layers {
    if seam_of(layer, tile, neighbors) is some(seam) { found.push(seam) }
  }

  found
}

fn seam_of(layer: Layer, tile: Region, neighbors: [Neighbor]) -> Seam? {
  claim (result is none) == has_no_seam(layer, tile, neighbors)
  claim if result is some(seam) { is_seam_of(seam, layer, tile, neighbors) }

  others = dropping(neighbors, layer.material)
  if others.is_empty() { return none }

  // Over one cell, only those that touch have no reach. A wide blend rounds others' to 0 too.
  reaches = reach(tile, others, 1)
  weights = out_of_reach(layer.weights, reaches)
  prove every cell in 0..tile.width * tile.height {
    weights[cell] == model.at_seam(layer, tile, neighbors)[cell]
  } by {
    only_touching_has_no_reach(reaches, tile, others, cell)
  }

  prove weights == model.at_seam(layer, tile, neighbors)
  weight = canvas.total(weights)
  if weight == 0 { return none }
  Seam { material: layer.material, weight, cells: painted_cells(weights) }
}

// Each is a layer's seam, and no layer's is left out.
pub spec fn are_seams(found: [Seam], tile: Region, neighbors: [Neighbor], layers: [Layer]) -> Bool {
  (every seam in found {
    any layer in layers { is_seam_of(seam, layer, tile, neighbors) }
  })
    and every layer in layers {
      has_no_seam(layer, tile, neighbors)
        or any seam in found { is_seam_of(seam, layer, tile, neighbors) }
    }
}

spec fn has_no_seam(layer: Layer, tile: Region, neighbors: [Neighbor]) -> Bool {
  opaque

  model.at_seam(layer, tile, neighbors).sum() == 0
}

spec fn is_seam_of(seam: Seam, layer: Layer, tile: Region, neighbors: [Neighbor]) -> Bool {
  opaque

  weights = model.at_seam(layer, tile, neighbors)
  seam.material == layer.material
    and seam.weight > 0
    and seam.weight == weights.sum()
    and seam.cells == weights.count(weight => weight > 0)
}

// Returns the weights of the cells that have no reach, with 0 for the others.
simd fn out_of_reach(weights: [u8], reaches: [u8]) -> List<u8> {
  require reaches.size == weights.size
  claim result.size == weights.size
  claim every cell, weight in result {
    weight == if reaches[cell] == 0 { weights[cell] } else { 0 }
  }

  var left = copy weights
  for cell in 0..left.size {
    left[cell] = if reaches[cell] == 0 { left[cell] } else { 0 }
  }

  left
}

simd fn painted_cells(weights: [u8]) -> Size {
  claim result == weights.count(weight => weight > 0)

  weights.count(weight => weight > 0)
}
