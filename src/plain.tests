// The plain version of the painter. It works out one cell at a time in whole numbers, takes no
// shortcuts, and calls none of the real painter's code. Nor does it use model.stet, which the
// proofs are about, so it would catch a slip that the model and the painter shared.
import ./blend { Neighbor, Seam }
import ./canvas { Layer }
import ./conflict { Conflict, Overlap }
import ./plain_noise { noise_at }
import ./plain_rules { PlainRecipe, rounded }
import ./recipe { Condition, Limit }
import ./region { Region }

// What's supplied for a tile, with each grid's samples row by row. `neighbors` are the other tiles
// that were cut down, however far away they are.
pub data Terrain {
  region: Region,
  limit: Limit,
  grids: List<List<u16>>,
  strokes: List<Layer>,
  neighbors: List<Neighbor> = [],
}

// `weights` has a list for each cell, with an entry for each material.
pub data PlainPainting {
  weights: List<List<Int>>,
  matched: List<Bool>,
  shown_with_no_limit: List<Bool>,
  shown: List<Bool>,
  kept: List<Int>,
  dropped: List<Int>,
  conflicts: List<Conflict>,
  seams: List<Seam>,
}

pub fn paint_tile(recipe: PlainRecipe, ground: Terrain) -> PlainPainting {
  materials = List.filled_by(recipe.materials.size, m => Int(m))
  cells = List.filled_by(ground.region.width * ground.region.height, cell => Int(cell))
  covers = cells.map(cell => covers_at(recipe, ground, cell))
  trial = cells.map(cell => paint_cell(recipe, strokes_at(recipe, ground, cell), covers[cell], []))
  by_hand = materials.map(m => cells.sum(cell => strokes_at(recipe, ground, cell)[m]))
  by_rules = materials.map(m => {
    trial.sum(cell => cell.automatic[m] + if m == recipe.base { cell.rest } else { 0 })
  })

  used = materials
    .filter(m => by_hand[m] + by_rules[m] > 0)
    .sorted_by(m => (-by_hand[m], -by_rules[m], m))
  first_to_go = used.filter(m => by_hand[m] == 0 and not recipe.marked.has(m))
  ranked = used.filter(m => not first_to_go.has(m)) + first_to_go
  kept = ranked.first_items(ground.limit).list()
  banned = materials.filter(m => not kept.has(m))
  grounds = ([recipe.base] + recipe.stand_ins).filter_map(m => kept.first_where(each => each == m))
  filler = grounds.first() else kept.sorted_by(m => (-by_rules[m], m))[0]

  droppers = materials.map(
    m => ground.neighbors.filter(each => each.cut.dropped.has(m)).map(each => each.region)
  )
  final = if kept == ranked and ground.neighbors == [] {
    trial
  } else {
    cells.map(cell => {
      reaches = droppers.map(others => reach_at(ground.region, cell, others, recipe.blend))
      faded = List.filled_by(
        recipe.rules.size,
        r => rounded(covers[cell][r] * reaches[recipe.rules[r].material], 255),
      )
      paint_cell(recipe, strokes_at(recipe, ground, cell), faded, banned)
    })
  }

  dropped = ranked.filter(m => not kept.has(m)).sorted()
  var conflicts = overlaps(recipe, ground)
  for m in dropped {
    if by_hand[m] > 0 { conflicts.push(:stroke_dropped(m)) }
  }

  is_stroke_takeover = grounds.is_empty()
    and kept.all(m => by_hand[m] > 0)
    and banned.any(m => by_rules[m] >= by_rules[filler])
  if is_stroke_takeover and final.any(cell => cell.rest > 0) {
    conflicts.push(:stroke_takeover(filler))
  }

  is_mark_takeover = grounds.is_empty()
    and kept.any(m => by_hand[m] == 0)
    and dropped.any(m => by_rules[m] > by_rules[filler])
  if is_mark_takeover and final.any(cell => cell.rest > 0) {
    conflicts.push(:mark_takeover(filler))
  }

  lackers = materials.map(
    m => ground.neighbors.filter(each => not each.cut.kept.has(m)).map(each => each.region)
  )
  weights = cells.map(cell => {
    var mix = materials.map(m => final[cell].by_hand[m] + final[cell].automatic[m])
    var rest = final[cell].rest
    for m in grounds {
      part = rounded(rest * reach_at(ground.region, cell, lackers[m], recipe.blend), 255)
      mix[m] += part
      rest -= part
    }

    mix[filler] += rest
    mix
  })

  seams = materials.filter_map(m => {
    left = cells
      .filter(cell => droppers[m].any(other => gap_at(ground.region, cell, other) == 0))
      .map(cell => weights[cell][m])
      .filter(weight => weight > 0)
    if left == [] { none } else { Seam { material: m, weight: left.sum(), cells: left.size } }
  })

  PlainPainting {
    weights,
    matched: List.filled_by(recipe.rules.size, r => covers.any(cell => cell[r] > 0)),
    shown_with_no_limit: List.filled_by(
      recipe.rules.size,
      r => trial.any(cell => cell.by_rule[r] > 0),
    ),
    shown: List.filled_by(recipe.rules.size, r => final.any(cell => cell.by_rule[r] > 0)),
    kept,
    dropped,
    conflicts,
    seams,
  }
}

fn overlaps(recipe: PlainRecipe, ground: Terrain) -> List<Conflict> {
  Region { x, y, width, height } = ground.region
  crowded = List
    .filled_by(width * height, cell => Int(cell))
    .filter(cell => strokes_at(recipe, ground, cell).sum() > 255)
  first = crowded.first() else return []
  materials = List<Size>
    .filled_by(recipe.materials.size, m => m)
    .filter(m => crowded.any(cell => strokes_at(recipe, ground, cell)[m] > 0))
  [:overlap(Overlap { cells: crowded.size, x: x + first % width, y: y + first / width, materials })]
}

pub fn strokes_at(recipe: PlainRecipe, ground: Terrain, cell: Int) -> List<Int> {
  var strokes = recipe.materials.map(_ => 0)
  for stroke in ground.strokes { strokes[stroke.material] = stroke.weights[cell] }
  strokes
}

data Cell { by_hand: List<Int>, automatic: List<Int>, by_rule: List<Int>, rest: Int }

fn paint_cell(recipe: PlainRecipe, strokes: [Int], covers: [Int], banned: [Int]) -> Cell {
  var by_hand = List.filled_by(strokes.size, m => if banned.has(m) { 0 } else { strokes[m] })
  var rest = 255
  for m in 0..by_hand.size {
    wanted = by_hand[m..].sum()
    if wanted > rest { by_hand[m] = rounded(rest * by_hand[m], wanted) }
    rest -= by_hand[m]
  }

  var automatic = strokes.map(_ => 0), by_rule = covers.map(_ => 0)
  for r, rule in reverse recipe.rules {
    if not banned.has(rule.material) { by_rule[r] = rounded(rest * covers[r], 255) }
    automatic[rule.material] += by_rule[r]
    rest -= by_rule[r]
  }

  Cell { by_hand, automatic, by_rule, rest }
}

// It's measured to the other tile's nearest cell.
pub fn gap_at(tile: Region, cell: Int, other: Region) -> Int {
  (x, y) = (tile.x + cell % tile.width, tile.y + cell / tile.width)
  across = x - x.clamp(other.x, other.x + other.width - 1)
  down = y - y.clamp(other.y, other.y + other.height - 1)
  max(max(across.abs(), down.abs()) - 1, 0)
}

pub fn reach_at(tile: Region, cell: Int, others: [Region], blend: Int) -> Int {
  gap = others.map(other => gap_at(tile, cell, other)).min() else return 255
  if blend == 0 { 255 } else { min(rounded(255 * gap, blend), 255) }
}

fn covers_at(recipe: PlainRecipe, ground: Terrain, cell: Int) -> List<Int> {
  x = ground.region.x + cell % ground.region.width
  y = ground.region.y + cell / ground.region.width
  noises = recipe.noises.map(pattern => noise_at(pattern, x, y))
  grids = ground.grids.map(samples => Int(samples[cell]))
  recipe.rules.map(rule => {
    var cover = Int(rule.strength)
    for condition in rule.conditions {
      cover = rounded(cover * edge_at(condition, grids, noises), 255)
    }

    cover
  })
}

fn edge_at(condition: Condition, grids: [Int], noises: [Int]) -> Int {
  edge = condition.edge
  var value = match condition.field {
    :grid(number) => grids[number]
    :noise(number) => noises[number]
  }

  if condition.wobble_by is some(number) {
    value += ((noises[number] - 32768) * edge.wobble).floor_div(32768)
  }

  (position, start, width) = match edge.fade {
    :whole(first, samples) => (value, Int(first), Int(samples))
    :narrow(first, subsamples) => (256 * value, Int(first), Int(subsamples))
  }

  distance = min(max(position - start, 0), width)
  t = distance * (Int(2).pow(31) / width + 1) / Int(2).pow(23)
  rise = rounded(255 * (3 * 256 * t * t - 2 * t * t * t), 256 * 256 * 256)
  if edge.side is :above { rise } else { 255 - rise }
}
