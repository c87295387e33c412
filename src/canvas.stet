// The weights of one tile, as they're built up.
//
// Each cell starts with 255 that's open. The strokes and then the rules' layers move some of that
// to their materials, and the ground takes the rest. So rounding can't add or lose weight.
part proofs/canvas

import masks
import ./model { portion }
import ./patch

// One material's weight in each cell of a tile, row by row.
pub data Layer { material: Size, weights: List<u8> }

pub type Canvas { pub readonly layers: List<Layer>, pub readonly open: List<u8> }
  claim every layer in @layers { layer.weights.size == @open.size }
  claim every cell in 0..@open.size { weight_at(@layers, cell) + @open[cell] == 255 }
  claim @layers.all_distinct(layer => layer.material)

pub spec fn weight_at(layers: [Layer], cell: Int) -> Int {
  layers.sum(layer => Int(layer.weights.get(cell) else 0))
}

pub spec fn weight_of(layers: [Layer], material: Int, cell: Int) -> Int {
  layers.sum(layer => if layer.material == material {
    Int(layer.weights.get(cell) else 0)
  } else {
    0
  })
}

pub spec fn has_material(layers: [Layer], material: Int) -> Bool {
  any layer in layers { layer.material == material }
}

// Their materials rise, so none is there twice.
pub spec fn is_in_order(layers: [Layer]) -> Bool {
  every later in 0..layers.size {
    every earlier in 0..later { layers[earlier].material < layers[later].material }
  }
}

// Each layer has a weight for every cell, and every cell's weights add up to exactly 255.
pub spec fn is_complete(layers: [Layer], cells: Int) -> Bool {
  (every layer in layers { layer.weights.size == cells })
    and every cell in 0..cells { weight_at(layers, cell) == 255 }
}

pub fn Canvas.cells(self) -> Size { @open.size }

// What's left of a cell once the first `count` of the strokes have had their shares.
pub spec fn left_by(strokes: [Layer], count: Int, cell: Int) -> Int {
  if not 0 < count <= strokes.size { return 255 }
  open = left_by(strokes, count - 1, cell)
  open - share_of(strokes, count - 1, cell, open)
}

// A stroke gets its weight if it and the later ones fit in what's open, and else its part of that.
spec fn share_of(strokes: [Layer], number: Int, cell: Int, open: Int) -> Int {
  require 0 <= number < strokes.size

  fitted(Int(strokes[number].weights.get(cell) else 0), weight_at(strokes[number..], cell), open)
}

spec fn fitted(weight: Int, wanted: Int, open: Int) -> Int {
  if wanted > max(open, 0) { (open * weight + wanted / 2) / wanted } else { weight }
}

// What the first `count` of the strokes give to a material.
pub spec fn by_hand(strokes: [Layer], count: Int, material: Size, cell: Int) -> Int {
  if not 0 < count <= strokes.size { return 0 }
  share = left_by(strokes, count - 1, cell) - left_by(strokes, count, cell)
  by_hand(strokes, count - 1, material, cell)
    + if strokes[count - 1].material == material { share } else { 0 }
}

// It has just the first `count` of the strokes.
pub spec fn Canvas.has_only(self, strokes: [Layer], count: Int) -> Bool {
  opaque

  every cell in 0..@open.size {
    @open[cell] == left_by(strokes, count, cell) and every material: Size {
      weight_of(@layers, material, cell) == by_hand(strokes, count, material, cell)
    }
  }
}

// Starts with the artists' strokes. They keep their exact weights, except in a cell where they add
// up to more than 255 and are scaled down in proportion.
pub fn Canvas.new(cells: Size, strokes: [Layer] = []) -> Canvas {
  claim result.cells() == cells
  claim result.has_only(strokes, strokes.size)
  claim every layer in result.layers { has_material(strokes, layer.material) }
  claim every cell in 0..cells {
    every material: Size {
      if weight_at(strokes, cell) <= 255 {
        weight_of(result.layers, material, cell) == weight_of(strokes, material, cell)
      }
    }
  }

  var canvas = Canvas { layers: [], open: List.filled(cells, u8(255)) }
  var crowded = crowded_cells(strokes, cells)
  for done, stroke in strokes {
    // The earlier strokes have their shares, and each crowded cell knows what the rest add up to.
    invariant canvas.has_only(strokes, done) and are_crowded(crowded, strokes, done, cells)

    spec were = crowded
    shares = thinned(stroke.weights, canvas.open, edit crowded)
    proof thinned_to_shares(canvas, strokes, done, were, crowded, shares)
    canvas.add(stroke.material, shares)
  }

  prove every cell in 0..cells {
    every material: Size {
      if weight_at(strokes, cell) <= 255 {
        by_hand(strokes, strokes.size, material, cell) == weight_of(strokes, material, cell)
      }
    }
  } by {
    fitting_strokes_are_whole(strokes, strokes.size, material, cell)
  }

  canvas
}

// Returns a stroke's share of each cell, which is only less than its weight in a crowded one.
fn thinned(weights: [u8], open_weights: [u8], edit crowded: [CrowdedCell]) -> List<u8> {
  proved require crowded.all_distinct(each => each.cell)
  claim is_thinned(result, weights, open_weights, old crowded, crowded)

  var shares = copy weights
  for edit each in crowded {
    (cell, unlaid) = (each.cell, each.unlaid)
    (weight, open) = (Int(shares[cell]), Int(open_weights[cell]))
    if unlaid > open { shares[cell] = u8((open * weight + unlaid / 2) / unlaid) }
    each.unlaid -= weight
  }

  shares
}

// `unlaid` starts as the sum of all the strokes in the cell.
pub data CrowdedCell { cell: Size, unlaid: Size }

// They're just the cells where the strokes add up to more than 255, each once, with the sum of the
// strokes after the first `done`.
pub spec fn are_crowded(crowded: [CrowdedCell], strokes: [Layer], done: Size, cells: Int) -> Bool {
  done <= strokes.size
    and crowded.all_distinct(each => each.cell)
    and (every each in crowded {
      each.cell < cells
        and weight_at(strokes, each.cell) > 255
        and each.unlaid == weight_at(strokes[done..], each.cell)
    })
    and every cell in 0..cells {
      weight_at(strokes, cell) <= 255 or any each in crowded { each.cell == cell }
    }
}

// Returns the cells where the strokes add up to more than 255, in order.
pub fn crowded_cells(strokes: [Layer], cells: Size) -> List<CrowdedCell> {
  claim are_crowded(result, strokes, 0, cells)

  var crowded = List<CrowdedCell>()
  if strokes.size < 2 { return crowded }
  var start = next_crowded_run(strokes, 0, cells)
  while start < cells {
    end = min(start + run_size, cells)
    for cell in start..end {
      invariant are_crowded(crowded, strokes, 0, cell)

      unlaid = strokes.sum(stroke => Int(stroke.weights[cell]))
      if unlaid > 255 { crowded.push(CrowdedCell { cell, unlaid }) }
    }

    start = next_crowded_run(strokes, end, cells)
  }

  crowded
}

const run_size = 64

// Passes over whole runs of cells in which the strokes fit, and returns where it stopped.
simd fn next_crowded_run(strokes: [Layer], from: Size, cells: Size) -> Size {
  claim every cell in from..result { weight_at(strokes, cell) <= 255 }

  var start = from
  while start + run_size <= cells and fits_in_run(strokes, start) { start += run_size }
  start
}

inline fn fits_in_run(strokes: [Layer], start: Size) -> Bool {
  claim if result {
    every cell in start..start + run_size { weight_at(strokes, cell) <= 255 }
  }

  var room = [u8(255); run_size], excess = [u8(0); run_size]
  for done, stroke in strokes {
    invariant every cell in start..start + run_size {
      excess[cell - start] != 0 or weight_at(strokes[..done], cell) + room[cell - start] == 255
    }

    use_room(stroke.weights[start..start + run_size], edit room, edit excess)
  }

  masks.bitmask_x64(k => excess[k] != 0) == 0
}

inline fn use_room(weights: [u8], edit room: [u8; run_size], edit excess: [u8; run_size]) {
  require weights.size == run_size
  claim every k in 0..run_size {
    excess[k] != 0 or ((old excess)[k] == 0 and room[k] == (old room)[k] - weights[k])
  }

  for k in 0..run_size {
    excess[k] |= weights[k].saturating_sub(room[k])
    room[k] = room[k].saturating_sub(weights[k])
  }
}

// Gives each layer's material that much of each cell's open weight.
pub fn Canvas.lay(edit self, take layers: List<Layer>) {
  claim @cells() == old @cells()
  claim every each in @layers {
    has_material(old layers, each.material) or has_material(old @layers, each.material)
  }

  claim every cell in 0..@cells() {
    every material: Size {
      weight_of(@layers, material, cell)
        == weight_of(old @layers, material, cell) + weight_of(old layers, material, cell)
    }
  }

  claim every cell in 0..@cells() {
    @open[cell] == (old @open)[cell] - weight_at(old layers, cell)
  }

  for layer in take layers { @add(layer.material, take layer.weights) }
}

// Gives the layer's material a part of each cell's open weight, which its weights are out of 255.
pub fn Canvas.offer(edit self, reach: Layer) {
  claim @cells() == old @cells()
  claim every layer in @layers {
    layer.material == reach.material or has_material(old @layers, layer.material)
  }

  claim @has_offered(reach, old self)
  claim every cell in 0..@cells() {
    every material: Size {
      weight_of(@layers, material, cell) >= weight_of(old @layers, material, cell)
    }
  }

  @add(reach.material, portions(@open, reach.weights))
}

pub spec fn Canvas.has_offered(self, reach: Layer, was: Canvas) -> Bool {
  opaque

  @open.size == was.open.size and every cell in 0..@open.size {
    part = portion(was.open[cell], reach.weights.get(cell) else 0)
    @open[cell] == was.open[cell] - part and every material: Size {
      weight_of(@layers, material, cell)
        == weight_of(was.layers, material, cell) + if material == reach.material { part } else { 0 }
    }
  }
}

simd fn portions(amounts: [u8], fractions: [u8]) -> List<u8> {
  require fractions.size == amounts.size
  claim result.size == amounts.size
  claim every cell, part in result { part == portion(amounts[cell], fractions[cell]) }

  var parts = copy amounts
  for cell in 0..parts.size {
    parts[cell] = u8(patch.scaled(u16(parts[cell]), u16(fractions[cell])))
  }

  parts
}

// Gives all that's still open to `ground`. Returns the materials that have weight, in order.
pub fn Canvas.finish(take self, ground: Size) -> List<Layer> {
  claim is_complete(result, old @cells())
  claim is_in_order(result)
  claim every layer in result {
    layer.material == ground or has_material(old @layers, layer.material)
  }

  claim every cell in 0..old @cells() {
    every material: Size {
      weight_of(result, material, cell)
        == weight_of(old @layers, material, cell)
          + if material == ground { (old @open)[cell] } else { 0 }
    }
  }

  @add(ground, copy @open)
  var layers = take @layers
  layers.sort_by(layer => layer.material)
  layers
}

fn Canvas.add(edit self, material: Size, take shares: List<u8>) {
  require shares.size == @open.size
  claim @open.size == shares.size
  claim every cell in 0..shares.size { @open[cell] == (old @open)[cell] - shares[cell] }
  claim every layer in @layers {
    layer.material == material or has_material(old @layers, layer.material)
  }

  claim every cell in 0..shares.size {
    every each: Size {
      weight_of(@layers, each, cell)
        == weight_of(old @layers, each, cell) + if each == material { shares[cell] } else { 0 }
    }
  }

  if find_paint(shares) is none { return }
  subtract(edit @open, shares)
  if @layers.find_where(layer => layer.material == material) is some(at) {
    increase(edit @layers[at].weights, shares)
  } else {
    @layers.push(Layer { material, weights: shares })
  }
}

simd fn subtract(edit weights: [u8], shares: [u8]) {
  require shares.size == weights.size
  claim every cell in 0..weights.size { weights[cell] == (old weights)[cell] - shares[cell] }

  for cell in 0..weights.size { weights[cell] -= shares[cell] }
}

simd fn increase(edit weights: [u8], shares: [u8]) {
  require shares.size == weights.size
  claim every cell in 0..weights.size { weights[cell] == (old weights)[cell] + shares[cell] }

  for cell in 0..weights.size { weights[cell] += shares[cell] }
}

// Returns where the first weight that isn't 0 is.
pub simd fn find_paint(weights: [u8]) -> Size? {
  claim if result is none { weights.all(weight => weight == 0) }

  var at: Size = 0
  while at + 64 <= weights.size {
    var run = [u8(0); 64]
    for k in 0..64 { run[k] = weights[at + k] }
    painted = masks.bitmask_x64(k => run[k] != 0)
    if painted != 0 { return at + masks.first_set_bit(painted) }
    at += 64
  }

  at + try weights[at..].find_where(weight => weight != 0)
}

// It adds a piece at a time, so that the lanes can be narrow.
pub simd fn total(weights: [u8]) -> Size {
  claim result == weights.sum()

  var sum: Size = 0, done: Size = 0
  while done < weights.size {
    end = min(done + (1 << 20), weights.size)
    var piece_sum: u32 = 0
    for at in done..end {
      invariant sum + piece_sum == weights[..at].sum()

      piece_sum += weights[at]
    }

    (sum, done) = (sum + piece_sum, end)
  }

  sum
}
