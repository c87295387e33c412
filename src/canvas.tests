fn one_cell(strokes: [u8]) -> Canvas {
  var canvas = Canvas.new(1)
  canvas.lay_strokes(List.filled_by(strokes.size, m => Layer {
    material: m,
    weights: [strokes[m]],
  }))

  canvas
}

fn weights_of(layers: [Layer]) -> List<(Size, u8)> {
  layers.map(layer => (layer.material, layer.weights[0]))
}

test "the ground takes a cell that nothing paints" {
  expect weights_of(one_cell([]).finish(3)) == [(3, 255)]
}

test "a rule takes its part of what the paint above it left open" {
  var canvas = one_cell([55])
  expect canvas.lay_rule(2, [128]) == 100
  expect canvas.lay_rule(0, [51]) == 20
  expect weights_of(canvas.finish(1)) == [(0, 75), (1, 80), (2, 100)]
}

test "a rule under solid paint gets nothing" {
  var canvas = one_cell([255])
  expect canvas.lay_rule(1, [255]) == 0
  expect weights_of(canvas.finish(2)) == [(0, 255)]
}

test "strokes that fit keep their exact weights" {
  expect weights_of(one_cell([100, 1, 154]).finish(9)) == [(0, 100), (1, 1), (2, 154)]
}

test "strokes that don't fit are scaled down in proportion" {
  expect weights_of(one_cell([255, 255, 255]).finish(9)) == [(0, 85), (1, 85), (2, 85)]
  expect weights_of(one_cell([200, 100]).finish(9)) == [(0, 170), (1, 85)]
}

test "a crowded cell doesn't disturb its neighbor" {
  var canvas = Canvas.new(2)
  canvas.lay_strokes([
    Layer { material: 0, weights: [200, 7] },
    Layer { material: 1, weights: [100, 9] },
  ])

  expect canvas.finish(2).map(layer => layer.weights) == [[170, 7], [85, 9], [0, 239]]
}

test "a cell adds up to 255, and crowded strokes leave the rules none of it" (
  strokes: List<u8>,
  covers: List<u8>,
) {
  var canvas = one_cell(strokes)
  for cover in covers { _ = canvas.lay_rule(strokes.size, [cover]) }
  weights = weights_of(canvas.finish(strokes.size + 1))
  expect weights.sum(((_, weight)) => Int(weight)) == 255

  by_hand = weights.filter(((material, _)) => material < strokes.size)
  expect by_hand.sum(((_, weight)) => Int(weight)) == min(strokes.sum(each => Int(each)), 255)
  expect by_hand.all(((material, weight)) => weight <= strokes[material])
}
