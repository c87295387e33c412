fn one_cell(strokes: [u8]) -> Canvas {
  Canvas(1, List.filled_by(strokes.size, m => Layer { material: m, weights: [strokes[m]] }))
}

fn weights_of(layers: [Layer]) -> List<(Size, u8)> {
  layers.map(layer => (layer.material, layer.weights[0]))
}

test "the ground takes a cell that nothing paints" {
  expect weights_of(one_cell([]).finish(3)) == [(3, 255)]
}

test "a layer comes out of what the strokes left open" {
  var canvas = one_cell([55])
  canvas.lay([Layer { material: 2, weights: [100] }, Layer { material: 0, weights: [20] }])
  canvas.lay([Layer { material: 3, weights: [0] }])
  expect weights_of(canvas.finish(1)) == [(0, 75), (1, 80), (2, 100)]
}

test "strokes that fit keep their exact weights" {
  expect weights_of(one_cell([100, 1, 154]).finish(9)) == [(0, 100), (1, 1), (2, 154)]
}

test "strokes that don't fit are scaled down in proportion" {
  expect weights_of(one_cell([255, 255, 255]).finish(9)) == [(0, 85), (1, 85), (2, 85)]
  expect weights_of(one_cell([200, 100]).finish(9)) == [(0, 170), (1, 85)]
}

test "a crowded cell doesn't disturb its neighbor" {
  canvas =
    Canvas(2, [Layer { material: 0, weights: [200, 7] }, Layer { material: 1, weights: [100, 9] }])

  expect canvas.finish(2).map(layer => layer.weights) == [[170, 7], [85, 9], [0, 239]]
}

test "a crowded cell is found anywhere among full ones" {
  at = each(0, 63, 64, 191, 199)
  var strokes = List.filled_by(3, material => Layer { material, weights: List.filled(200, u8(85)) })
  expect crowded_cells(strokes, 200) == []
  strokes[each(0, 2)].weights[at] = 86
  expect crowded_cells(strokes, 200) == [CrowdedCell { cell: at, unlaid: 256 }]
}

test "a cell adds up to 255, and crowded strokes leave the ground none of it" (strokes: List<u8>) {
  weights = weights_of(one_cell(strokes).finish(strokes.size))
  expect weights.sum(((_, weight)) => Int(weight)) == 255

  by_hand = weights.filter(((material, _)) => material < strokes.size)
  expect by_hand.sum(((_, weight)) => Int(weight)) == min(strokes.sum(each => Int(each)), 255)
  expect by_hand.all(((material, weight)) => weight <= strokes[material])
}

test "a long layer's total and first paint are found" {
  var weights = List.filled(each(63, 64, 8192, 20_001), u8(255))
  expect total(weights) == 255 * weights.size
  weights.fill(0)
  expect find_paint(weights) is none
  at = each(0, weights.size / 2, weights.size - 1)
  weights[at] = 1
  expect find_paint(weights) == at
}
