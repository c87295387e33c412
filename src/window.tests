type Few = Int where 1 <= it <= 150

test "splitting a row of tiles keeps each one in order, with its strokes and limit" (
  paint: List<u8>,
  tile_size: Few,
  max_width: Few,
) {
  row = paint + [1]
  limits = List<Limit>.filled_by(row.size.ceil_div(tile_size), number => number + 1)
  var whole = Window(Region { x: 0, y: 7, width: row.size, height: 1 }, tile_size, limits)
  whole.add_stroke_row(3, 7, row)

  var x = 0
  for window in whole.split(max_width) {
    expect window.area.width <= max(max_width, tile_size)
    for number in 0..window.dabs.size {
      weights = copy row[x..].first_items(tile_size)
      expect window.tile(number) == Region { x, y: 7, width: weights.size, height: 1 }
      expect window.strokes(number)
        == [Layer { material: 3, weights }].filter(layer => layer.weights.max() != 0)
      expect window.limits[number] == limits[x / tile_size]
      x += weights.size
    }
  }

  expect x == row.size
}
