import ./plain

const square = Region { x: 4, y: 4, width: 4, height: 4 }

test "reach rises from the nearest tile, and a half rounds up" {
  row = Region { ..square, height: 1 }
  (left, right) = (Region { ..square, x: 0 }, Region { ..square, x: 8 })
  expect reach(row, [], 4) == [255, 255, 255, 255]
  expect reach(row, [right], 4) == [191, 128, 64, 0]
  expect reach(row, [left], 2) == [0, 128, 255, 255]
  expect reach(row, [left, right], 3) == [0, 85, 85, 0]
  expect reach(row, [left, right], 0) == [255, 255, 255, 255]
}

test "the gap to a corner is the greater of those across and down" {
  expect reach(square, [Region { ..square, x: 8, y: 0 }], 3).chunks(4).list()
    == [[255, 170, 85, 0], [255, 170, 85, 85], [255, 170, 170, 170], [255, 255, 255, 255]]
}

test "the widest blend doesn't overflow" {
  tile = Region { x: 0, y: 0, width: 3, height: 1 }
  expect reach(tile, [Region { ..tile, x: 1 << 31 }], u32.max_value()) == [127, 127, 127]
}

test "reach matches the plain version" (places: List<(u8, u8, u8, u8)>, blend: u8) {
  tile = Region { x: 100, y: 120, width: 37, height: 3 }
  others = places.map(((x, y, width, height)) => {
    Region { x, y, width: Int(width) + 1, height: Int(height) + 1 }
  })

  expect reach(tile, others, blend).map(weight => Int(weight))
    == List.filled_by(tile.cells(), cell => plain.reach_at(tile, cell, others, blend))
}
