import random

type Side = Int where 1 <= it <= 14

const materials: List<Material> = [
  Material { name: "red", color: [255, 10, 0] },
  Material { name: "blue", color: [0, 90, 255] },
]

// `reds` has the first material's weight in each cell, and the second has the rest. A strip has
// three tiles.
fn draw(reds: [u8], frame: Frame, tile_size: Size) -> List<u8> {
  var pixels = List<u8>(), preview = Preview(frame)
  var strip = Strip(frame)
  for y in 0..frame.height by tile_size {
    height = min(tile_size, frame.height - y)
    for x in 0..frame.width by tile_size {
      width = min(tile_size, frame.width - x)
      weights =
        List.filled_by(width * height, at => reds[(y + at / width) * frame.width + x + at % width])
      layers = [
        Layer { material: 0, weights },
        Layer { material: 1, weights: weights.map(red => 255 - red) },
      ]
      region = Region { x, y, width, height }
      if x % (3 * tile_size) == 0 {
        strip.start(Region { ..region, width: min(3 * tile_size, frame.width - x) })
      }

      strip.add_tile(region, layers, materials)
      if x + width == strip.area.x + strip.area.width {
        preview.append(strip.finish(), row => pixels.extend(row))
      }
    }
  }

  pixels
}

test "a small world has a pixel for each cell" {
  expect draw([255, 0, 51], Frame(3, 1, 100), 2) == [255, 10, 0, 0, 90, 255, 51, 74, 204]
}

test "a pixel is the average of its cells, however the tiles cut them" (
  width: Side,
  height: Side,
  max_side: Side,
  tile_size: Side,
  seed: u32,
) {
  var rng = random.new(seed), expected = List<u8>()
  reds = List.filled_by(width * height, _ => u8(rng.below(256)))
  frame = Frame(width, height, max_side)
  for top in 0..height by frame.step {
    for left in 0..width by frame.step {
      var square = List<Int>()
      for y in top..min(top + frame.step, height) {
        for x in left..min(left + frame.step, width) { square.push(reds[y * width + x]) }
      }

      for channel in 0..3 {
        sum = square.sum(
          red => red * materials[0].color[channel] + (255 - red) * materials[1].color[channel]
        )
        expected.push(u8((2 * sum + 255 * square.size) / (510 * square.size)))
      }
    }
  }

  expect draw(reds, frame, tile_size) == expected
  expect expected.size <= 3 * max_side * max_side
}

test "a pixel may be wider than a vector, and taller than the rows that are added at once" {
  (width, height) = each((70, 3), (1, 600))
  reds = List.filled_by(width * height, at => if at < width * height / 2 { u8(255) } else { 0 })
  expect draw(reds, Frame(width, height, 1), each(40, 600)) == [128, 50, 128]
}
