import system { FakeDisk }
import ./canvas { Layer }

with Fs, Disk, FileInfo, FileControl = FakeDisk.new()

type Few = Int where 1 <= it <= 12

test "every tile comes once and in order, with all its strokes" (
  width: Few,
  height: Few,
  tile_size: Few,
  max_width: Few,
) {
  picture = concat(["P5 {width} {height} 255\n", List.filled_by(width * height, at => u8(at + 1))])
  Fs.files["w/rules.txt"] = "tile {tile_size}\ngrid g 0 1\nmaterial m #000000\nbase m".bytes
  Fs.files["w/g.pgm"] = picture
  Fs.files["w/strokes/m.pgm"] = picture
  world = World.open("w")

  var feed = Feed(world, max_width), found = List<(Region, List<Layer>)>()
  while feed.next(world) is some(window) {
    for number in 0..window.dabs.size { found.push((window.tile(number), window.strokes(number))) }
  }

  var expected = List<(Region, List<Layer>)>()
  for y in 0..height by tile_size {
    for x in 0..width by tile_size {
      tile = Region { x, y, width: min(tile_size, width - x), height: min(tile_size, height - y) }
      weights = List.filled_by(
        tile.cells(),
        at => u8((y + at / tile.width) * width + x + at % tile.width + 1),
      )
      expected.push((tile, [Layer { material: 0, weights }]))
    }
  }

  expect found == expected
}
