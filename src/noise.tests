import ./plain_noise { noise_at }
import ./region { Region }

type Extent = Int where 1 <= it <= 20

// Returns the patch's values, row by row.
fn render(pattern: Pattern, region: Patch) -> List<u16> {
  var noise = Noise(pattern), sheet = [blank_block; patch.block_count]
  noise.render(region, edit sheet)
  List.filled_by(region.cells(), cell => {
    (x, y) = (cell % region.width, cell / region.width)
    sheet[y / block_height * 2 + x / lanes][y % block_height][x % lanes]
  })
}

test "the SIMD noise matches the plain version anywhere in the world" (
  seed: u32,
  size: Spacing,
  octaves: u8,
  x: u32,
  y: u32,
  width: Extent,
  height: Extent,
) {
  // Large spacings are slow to set up, and have a test of their own.
  spacing = (size - 1) % 100 + 1
  pattern = Pattern { seed, spacing, octaves: Int(octaves) % spacing.bit_width() + 1 }
  expect render(pattern, Region { x, y, width, height }).map(value => Int(value))
    == List.filled_by(width * height, cell => noise_at(pattern, x + cell % width, y + cell / width))
}

test "the widest noise, with every octave, matches the plain version" {
  pattern = Pattern { seed: 5, spacing: 65536, octaves: 17 }
  values = render(pattern, Region { x: 65500, y: 9, width: 64, height: 1 })
  for x, value in values { expect value == noise_at(pattern, 65500 + x, 9) }
}

test "a whole patch matches the plain version, however fine the lattice" (x: u32, y: u32) {
  pattern = Pattern { seed: 7, spacing: each(1, 2, 3, 31, 63), octaves: 1 }
  values = render(pattern, Region { x, y, width: 64, height: 64 })
  for cell in 0..values.size by 21 {
    expect values[cell] == noise_at(pattern, x + cell % 64, y + cell / 64)
  }
}

fn sample(seed: u32, spacing: Spacing) -> List<u16> {
  render(Pattern { seed, spacing, octaves: 1 }, Region { x: 0, y: 0, width: 64, height: 64 })
}

test "the values are spread evenly, and differ with the seed" {
  for eighth in 0..8 {
    expect 430 < sample(1, 1).count(value => value / 8192 == eighth) < 600
  }

  expect sample(1, 8) != sample(2, 8)
}

test "neighboring cells have nearby values" {
  values = sample(3, 32)
  for cell in 0..63 * 64 {
    expect (Int(values[cell]) - values[cell + 64]).abs() <= 65536 * 3 / 2 / 32
    if cell % 64 < 63 {
      expect (Int(values[cell]) - values[cell + 1]).abs() <= 65536 * 3 / 2 / 32
    }
  }
}
