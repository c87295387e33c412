// Makes up rule files and ground. Few values are used, so that ties, solid cover and crowded tiles
// come up often.
import random { Rng }
import ./blend { Cut, Neighbor }
import ./canvas { Layer }
import ./plain { Terrain }
import ./region { Region }

pub const material_count = 5

fn one_of(edit rng: Rng, choices: [Int]) -> Int { choices[rng.below(choices.size)] }

// The file has two grids, a and b, and the materials m0 to m4.
pub fn any_rule_file(edit rng: Rng) -> Text {
  var text = "grid a 0 100\ngrid b -50.5 {50 + rng.below(30)}\nseed {rng.below(9)}\n"
  text += "noise n size {4 + rng.below(20)} octaves {1 + rng.below(3)}\nnoise o size 1\n"
  for m in 0..material_count { text += "material m{m} #{rng.below(1 << 24).hex(6)}\n" }
  var names = List.filled_by(material_count, m => "m{m}")
  rng.shuffle(edit names)
  text += "base {names[..one_of(edit rng, [1, 1, 1, 2, 3, material_count])].join(" else ")}\n"
  for r in 0..rng.below(7) {
    text += "rule r{r} paints m{rng.below(material_count)}"
    text += " strength {one_of(edit rng, [100, 100, 100, 60, 30, 1, 0, rng.below(100)])}\n"
    for _ in 0..rng.below(3) {
      text += "where {["a", "a", "b", "n", "o"][rng.below(5)]} {["above", "below"][rng.below(2)]}"
      text += " {rng.below(120) - 20}{["", ".5", ".000001"][rng.below(3)]}"
      text += [
        "", " fade 0", " fade 0.005", " fade 1", " fade 20", " fade 100", " fade 0.001",
        " fade 0.39",
      ][rng.below(8)]
      if rng.below(2) == 0 {
        text += " wobble {["0", "0.7", "3", "25", "100"][rng.below(5)]} by {["n", "o"][rng.below(2)]}"
      }

      text += "\n"
    }
  }

  text
}

// Returns `limit` lines, and each tile's limit by its row and column. The areas come in any order,
// and may overlap or lie outside the world.
pub fn any_limits(edit rng: Rng, columns: Size, rows: Size) -> (Text, List<List<Int>>) {
  usual = 1 + rng.below(4)
  var text = "limit {usual}\n", limits = List.filled(rows, List.filled(columns, usual))
  for _ in 0..rng.below(9) {
    (limit, left, top) = (1 + rng.below(4), rng.below(columns + 2), rng.below(rows + 1))
    right = left + one_of(edit rng, [0, 1, rng.below(columns), 1 << 31])
    bottom = top + one_of(edit rng, [0, 1, rng.below(rows), 1 << 31])
    text += "limit {limit} from {left} {top} to {right} {bottom}\n"
    for row in top..min(bottom + 1, rows) {
      for column in left..min(right + 1, columns) { limits[row][column] = limit }
    }
  }

  (text, limits)
}

// The samples may span a narrow range, so that a tile can lie on one side of an edge.
pub fn any_samples(edit rng: Rng, cells: Size) -> List<u16> {
  spread = one_of(edit rng, [1, 3000, 65536, 65536])
  low = rng.below(65537 - spread)
  List.filled_by(cells, _ => u16(low + rng.below(spread)))
}

pub fn any_strokes(edit rng: Rng, cells: Size) -> List<Layer> {
  var strokes = List<Layer>()
  chance = rng.below(4)
  for material in 0..material_count {
    if rng.below(5) >= chance { continue }
    rarity = one_of(edit rng, [1, 4, 40])
    strongest = one_of(edit rng, [1, 50, 255])
    weights = List.filled_by(cells, _ => {
      if rng.below(rarity) > 0 {
        u8(0)
      } else {
        u8(one_of(edit rng, [strongest, rng.below(strongest)]))
      }
    })

    strokes.push(Layer { material, weights })
  }

  strokes
}

// A tilted plane with a little roughness, so that an edge crosses only some of a tile's blocks.
pub fn any_hillside(edit rng: Rng, region: Region) -> List<u16> {
  (middle, roughness) = (rng.below(65536), one_of(edit rng, [1, 300, 3000]))
  (rise_x, rise_y) = (rng.below(80_000) - 40_000, rng.below(80_000) - 40_000)
  List.filled_by(region.cells(), cell => {
    across = rise_x * (cell % region.width) / region.width
    down = rise_y * (cell / region.width) / region.height
    u16((middle + across + down + rng.below(roughness)).clamp(0, 65535))
  })
}

pub fn any_ground(edit rng: Rng) -> Terrain {
  (width, height) = (1 + rng.below(40), 1 + rng.below(4))
  region = Region { x: rng.below(20_000), y: rng.below(20_000), width, height }
  grids = List.filled_by(2, _ => any_samples(edit rng, region.cells()))
  Terrain { region, limit: 1 + rng.below(4), grids, strokes: any_strokes(edit rng, region.cells()) }
}

// It has several blocks, and most shapes have several patches too.
pub fn any_large_ground(edit rng: Rng, grid_count: Size) -> Terrain {
  (width, height) = [(64, 16), (97, 9), (130, 3), (33, 24), (5, 131), (32, 8)][rng.below(6)]
  region = Region { x: rng.below(20_000), y: rng.below(20_000), width, height }
  grids = List.filled_by(grid_count, _ => any_hillside(edit rng, region))
  Terrain { region, limit: 1 + rng.below(4), grids, strokes: any_strokes(edit rng, region.cells()) }
}

// Returns a `blend` line for tiles of that size. The blend may be 0, or as wide as a tile.
pub fn any_blend(edit rng: Rng, tile_size: Size) -> Text {
  "blend {one_of(edit rng, [1, tile_size, rng.below(tile_size + 1), rng.below(tile_size + 1)])}\n"
}

// Returns more lines for a rule file, or often none: `keep` lines in any order, and faint rules
// that crowd the tiles, since a mark seldom matters otherwise.
pub fn any_marks(edit rng: Rng, rule_file: Str) -> Text {
  if rng.below(2) == 0 { return "" }
  var names = List.filled_by(material_count, m => "m{m}"), text = ""
  rng.shuffle(edit names)
  for number, name in names[rng.below(3)..] {
    text += "rule r{rule_file.count("rule ") + number} paints {name} strength {1 + rng.below(3)}\n"
  }

  rng.shuffle(edit names)
  for name in names[..one_of(edit rng, [1, 2, 2, 3, 4])] { text += "keep {name}\n" }
  text
}

// Some of the eight tiles around a region, each of which keeps a material and dropped another.
pub fn any_neighbors(edit rng: Rng, region: Region) -> List<Neighbor> {
  var neighbors = List<Neighbor>()
  chance = 1 + rng.below(8)
  for place in [0, 1, 2, 3, 5, 6, 7, 8] {
    x = region.x + (place % 3 - 1) * region.width
    y = region.y + (place / 3 - 1) * region.height
    if x < 0 or y < 0 or rng.below(8) >= chance { continue }
    var materials = List<Size>.filled_by(material_count, m => m)
    rng.shuffle(edit materials)
    kept = 1 + rng.below(material_count - 1)
    cut = Cut {
      kept: materials[..kept].sorted(),
      dropped: materials[kept..].first_items(1 + rng.below(3)).sorted(),
    }

    neighbors.push(Neighbor { region: Region { ..region, x, y }, cut })
  }

  neighbors
}
