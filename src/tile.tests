import random
import ./blend { Cut }
import ./conflict { Overlap }
import ./generated {
  any_blend, any_ground, any_large_ground, any_marks, any_neighbors, any_rule_file,
}
import ./plain { Terrain }
import ./plain_rules
import ./rule_file

const grass = 0
const rock = 1
const sand = 2
const snow = 3

const hills = """
  grid height 0 65535
  material grass #00ff00
  material rock #808080
  material sand #ffff00
  material snow #ffffff
  base grass
  rule beach paints sand
    where height below 10
  rule crags paints rock
    where height above 100
  rule caps paints snow
    where height above 200 fade 20

  """

fn with_rows<T: Owned>(terrain: Terrain, use: fn(Ground) -> T) -> T {
  Terrain { region, limit, grids, strokes, neighbors } = terrain
  rows = grids.map(samples => Rows {
    area: region,
    depth: :sixteen_bit,
    bytes: samples.flat_map(sample => sample.be_bytes().list()),
  })

  use(Ground { region, limit, grids: rows, strokes, neighbors })
}

fn Painter.paint_terrain(edit self, terrain: Terrain) -> Tile {
  with_rows(terrain, ground => @paint(ground, () => {}))
}

// Paints one row of cells, which starts at 10, 20.
fn paint_row(
  heights: [u16],
  limit: Limit,
  strokes: [Layer] = [],
  more_rules: Str = "",
  base: Str = "grass",
  neighbors: [Neighbor] = [],
) -> Tile {
  region = Region { x: 10, y: 20, width: heights.size, height: 1 }
  var painter = Painter(rule_file.parse(hills.replace("base grass", "base {base}") + more_rules))
  painter.paint_terrain(Terrain {
    region,
    limit,
    grids: [copy heights],
    strokes: copy strokes,
    neighbors: copy neighbors,
  })
}

fn layer(material: Size, take weights: List<u8>) -> Layer { Layer { material, weights } }

// Layering

test "later rules go over earlier ones, and strokes over them all" {
  expect paint_row([0, 50, 150, 200, 300], 4, [layer(sand, [0, 0, 0, 0, 55])]) == Tile {
    limit: 4,
    layers: [
      layer(grass, [0, 255, 0, 0, 0]),
      layer(rock, [0, 0, 255, 127, 0]),
      layer(sand, [255, 0, 0, 0, 55]),
      layer(snow, [0, 0, 0, 128, 200]),
    ],
    fates: [:shown, :shown, :shown],
    dropped: [],
    conflicts: [],
    seams: [],
  }
}

test "a rule takes its part of what the paint above it left open" {
  washes = "rule lower paints sand strength 20\nrule upper paints rock strength 50"
  expect paint_row([50, 50], 4, [layer(sand, [55, 255])], washes).layers
    == [layer(grass, [80, 0]), layer(rock, [100, 0]), layer(sand, [75, 255])]
}

test "a rule may never match, or be covered by a rule or a stroke" {
  expect paint_row([0, 300], 4, [layer(grass, [255, 0])]).fates == [:covered, :covered, :shown]
  expect paint_row([50], 4, more_rules: "rule off paints rock strength 0").fates
    .all(fate => fate is :unmatched)
}

// Choosing the materials

test "what a dropped material covered shows through" {
  tile = paint_row([50, 50, 150, 150, 300], 2)
  expect tile.layers == [layer(grass, [255, 255, 0, 0, 0]), layer(rock, [0, 0, 255, 255, 255])]
  expect tile.dropped == [snow] and tile.fates == [:unmatched, :shown, :dropped]
  expect tile.conflicts == []
}

test "a faint stroke survives at the cost of an automatic material" {
  tile = paint_row([50, 50, 150], 2, [layer(snow, [0, 1, 0])])
  expect tile.layers == [layer(grass, [255, 254, 255]), layer(snow, [0, 1, 0])]
  expect tile.dropped == [rock] and tile.conflicts == []
}

test "a stroke that an overlap thins to nothing still takes a slot" {
  strokes = [layer(rock, [255, 0, 0]), layer(sand, [255, 0, 0]), layer(snow, [1, 0, 0])]
  tile = paint_row([50, 50, 150], 3, strokes)
  expect tile.layers.map(each => each.material) == [rock, sand] and tile.dropped == [grass]
  expect tile.conflicts.has(:overlap(Overlap {
    cells: 1,
    x: 10,
    y: 20,
    materials: [rock, sand, snow],
  }))
}

test "a thin marked material survives at the cost of an unmarked one" {
  tile = paint_row([0, 50, 50, 50, 150, 150], 2, more_rules: "keep sand")
  expect tile.layers
    == [layer(grass, [0, 255, 255, 255, 255, 255]), layer(sand, [255, 0, 0, 0, 0, 0])]
  expect tile.dropped == [rock] and tile.fates == [:shown, :dropped, :unmatched]
}

test "a marked material gives way to a stroke, and dropping it is no conflict" {
  tile = paint_row([0, 0, 50], 2, [layer(grass, [0, 0, 1]), layer(snow, [0, 0, 1])], "keep sand")
  expect tile.layers == [layer(grass, [255, 255, 254]), layer(snow, [0, 0, 1])]
  expect tile.dropped == [sand] and tile.conflicts == []
}

test "a mark earns no slot for a material that only a dropped one hides" {
  tile = paint_row([50, 50, 300], 1, more_rules: "keep rock")
  expect tile.layers == [layer(grass, [255, 255, 255])] and tile.dropped == [snow]
}

// Bare ground

test "with no stand-in, the most-used material fills the bare ground of a dropped base" {
  tile = paint_row([50, 0, 0, 150, 150, 150], 2)
  expect tile.layers
    == [layer(rock, [255, 0, 0, 255, 255, 255]), layer(sand, [0, 255, 255, 0, 0, 0])]
  expect tile.dropped == [grass]
}

test "the first stand-in that a tile keeps fills its bare ground, ahead of a more-used material" {
  tile = paint_row([50, 0, 0, 150, 150, 150], 2, base: "grass else snow else sand else rock")
  expect tile.layers
    == [layer(rock, [0, 0, 0, 255, 255, 255]), layer(sand, [255, 255, 255, 0, 0, 0])]
  expect tile.dropped == [grass]
}

test "a stand-in changes nothing if the tile keeps the base, or doesn't keep the stand-in" {
  (limit, base) = each((3, "grass else sand"), (2, "grass else snow"))
  heights: List<u16> = [50, 0, 0, 150, 150, 150]
  expect paint_row(heights, limit, base: base) == paint_row(heights, limit)
}

// Conflicts in which hand paint is lost

test "too many hand-painted materials are a conflict" {
  tile = paint_row([50, 50, 50], 2, [
    layer(grass, [9, 0, 0]),
    layer(rock, [0, 8, 0]),
    layer(snow, [0, 0, 10]),
  ])
  expect tile.layers == [layer(grass, [255, 255, 245]), layer(snow, [0, 0, 10])]
  expect tile.conflicts == [:stroke_dropped(rock)]
}

test "strokes that add up to more than 255 are a conflict" {
  strokes = [layer(rock, [155, 200, 156]), layer(sand, [100, 100, 100]), layer(snow, [0, 0, 0])]
  expect paint_row([50, 50, 50], 4, strokes).conflicts
    == [:overlap(Overlap { cells: 2, x: 11, y: 20, materials: [rock, sand] })]
}

// Takeovers

test "a stroke that has to fill the whole tile is a conflict" {
  tile = paint_row([50, 50], 1, [layer(sand, [0, 200])])
  expect tile.layers == [layer(sand, [255, 255])] and tile.conflicts == [:stroke_takeover(sand)]
  expect paint_row([50, 50], 1, [layer(sand, [255, 255])]).conflicts == []
}

test "a stroke that fills a tile is a conflict unless the rules use its material most" {
  dab = [layer(rock, [9, 0, 0])]
  expect paint_row([50, 50, 150], 1, dab).conflicts == [:stroke_takeover(rock)]
  expect paint_row([50, 150, 150], 1, dab).conflicts == []
}

test "a stroke that fills a tile in place of a rule's material is a conflict, with no base in use" {
  expect paint_row([300, 300, 0], 1, [layer(sand, [9, 0, 0])]).conflicts == [:stroke_takeover(sand)]
}

test "a hand-painted base fills the tile with no conflict" {
  tile = paint_row([300, 300], 1, [layer(grass, [9, 0])])
  expect tile.layers == [layer(grass, [255, 255])] and tile.dropped == [snow]
  expect tile.conflicts == []
}

test "a hand-painted stand-in fills the tile with no conflict" {
  tile = paint_row([50, 50], 1, [layer(sand, [0, 200])], base: "grass else sand")
  expect tile.layers == [layer(sand, [255, 255])] and tile.conflicts == []
}

test "where a mark costs a tile its base, a lesser-used material that fills it is a conflict" {
  dab = [layer(rock, [0, 9, 0, 0, 0, 0])]
  paved = paint_row([0, 50, 50, 50, 50, 50], 2, dab, "keep sand")
  expect paved.layers == [dab[0], layer(sand, [255, 246, 255, 255, 255, 255])]
  expect paved.dropped == [grass] and paved.conflicts == [:mark_takeover(sand)]

  rocky = paint_row([0, 150, 150, 50, 50, 50], 2, dab, "keep sand")
  expect rocky.layers
    == [layer(rock, [0, 255, 255, 255, 255, 255]), layer(sand, [255, 0, 0, 0, 0, 0])]
  expect rocky.dropped == [grass] and rocky.conflicts == [:mark_takeover(rock)]
}

test "a marked stand-in that fills a tile is no conflict, however little it's used" {
  tile = paint_row([0, 50, 50], 1, more_rules: "keep sand", base: "grass else sand")
  expect tile.layers == [layer(sand, [255, 255, 255])] and tile.conflicts == []
}

test "a mark's takeover is listed after an overlap" {
  strokes = [layer(rock, [200, 0, 0, 0]), layer(snow, [200, 0, 0, 0])]
  expect paint_row([50, 0, 50, 50], 3, strokes, "keep sand").conflicts
    == [:overlap(Overlap { cells: 1, x: 10, y: 20, materials: [rock, snow] }), :mark_takeover(sand)]
}

// Blending

// The cut-down tile to the right of a row of four cells.
fn next_door(take kept: List<Size>, take dropped: List<Size>) -> List<Neighbor> {
  [Neighbor { region: Region { x: 14, y: 20, width: 4, height: 1 }, cut: Cut { kept, dropped } }]
}

test "a rule fades towards a tile that dropped its material, and what's beneath shows through" {
  neighbors = next_door([rock], [snow])
  expect paint_row([150, 300, 300, 300], 4, more_rules: "blend 4", neighbors: neighbors).layers
    == [layer(rock, [255, 127, 191, 255]), layer(snow, [0, 128, 64, 0])]
}

test "a rule doesn't fade towards a tile that never used its material, and strokes never fade" {
  tile = paint_row(
    [50, 300, 300, 300],
    4,
    [layer(sand, [0, 0, 0, 55])],
    "blend 4",
    neighbors: next_door([grass], [sand]),
  )
  expect tile.layers
    == [layer(grass, [255, 0, 0, 0]), layer(sand, [0, 0, 0, 55]), layer(snow, [0, 255, 255, 200])]
}

test "a rule that only matches beside a tile that dropped its material is faded out" {
  tile = paint_row([50, 50, 50, 0], 4, more_rules: "blend 1", neighbors: next_door([grass], [sand]))
  expect tile.layers == [layer(grass, [255, 255, 255, 255])] and tile.dropped == []
  expect tile.fates == [:faded, :unmatched, :unmatched]
}

test "the base fades into its stand-in, towards a cut-down tile that doesn't keep it" {
  neighbors = next_door([rock], [each(grass, snow)])
  tile = paint_row([150, 50, 50, 50], 4, [], "blend 4", "grass else sand else rock", neighbors)
  expect tile.layers == [layer(grass, [0, 128, 64, 0]), layer(rock, [255, 127, 191, 255])]
}

test "each stand-in takes its part of what's left, and the remainder goes back to the base" {
  tile =
    paint_row([150, 50, 50, 50], 4, [], "blend 4", "grass else rock", next_door([sand], [snow]))
  expect tile.layers == [layer(grass, [0, 191, 207, 255]), layer(rock, [255, 64, 48, 0])]
}

test "what a rule paints with the base isn't bare ground" {
  lawn = "blend 4\nrule lawn paints grass strength 20"
  tile = paint_row([150, 50, 50, 50], 4, [], lawn, "grass else rock", next_door([rock], [snow]))
  expect tile.layers == [layer(grass, [51, 153, 102, 51]), layer(rock, [204, 102, 153, 204])]
}

test "a seam only has the cells that touch, even if a wide blend leaves others no reach" {
  strokes = [layer(snow, [1, 2, 3, 4])]
  tile = paint_row(
    [50, 50, 50, 50],
    4,
    strokes,
    "tile 2000\nblend 2000",
    neighbors: next_door([grass], [snow]),
  )
  expect tile.seams == [Seam { material: snow, weight: 4, cells: 1 }]
}

test "hand paint that has to fill what blending leaves bare is a conflict" {
  (heights, dab) = ([u16(300); 4], [layer(rock, [9, 0, 0, 0])])
  expect paint_row(heights, 1, dab).conflicts == []
  expect paint_row(heights, 1, dab, "blend 1", neighbors: next_door([grass], [rock])).conflicts
    == [:stroke_takeover(rock)]
}

test "a marked material that has to fill what blending leaves bare is a conflict" {
  (heights, lines) = ([u16(150), 300, 300, 300], "keep rock\nblend 1")
  expect paint_row(heights, 1, [], lines).conflicts == []
  expect paint_row(heights, 1, [], lines, neighbors: next_door([grass], [rock])).conflicts
    == [:mark_takeover(rock)]
}

// Generated tiles

fn any_tile(seed: u32, is_blended: Bool) -> (Text, Terrain, Tile) {
  var rng = random.new(seed)
  var rules = any_rule_file(edit rng), ground = any_ground(edit rng)
  if is_blended {
    rules += any_blend(edit rng, ground.region.width)
    ground.neighbors = any_neighbors(edit rng, ground.region)
  }

  rules += any_marks(edit rng, rules)
  var painter = Painter(rule_file.parse(rules))
  tile = painter.paint_terrain(ground)
  (rules, ground, tile)
}

fn Tile.weights_at(self, cell: Int, material_count: Size = generated.material_count) -> List<Int> {
  var weights = List.filled(material_count, 0)
  for each in @layers { weights[each.material] += each.weights[cell] }
  weights
}

fn expect_plain(rules: Str, ground: Terrain, tile: Tile) {
  recipe = plain_rules.read(rules)
  expected = plain.paint_tile(recipe, ground)
  expect List.filled_by(ground.region.cells(), cell => tile.weights_at(cell, recipe.materials.size))
    == expected.weights
  expect tile.fates.map(fate => fate is :shown) == expected.shown
  expect tile.fates.map(fate => fate is not :unmatched) == expected.matched
  expect tile.dropped.map(material => Int(material)) == expected.dropped
  expect tile.conflicts == expected.conflicts
  expect tile.seams == expected.seams
  for r, fate in tile.fates {
    is_lost = expected.shown_with_no_limit[r] and not expected.shown[r]
    is_kept = expected.kept.has(recipe.rules[r].material)
    expect (fate is :dropped) == (is_lost and not is_kept)
    expect (fate is :faded) == (is_lost and is_kept)
    if fate is :faded { expect ground.neighbors != [] }
  }
}

test "the SIMD painter matches the plain version" (seed: u32) {
  (rules, ground, tile) = any_tile(seed, each(false, true))
  expect_plain(rules, ground, tile)
}

test "a large tile matches the plain version, whatever was painted before it" (seed: u32) {
  var rng = random.new(seed)
  rules = any_rule_file(edit rng)
  var painter = Painter(rule_file.parse(rules))
  _ = painter.paint_terrain(any_large_ground(edit rng, 2))
  ground = any_large_ground(edit rng, 2)
  expect_plain(rules, ground, painter.paint_terrain(ground))
}

test "a large tile that's blended matches the plain version" (seed: u32) {
  var rng = random.new(seed)
  rules = any_rule_file(edit rng) + "tile 600\n" + any_blend(edit rng, [9, 70, 600][rng.below(3)])
  var ground = any_large_ground(edit rng, 2), painter = Painter(rule_file.parse(rules))
  ground.neighbors = any_neighbors(edit rng, ground.region)
  expect_plain(rules, ground, painter.paint_terrain(ground))
}

const studio_rules: Str = embed "../demo/studio_rules.txt"

test "a tile of four patches with the studio's rules matches the plain version" {
  set_time_limit(120s)
  var rng = random.new(each(1, 2))
  recipe = rule_file.parse(studio_rules)
  region = Region { x: 8000, y: 3000, width: 70, height: 66 }
  grids = recipe.grids.map(_ => generated.any_hillside(edit rng, region))
  ground = Terrain { region, limit: 4, grids, strokes: [] }
  var painter = Painter(recipe)
  expect_plain(studio_rules, ground, painter.paint_terrain(ground))
}

test "every cell adds up to 255, and the tile is within its limit" (seed: u32) {
  (_, ground, tile) = any_tile(seed, each(false, true))
  expect tile.layers.size <= ground.limit
  for cell in 0..ground.region.cells() { expect tile.weights_at(cell).sum() == 255 }
}

test "a tile is cut down as it was said to be beforehand, however it's blended" (seed: u32) {
  (rules, ground, tile) = any_tile(seed, true)
  var painter = Painter(rule_file.parse(rules))
  cut = with_rows(ground, each => painter.cut(each, () => {}))
  expect (cut?.dropped else []) == tile.dropped
  if cut is some(Cut { kept, .. }) {
    expect kept.size == ground.limit and tile.layers.all(each => kept.has(each.material))
  }
}

test "blending changes no cell that's far from every neighbor, nor what's dropped" (seed: u32) {
  (rules, ground, tile) = any_tile(seed, true)
  var painter = Painter(rule_file.parse(rules))
  alone = painter.paint_terrain(Terrain { ..ground, neighbors: [] })
  expect tile.dropped == alone.dropped
  for cell in 0..ground.region.cells() {
    gaps = ground.neighbors.map(each => plain.gap_at(ground.region, cell, each.region))
    if gaps.all(gap => gap >= painter.recipe.blend) {
      expect tile.weights_at(cell) == alone.weights_at(cell)
    }
  }
}

test "no hand paint is lost without a conflict that names its material" (seed: u32) {
  (_, ground, tile) = any_tile(seed, each(false, true))
  named = tile.conflicts.flat_map(conflict => match conflict {
    :overlap(overlap) => overlap.materials
    :stroke_dropped(material) => [material]
    :stroke_takeover(_) | :mark_takeover(_) => []
  })

  for stroke in ground.strokes {
    for cell, weight in stroke.weights {
      expect tile.weights_at(cell)[stroke.material] >= weight or named.has(stroke.material)
    }
  }
}

test "generated tiles often have marks that change what's dropped" {
  changed = List
    .filled_by(150, seed => any_tile(u32(seed), false))
    .count(((rules, ground, tile)) => {
      var painter = Painter(rule_file.parse(rules.cut_text("keep").0))
      painter.paint_terrain(ground).dropped != tile.dropped
    })

  expect changed >= 10
}

test "generated tiles reach every kind of conflict and fate" {
  tiles = List.filled_by(150, seed => any_tile(u32(seed), true).2)
  for fate in Fate.all { expect tiles.any(tile => tile.fates.has(fate)) }
  expect tiles.any(tile => tile.seams.size > 1)
  conflicts = tiles.flat_map(tile => tile.conflicts)
  expect conflicts.any(conflict => conflict is :overlap(_))
  expect conflicts.any(conflict => conflict is :stroke_dropped(_))
  expect conflicts.any(conflict => conflict is :stroke_takeover(_))
  expect conflicts.any(conflict => conflict is :mark_takeover(_))
}
