// Generated worlds, painted by the command and by the plain version.
import random { Rng }
import server/scenarios
import ../blend { Cut, Neighbor }
import ../canvas { Layer }
import ../conflict { Conflict, Overlap }
import ../generated { any_blend, any_limits, any_marks, any_rule_file, any_samples, any_strokes }
import ../plain { PlainPainting, Terrain }
import ../plain_rules { PlainRecipe }
import ../region { Region }
import ./sketch { Layers, Sketch, Weights, on_machine, report, weights }

test "a whole world's weights, report and exit code match the plain version" (seed: u32)
    with scenarios {
  var rng = random.new(seed)
  (width, height, size) = (1 + rng.below(24), 1 + rng.below(12), 1 + rng.below(10))
  expect_as_predicted(any_world(edit rng, width, height, size))
}

test "a world that's wider than a window matches the plain version" with scenarios {
  var rng = random.new(each(1, 2))
  expect_as_predicted(any_world(edit rng, 4130, 2, 90))
}

test "a blended world matches the plain version" (seed: u32) with scenarios {
  set_time_limit(120s)
  var rng = random.new(seed)
  (width, height, size) = (1 + rng.below(18), 1 + rng.below(12), 1 + rng.below(7))
  blend_line = any_blend(edit rng, size)
  expect_as_predicted(any_world(edit rng, width, height, size, blend_line))
}

test "a world that blends from one window into the next matches the plain version" with scenarios {
  set_time_limit(120s)
  var rng = random.new(each(1, 2))
  expect_as_predicted(any_world(edit rng, 4130, 1, 90, "blend 70\n"))
}

fn expect_as_predicted(world: Generated) {
  expected = predict(world)
  on_machine(() => {
    result = world.sketch.paint()
    expect result.stderr == "" and result.exit_code == expected.exit_code
    expect result.stdout.ends_with(expected.summary_ending)
    expect weights() == expected.weights
    text = report()
    for r, shows in expected.is_shown { expect text.contains("r{r} (line") == (not shows) }
    expect text.ends_with(expected.report_ending)
  })
}

// Making up a world

// One world twice: as files for the command, and tile by tile for the plain version.
data Generated { sketch: Sketch, tile_size: Size, terrains: List<Terrain> }

fn any_world(
  edit rng: Rng,
  width: Size,
  height: Size,
  size: Size,
  blend_line: Str = "",
) -> Generated {
  (limit_lines, limits) = any_limits(edit rng, width.ceil_div(size), height.ceil_div(size))
  var rules = any_rule_file(edit rng) + blend_line + "tile {size}\n" + limit_lines
  a = any_samples(edit rng, width * height)
  b = any_samples(edit rng, width * height).map(sample => u8(sample / 256))
  strokes = any_strokes(edit rng, width * height)
  rules += any_marks(edit rng, rules)

  var sketch = Sketch { rules, width, height }
  sketch = sketch.with_picture("a", a.flat_map(sample => sample.be_bytes().list()))
  sketch = sketch.with_picture("b", b)
  for each in strokes {
    sketch = sketch.with_picture("strokes/m{each.material}", each.weights)
  }

  var terrains = List<Terrain>()
  for y in 0..height by size {
    for x in 0..width by size {
      region = Region { x, y, width: min(size, width - x), height: min(size, height - y) }
      terrains.push(Terrain {
        region,
        limit: limits[y / size][x / size],
        grids: [crop(a, width, region), crop(b, width, region).map(sample => u16(sample) * 257)],
        strokes: strokes.map(each => Layer { ..each, weights: crop(each.weights, width, region) }),
      })
    }
  }

  Generated { sketch, tile_size: size, terrains }
}

// Returns the part of a world's picture that's in a region.
fn crop<T: Copy>(cells: [T], width: Int, region: Region) -> List<T> {
  List.filled_by(region.cells(), at => {
    cells[(region.y + at / region.width) * width + region.x + at % region.width]
  })
}

// Predicting what the command makes of it

// `is_shown` has an entry for each rule.
data Prediction {
  exit_code: Int,
  summary_ending: Text,
  weights: Weights,
  is_shown: List<Bool>,
  report_ending: Text,
}

// `place` is how the report begins a line about the tile.
data Placed { place: Text, limit: Int, tile: PlainPainting }

fn predict(world: Generated) -> Prediction {
  recipe = plain_rules.read(world.sketch.rules)
  tiles = paint_plainly(recipe, world)
  (conflicts, seams) = (conflict_lines(tiles), seam_lines(tiles))
  is_blended = recipe.blend > 0
  Prediction {
    exit_code: Int(conflicts != []),
    summary_ending: ", {conflicts.size.with_noun("conflict", "conflicts")}"
      + if is_blended { ", {seams.size.with_noun("seam", "seams")} left\n" } else { "\n" },
    weights: Weights {
      width: world.sketch.width,
      height: world.sketch.height,
      tile_size: world.tile_size,
      materials: List.filled_by(generated.material_count, m => "m{m}"),
      tiles: tiles.map(each => layers_of(each.tile)),
    },
    is_shown: List.filled_by(recipe.rules.size, r => tiles.any(each => each.tile.shown[r])),
    report_ending: section("Conflicts", conflicts)
      + section("Tiles cut down to the limit", drop_lines(tiles))
      + if is_blended { section("Seams that blending left", seams) } else { "" },
  }
}

// Each tile blends towards every other that's cut down, however far away it is.
fn paint_plainly(recipe: PlainRecipe, world: Generated) -> List<Placed> {
  cut_down = if recipe.blend > 0 {
    world.terrains.filter_map(terrain => plain_cut(recipe, terrain))
  } else {
    []
  }

  world.terrains.map(terrain => {
    neighbors = cut_down.filter(other => other.region != terrain.region)
    Placed {
      place: "  tile {terrain.region.x / world.tile_size} {terrain.region.y / world.tile_size}",
      limit: terrain.limit,
      tile: plain.paint_tile(recipe, Terrain { ..terrain, neighbors }),
    }
  })
}

fn plain_cut(recipe: PlainRecipe, terrain: Terrain) -> Neighbor? {
  tile = plain.paint_tile(recipe, terrain)
  if tile.dropped == [] { return none }
  cut = Cut { kept: tile.kept.map(m => Size(m)), dropped: tile.dropped.map(m => Size(m)) }
  Neighbor { region: terrain.region, cut }
}

fn layers_of(tile: PlainPainting) -> Layers {
  List
    .filled_by(generated.material_count, m => ("m{m}", tile.weights.map(cell => u8(cell[m]))))
    .filter(layer => layer.1.any(weight => weight > 0))
}

fn section(title: Str, lines: [Text]) -> Text {
  "\n{title}\n{if lines.is_empty() { "  none\n" } else { lines.join("") }}"
}

fn conflict_lines(tiles: [Placed]) -> List<Text> {
  tiles.flat_map(each => each.tile.conflicts.map(conflict => "{each.place}: {wording(conflict)}\n"))
}

fn drop_lines(tiles: [Placed]) -> List<Text> {
  tiles.filter(each => each.tile.dropped != []).map(each => {
    names = each.tile.dropped.map(m => "m{m}").join(", ")
    "{each.place}: dropped {names} to fit a limit of {each.limit}\n"
  })
}

// The heaviest comes first, and equal ones go by their tile and then their material.
fn seam_lines(tiles: [Placed]) -> List<Text> {
  var seams = List<((Int, Int, Int), Text)>()
  for number, each in tiles {
    for seam in each.tile.seams {
      amount = "weight {seam.weight.with_commas()} in {seam.cells.with_noun("cell", "cells")}"
      rank = (-seam.weight, Int(number), Int(seam.material))
      seams.push((rank, "{each.place}: m{seam.material}, {amount}\n"))
    }
  }

  seams.sorted_by(seam => seam.0).map(seam => seam.1)
}

fn wording(conflict: Conflict) -> Text {
  match conflict {
    :overlap(Overlap { cells, x, y, materials }) =>
      "strokes of {materials.map(m => "m{m}").join(", ")} add up to more than 255 in "
        + "{cells.with_noun("cell", "cells")}, first at x {x} y {y}"
    :stroke_dropped(m) =>
      "too many materials are painted by hand, so the strokes of m{m} were dropped"
    :stroke_takeover(m) =>
      "hand-painted materials take every slot, so m{m} also fills the unpainted ground"
    :mark_takeover(m) => "a marked material takes a slot, so m{m} fills the unpainted ground"
  }
}
