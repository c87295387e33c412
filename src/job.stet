// Paints a whole world on all cores, a window of tiles at a time, and saves the results.
import cores
import io
import ./draft { Draft }
import ./feed { Feed }
import ./lookahead { Lookahead }
import ./region { Region }
import ./png { Encoder }
import ./preview { Frame, Preview, Strip }
import ./recipe { Place }
import ./report { Report }
import ./rows { Rows }
import ./tile { Ground, Painter }
import ./weights_file
import ./window { Window }
import ./world { World }

const max_preview_side = 2048
const max_window_width = 4096

type Progress { weights: Draft, picture: Draft, preview: Preview, png: Encoder, report: Report }
data Painted { weights: List<u8>, strip: Strip, report: Report }

// The files in `out` are always from one run. An earlier run's report and preview are only removed
// once the new weights are ready to take the place of the old, and the new report is saved last.
pub fn run(world: World, out: Path) -> Report {
  io.make_folders(out)
  _lock = io.lock("{out}/")

  // A draft can't take the place of a folder, even an empty one.
  if io.stat_no_follow("{out}/preview.png")?.kind == :folder { io.remove("{out}/preview.png") }
  weights_name = draft.follow_link(out, "{out}/weights.bin", "weights.bin")
  report = draft.with_draft(out, weights_name, :writable, (pending_weights, weights) => {
    draft.with_draft(out, "preview.png", :anything, (pending_picture, picture) => {
      report = draft.while_syncing([weights, picture], () => paint_world(world, weights, picture))
      weights.sync()
      picture.sync()
      world.check_unchanged()
      io.remove("{out}/report.txt")
      io.remove("{out}/preview.png")
      pending_weights.commit()
      pending_picture.commit()
      report
    })
  })

  io.save_with("{out}/report.txt", add => report.write(world.recipe, add))
  report
}

fn paint_world(world: World, take weights: Draft, picture: Draft) -> Report {
  frame = Frame(world.width, world.height, max_preview_side)
  weights.add(weights_file.header(world.recipe, world.width, world.height))
  start = Progress {
    weights,
    picture,
    preview: Preview(frame),
    png: Encoder(frame.columns(), frame.rows()),
    report: Report(world.recipe),
  }

  with Spares = Shelf {} {
    (progress, _) = cores.fold_stream(
      Feed(world, max_window_width),
      (edit feed) => feed.next(world),
      :in_order,
      start,
      (take window) => paint_window(world, frame, window),
      (edit progress, take painted) => progress.add(painted),
    )

    progress.report
  }
}

fn Progress.add(edit self, take painted: Painted) {
  @weights.add(painted.weights)
  @preview.append(painted.strip, row => @png.add_row(row))
  @picture.add(@png.take_output())
  @report.append(painted.report)
  Spares.put_buffer(take painted.weights)
}

fn paint_window(world: World, frame: Frame, window: Window) -> Painted {
  recipe = world.recipe
  var bench = Spares.take_bench() else Bench { painter: Painter(recipe) }
  world.read_grids(window.area, edit bench.grids)
  var painted = Painted {
    weights: Spares.take_buffer(),
    strip: Strip(frame, window.area),
    report: Report(recipe),
  }

  for number in 0..window.dabs.size {
    strokes = window.strokes(number)
    region = window.tile(number)
    place = Place { column: region.x / recipe.tile_size, row: region.y / recipe.tile_size }
    ground = Ground { region, limit: recipe.limit_at(place), grids: bench.grids, strokes }
    most_bytes = min(ground.limit, recipe.materials.size) * region.cells()
    next = Region { ..region, x: region.x + region.width }
    var ahead = Lookahead(next, painted.weights.size, most_bytes)
    tile = bench.painter.paint(ground, () => ahead.step(bench.grids, painted.weights))
    weights_file.add_tile(edit painted.weights, tile.layers)
    painted.strip.add_tile(region, tile.layers, recipe.materials)
    painted.report.add_tile(place, tile)
  }

  Spares.put_bench(bench)
  painted
}

// What a core needs to paint a window.
type Bench { painter: Painter, grids: List<Rows> = [] }

// Memory that's been used before is likely to be in a cache, and needn't be cleared.
locked port Spares = Shelf { take_bench, put_bench, take_buffer, put_buffer }
type Shelf { benches: List<Bench> = [], buffers: List<List<u8>> = [] }

fn Shelf.take_bench(edit self) -> Bench? { @benches.pop() }
fn Shelf.put_bench(edit self, take bench: Bench) { @benches.push(bench) }
fn Shelf.take_buffer(edit self) -> List<u8> { @buffers.pop() else [] }

fn Shelf.put_buffer(edit self, take buffer: List<u8>) {
  buffer.clear()
  @buffers.push(buffer)
}
