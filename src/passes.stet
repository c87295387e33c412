// Paints a whole world on all cores, a window of tiles at a time. To blend, it first goes over the
// world once more, to learn how each tile is cut down.
import cores
import ./bench { Bench, Painted }
import ./blend { Cut }
import ./cuts { Cuts }
import ./draft { Draft }
import ./feed { Feed }
import ./png { Encoder }
import ./preview { Frame, Preview }
import ./report { Report }
import ./weights_file
import ./window { Window }
import ./world { World }

const max_preview_side = 2048
const max_window_width = 4096

type Progress { weights: Draft, picture: Draft, preview: Preview, png: Encoder, report: Report }

// Adds the weights and the preview to their drafts as it goes.
pub fn paint_world(world: World, take weights: Draft, picture: Draft) -> Report {
  frame = Frame(world.width, world.height, max_preview_side)
  weights.add(weights_file.header(world.recipe, world.width, world.height))
  start = Progress {
    weights,
    picture,
    preview: Preview(frame),
    png: Encoder(frame.columns(), frame.rows()),
    report: Report(world.recipe),
  }

  with Spares = Shelf {} {
    cuts = if world.recipe.blend > 0 { cut_world(world, frame) } else { none }
    (progress, _) = cores.fold_stream(
      Feed(world, max_window_width),
      (edit feed) => feed.next(world),
      :in_order,
      start,
      (take window) => paint_window(world, frame, cuts, window),
      (edit progress, take painted) => progress.add(painted),
    )

    progress.report
  }
}

fn Progress.add(edit self, take painted: Painted) {
  @weights.add(painted.weights)
  @preview.append(painted.preview, row => @png.add_row(row))
  @picture.add(@png.take_output())
  @report.append(painted.report)
  Spares.put_buffer(take painted.weights)
}

fn cut_world(world: World, frame: Frame) -> Cuts {
  (cuts, _) = cores.fold_stream(
    Feed(world, max_window_width),
    (edit feed) => feed.next(world),
    :in_order,
    Cuts(world.width, world.height, world.recipe.tile_size),
    (take window) => cut_window(world, frame, window),
    (edit cuts, take next) => cuts.extend(next),
  )

  cuts
}

fn cut_window(world: World, frame: Frame, window: Window) -> List<Cut?> {
  var bench = Spares.take_bench() else Bench(world, frame)
  cuts = bench.cut(world, window)
  Spares.put_bench(bench)
  cuts
}

fn paint_window(world: World, frame: Frame, cuts: Cuts?, window: Window) -> Painted {
  var bench = Spares.take_bench() else Bench(world, frame)
  painted = bench.paint(world, cuts, window, Spares.take_buffer())
  Spares.put_bench(bench)
  painted
}

// What the cores have finished with, for the next window to reuse.
locked port Spares = Shelf { take_bench, put_bench, take_buffer, put_buffer }
type Shelf { benches: List<Bench> = [], buffers: List<List<u8>> = [] }

fn Shelf.take_bench(edit self) -> Bench? { @benches.pop() }
fn Shelf.put_bench(edit self, take bench: Bench) { @benches.push(bench) }
fn Shelf.take_buffer(edit self) -> List<u8> { @buffers.pop() else [] }
fn Shelf.put_buffer(edit self, take buffer: List<u8>) { @buffers.push(buffer) }
