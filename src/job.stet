// Paints a whole world on all cores, a row of tiles at a time, and saves the results.
import cores
import file_changes { Writer }
import io
import ./band { Band }
import ./preview { Frame, Preview, Strip }
import ./recipe { Place }
import ./report { Report }
import ./tile { Painter }
import ./weights_file
import ./world { World }

const max_preview_side = 2048

type Progress { weights: Writer, preview: Preview, report: Report }
data PaintedBand { weights: List<u8>, strip: Strip, report: Report }

// The files in `out` are always from one run. An earlier run's report and preview are only removed
// once the new weights are ready to take the place of the old, and the new report is saved last.
pub fn run(world: World, out: Path) -> Report {
  io.make_folders(out)
  _lock = io.lock("{out}/")
  frame = Frame(world.width, world.height, max_preview_side)
  var preview = Preview(frame), report = Report(world.recipe)
  file_changes.save_by_writer("{out}/weights.bin", (edit weights) => {
    progress = paint_world(world, frame, weights.take())
    (weights, preview, report) =
      (take progress.weights, take progress.preview, take progress.report)
    weights.sync()
    world.check_unchanged()
    io.remove("{out}/report.txt")
    io.remove("{out}/preview.png")
  })

  io.save("{out}/preview.png", preview.to_png())
  io.save("{out}/report.txt", report.text(world.recipe))
  report
}

fn paint_world(world: World, frame: Frame, take weights: Writer) -> Progress {
  painter = Painter(world.recipe)
  size = world.recipe.tile_size
  weights.add(weights_file.header(world.recipe, world.width, world.height))
  cores.fold(
    List.filled_by(world.height.ceil_div(size), row => row * size),
    :in_order,
    Progress { weights, preview: Preview(frame), report: Report(world.recipe) },
    top => paint_band(painter, frame, world.read_band(top, min(size, world.height - top))),
    (edit progress, take painted) => progress.add(painted),
  )
}

fn Progress.add(edit self, band: PaintedBand) {
  @weights.add(band.weights)
  @preview.append(band.strip)
  @report.append(band.report)
}

fn paint_band(take painter: Painter, frame: Frame, band: Band) -> PaintedBand {
  size = painter.recipe.tile_size
  var painted = PaintedBand {
    weights: [],
    strip: Strip(frame, band.top, band.top + band.height),
    report: Report(painter.recipe),
  }

  for left in 0..band.width by size {
    place = Place { column: left / size, row: band.top / size }
    ground = band.ground(left, min(size, band.width - left), painter.recipe.limit_at(place))
    tile = painter.paint(ground)
    weights_file.add_tile(edit painted.weights, tile.layers)
    painted.strip.add_tile(ground.region, tile.layers, painter.recipe.materials)
    painted.report.add_tile(place, tile)
  }

  painted
}
