// Paints a whole world on all cores, a row of tiles at a time, and saves the results.
import cores
import file_changes { Writer }
import io
import ./band { Band }
import ./recipe { Place }
import ./report { Report }
import ./tile { Painter }
import ./weights_file
import ./world { World }

// What has been painted so far, or in one band.
type Progress { weights: Writer, report: Report }
data PaintedBand { weights: List<u8>, report: Report }

// The files in `out` are always from one run. An earlier run's report is only removed once the new
// weights are ready to take the place of the old, and the new report is saved last.
pub fn run(world: World, out: Path) -> Report {
  io.make_folders(out)
  _lock = io.lock("{out}/")
  var report = Report(world.recipe)
  file_changes.save_by_writer("{out}/weights.bin", (edit weights) => {
    progress = paint_world(world, weights.take())
    (weights, report) = (take progress.weights, take progress.report)
    weights.sync()
    world.check_unchanged()
    io.remove("{out}/report.txt")
  })

  io.save("{out}/report.txt", report.text(world.recipe))
  report
}

fn paint_world(world: World, take weights: Writer) -> Progress {
  painter = Painter(world.recipe)
  size = world.recipe.tile_size
  weights.add(weights_file.header(world.recipe, world.width, world.height))
  cores.fold(
    List.filled_by(world.height.ceil_div(size), row => row * size),
    :in_order,
    Progress { weights, report: Report(world.recipe) },
    top => paint_band(painter, world.read_band(top, min(size, world.height - top))),
    (edit progress, take painted) => progress.add(painted),
  )
}

fn Progress.add(edit self, band: PaintedBand) {
  @weights.add(band.weights)
  @report.append(band.report)
}

fn paint_band(painter: Painter, band: Band) -> PaintedBand {
  size = painter.recipe.tile_size
  var painted = PaintedBand { weights: [], report: Report(painter.recipe) }
  for left in 0..band.width by size {
    place = Place { column: left / size, row: band.top / size }
    limit = painter.recipe.limit_at(place)
    tile = painter.paint(band.ground(left, min(size, band.width - left), limit))
    weights_file.add_tile(edit painted.weights, tile.layers)
    painted.report.add_tile(place, limit, tile)
  }

  painted
}
