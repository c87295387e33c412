// Paints a whole world on all cores, a row of tiles at a time, and saves the results.
import cores
import file_changes { Writer }
import io
import ./band { Band }
import ./recipe { Place }
import ./tile { Painter }
import ./weights_file
import ./world { World }

pub fn run(world: World, out: Path) {
  io.make_folders(out)
  file_changes.save_by_writer("{out}/weights.bin", (edit weights) => {
    weights = paint_world(world, weights.take())
    world.check_unchanged()
  })
}

fn paint_world(world: World, take weights: Writer) -> Writer {
  painter = Painter(world.recipe)
  size = world.recipe.tile_size
  weights.add(weights_file.header(world.recipe, world.width, world.height))
  cores.fold(
    List.filled_by(world.height.ceil_div(size), row => row * size),
    :in_order,
    weights,
    top => paint_band(painter, world.read_band(top, min(size, world.height - top))),
    (edit writer, take bytes) => writer.add(bytes),
  )
}

fn paint_band(painter: Painter, band: Band) -> List<u8> {
  size = painter.recipe.tile_size
  var bytes = List<u8>()
  for left in 0..band.width by size {
    place = Place { column: left / size, row: band.top / size }
    ground = band.ground(left, min(size, band.width - left), painter.recipe.limit_at(place))
    weights_file.add_tile(edit bytes, painter.paint(ground).layers)
  }

  bytes
}
