// Paints a whole world on all cores, a window of tiles at a time, and saves the results. To blend,
// it first goes over the world once more, to learn how each tile is cut down.
import cores
import file_changes { PendingFile }
import io
import ./bench { Bench, Painted }
import ./blend { Cut }
import ./cuts { Cuts }
import ./draft { Draft }
import ./feed { Feed }
import ./png { Encoder }
import ./preview { Frame, Preview }
import ./report { Report }
import ./weights_file
import ./window { Window }
import ./world { World }

const max_preview_side = 2048
const max_window_width = 4096

type Progress { weights: Draft, picture: Draft, preview: Preview, png: Encoder, report: Report }

// Runs into one folder take turns, in no set order. So each paints the world as it is at its turn.
pub fn run(world_folder: Path, out: Path) -> Report {
  // It opens one folder, and changes files only through that, so a rename can't redirect it.
  claim io.Folder.open_to_edit.calls.size <= 1
  claim never uses files except [
    files.read,
    io.make_folders,
    io.Folder.open_to_edit,
    io.Folder.lock,
    io.Folder.remove,
    io.Folder.save_with,
    file_changes.with_uncommitted_file_in,
    PendingFile.commit,
    Draft.add,
    Draft.sync,
  ]

  // A world that's bad from the start is refused at once, before there's an output folder.
  _ = World.open(world_folder)

  io.make_folders(out)
  _lock = io.lock("{out}/")
  paint_and_save(World.open(world_folder), out)
}

// The files in `out` are always from one run. An earlier run's report and preview are only removed
// once the new weights are ready to take the place of the old, and the new report is saved last.
fn paint_and_save(world: World, out: Path) -> Report {
  // No output is removed or replaced while the old report is still there.
  claim before io.remove(path, _) { path == report_path(out) or is_report_removed(out) }
  claim before PendingFile.commit(_) { is_report_removed(out) }

  // The new files are only kept if the pictures were found unchanged after they were last read.
  claim before PendingFile.commit(_) { World.check_unchanged returned _ }
  claim before paint_world(_, _, _) { World.check_unchanged never called }

  // The new report is only saved once both of the other files are in place.
  claim before save_report(_, _, _) {
    PendingFile.commit.calls.size == 2 and PendingFile.commit never failed
  }

  claim if succeeds { save_report returned _ }

  // A draft can't take the place of a folder, even an empty one.
  if io.stat_no_follow("{out}/preview.png")?.kind == :folder { remove_report_and_preview(out) }
  weights_name = draft.follow_link(out, "{out}/weights.bin", "weights.bin")
  if weights_name is "preview.png" | "report.txt" { fail io.error("{out}/weights.bin", :link) }
  report = draft.with_draft(out, weights_name, :writable, (pending_weights, weights) => {
    draft.with_draft(out, "preview.png", :anything, (pending_picture, picture) => {
      report = draft.while_syncing([weights, picture], () => paint_world(world, weights, picture))
      weights.sync()
      picture.sync()
      world.check_unchanged()
      remove_report_and_preview(out)
      pending_weights.commit()
      pending_picture.commit()
      report
    })
  })

  save_report(report, world, out)
  report
}

fn report_path(out: Path) -> Path { "{out}/report.txt" }

fn remove_report_and_preview(out: Path) {
  io.remove(report_path(out))
  io.remove("{out}/preview.png")
}

fn save_report(report: Report, world: World, out: Path) {
  io.save_with(report_path(out), add => report.write(world.recipe, add))
}

spec fn is_report_removed(out: Path) -> Bool {
  any io.remove(path, _) returned _ { path == report_path(out) }
}

fn paint_world(world: World, take weights: Draft, picture: Draft) -> Report {
  frame = Frame(world.width, world.height, max_preview_side)
  weights.add(weights_file.header(world.recipe, world.width, world.height))
  start = Progress {
    weights,
    picture,
    preview: Preview(frame),
    png: Encoder(frame.columns(), frame.rows()),
    report: Report(world.recipe),
  }

  with Spares = Shelf {} {
    cuts = if world.recipe.blend > 0 { cut_world(world, frame) } else { none }
    (progress, _) = cores.fold_stream(
      Feed(world, max_window_width),
      (edit feed) => feed.next(world),
      :in_order,
      start,
      (take window) => paint_window(world, frame, cuts, window),
      (edit progress, take painted) => progress.add(painted),
    )

    progress.report
  }
}

fn Progress.add(edit self, take painted: Painted) {
  @weights.add(painted.weights)
  @preview.append(painted.preview, row => @png.add_row(row))
  @picture.add(@png.take_output())
  @report.append(painted.report)
  Spares.put_buffer(take painted.weights)
}

fn cut_world(world: World, frame: Frame) -> Cuts {
  (cuts, _) = cores.fold_stream(
    Feed(world, max_window_width),
    (edit feed) => feed.next(world),
    :in_order,
    Cuts(world.width, world.height, world.recipe.tile_size),
    (take window) => cut_window(world, frame, window),
    (edit cuts, take next) => cuts.extend(next),
  )

  cuts
}

fn cut_window(world: World, frame: Frame, window: Window) -> List<Cut?> {
  var bench = Spares.take_bench() else Bench(world, frame)
  cuts = bench.cut(world, window)
  Spares.put_bench(bench)
  cuts
}

fn paint_window(world: World, frame: Frame, cuts: Cuts?, window: Window) -> Painted {
  var bench = Spares.take_bench() else Bench(world, frame)
  painted = bench.paint(world, cuts, window, Spares.take_buffer())
  Spares.put_bench(bench)
  painted
}

// What the cores have finished with, for the next window to reuse.
locked port Spares = Shelf { take_bench, put_bench, take_buffer, put_buffer }
type Shelf { benches: List<Bench> = [], buffers: List<List<u8>> = [] }

fn Shelf.take_bench(edit self) -> Bench? { @benches.pop() }
fn Shelf.put_bench(edit self, take bench: Bench) { @benches.push(bench) }
fn Shelf.take_buffer(edit self) -> List<u8> { @buffers.pop() else [] }
fn Shelf.put_buffer(edit self, take buffer: List<u8>) { @buffers.push(buffer) }
