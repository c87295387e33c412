// Paints a whole world on all cores, a window of tiles at a time, and saves the results. To blend,
// it first goes over the world once more, to learn how each tile is cut down.
import cores
import file_changes { PendingFile }
import io
import ./bench { Bench, Painted }
import ./blend { Cut }
import ./cuts { Cuts }
import ./draft { Draft }
import ./feed { Feed }
import ./png { Encoder }
import ./preview { Frame, Preview }
import ./report { Report }
import ./weights_file
import ./window { Window }
import ./world { World }

const max_preview_side = 2048
const max_window_width = 4096

type Progress { weights: Draft, picture: Draft, preview: Preview, png: Encoder, report: Report }

// Runs into one folder take turns, in no set order. So each paints the world as it is at its turn.
pub fn run(world_folder: Path, out: Path) -> Report {
  // It opens one folder, and changes files only through that, so a rename can't redirect it.
  claim io.Folder.open_to_edit.calls.size <= 1
  claim never uses files except [
    files.read,
    io.make_folders,
    io.Folder.open_to_edit,
    io.Folder.lock,
    io.Folder.remove,
    io.Folder.save_with,
    file_changes.with_uncommitted_file_in,
    PendingFile.commit,
    Draft.add,
    Draft.sync,
  ]

  // No output is removed or replaced while the old report is still there.
  claim before io.Folder.remove(_, name, _) { name == "report.txt" or is_report_removed() }
  claim before PendingFile.commit(_) { is_report_removed() }

  // A world that's bad from the start is refused at once, before there's an output folder.
  _ = World.open(world_folder)

  io.make_folders(out)
  folder = io.Folder.open_to_edit(out)
  _lock = folder.lock()
  check_in_place(folder, out)
  world = World.open(world_folder)
  paint_and_save(world, folder, find_weights(folder, out))
}

// Fails if `out` no longer leads to the folder that was opened by that name.
fn check_in_place(folder: io.Folder, out: Path) {
  if io.stat(out) is some(named) and folder.stat() is some(opened) and named.is_same_file(opened) {
    return
  }

  fail io.error(out, :changed)
}

// Returns the name in `folder` to save the weights under.
fn find_weights(folder: io.Folder, out: Path) -> Text {
  if folder.stat("weights.bin")?.kind != :link { return "weights.bin" }

  // The link may lead through one of these, which won't be there once the run is over.
  if ["preview.png", "report.txt"].any(other => folder.stat(other)?.kind == :link) {
    remove_report_and_preview(folder)
  }

  name = draft.follow_link(out, "{out}/weights.bin", "weights.bin")
  check_in_place(folder, out)  // Otherwise that may have been another folder's link.
  if name is "preview.png" | "report.txt" { fail folder.error("weights.bin", :link) }
  name
}

// The files in `folder` are always from one run. An earlier run's report and preview are only
// removed once the new weights are ready to take the place of the old, and the new report is saved
// last.
fn paint_and_save(world: World, folder: io.Folder, weights_name: Str) -> Report {
  // The new files are only kept if the pictures were found unchanged after they were last read.
  claim before PendingFile.commit(_) { World.check_unchanged returned _ }
  claim before paint_world(_, _, _) { World.check_unchanged never called }

  // The new report is only saved once both of the other files are in place.
  claim before save_report(_, _, _) {
    PendingFile.commit.calls.size == 2 and PendingFile.commit never failed
  }

  claim if succeeds { save_report returned _ }

  // A draft can't take the place of a folder, even an empty one.
  if folder.stat("preview.png")?.kind == :folder { remove_report_and_preview(folder) }
  report = draft.with_draft(folder, weights_name, :writable, (pending_weights, weights) => {
    draft.with_draft(folder, "preview.png", :anything, (pending_picture, picture) => {
      report = draft.while_syncing([weights, picture], () => paint_world(world, weights, picture))
      weights.sync()
      picture.sync()
      world.check_unchanged()
      remove_report_and_preview(folder)
      pending_weights.commit()
      pending_picture.commit()
      report
    })
  })

  save_report(report, world, folder)
  report
}

fn remove_report_and_preview(folder: io.Folder) {
  folder.remove("report.txt")
  folder.remove("preview.png")
}

fn save_report(report: Report, world: World, folder: io.Folder) {
  folder.save_with("report.txt", add => report.write(world.recipe, add))
}

spec fn is_report_removed() -> Bool {
  any io.Folder.remove(_, name, _) returned _ { name == "report.txt" }
}

fn paint_world(world: World, take weights: Draft, picture: Draft) -> Report {
  frame = Frame(world.width, world.height, max_preview_side)
  weights.add(weights_file.header(world.recipe, world.width, world.height))
  start = Progress {
    weights,
    picture,
    preview: Preview(frame),
    png: Encoder(frame.columns(), frame.rows()),
    report: Report(world.recipe),
  }

  with Spares = Shelf {} {
    cuts = if world.recipe.blend > 0 { cut_world(world, frame) } else { none }
    (progress, _) = cores.fold_stream(
      Feed(world, max_window_width),
      (edit feed) => feed.next(world),
      :in_order,
      start,
      (take window) => paint_window(world, frame, cuts, window),
      (edit progress, take painted) => progress.add(painted),
    )

    progress.report
  }
}

fn Progress.add(edit self, take painted: Painted) {
  @weights.add(painted.weights)
  @preview.append(painted.preview, row => @png.add_row(row))
  @picture.add(@png.take_output())
  @report.append(painted.report)
  Spares.put_buffer(take painted.weights)
}

fn cut_world(world: World, frame: Frame) -> Cuts {
  (cuts, _) = cores.fold_stream(
    Feed(world, max_window_width),
    (edit feed) => feed.next(world),
    :in_order,
    Cuts(world.width, world.height, world.recipe.tile_size),
    (take window) => cut_window(world, frame, window),
    (edit cuts, take next) => cuts.extend(next),
  )

  cuts
}

fn cut_window(world: World, frame: Frame, window: Window) -> List<Cut?> {
  var bench = Spares.take_bench() else Bench(world, frame)
  cuts = bench.cut(world, window)
  Spares.put_bench(bench)
  cuts
}

fn paint_window(world: World, frame: Frame, cuts: Cuts?, window: Window) -> Painted {
  var bench = Spares.take_bench() else Bench(world, frame)
  painted = bench.paint(world, cuts, window, Spares.take_buffer())
  Spares.put_bench(bench)
  painted
}

// What the cores have finished with, for the next window to reuse.
locked port Spares = Shelf { take_bench, put_bench, take_buffer, put_buffer }
type Shelf { benches: List<Bench> = [], buffers: List<List<u8>> = [] }

fn Shelf.take_bench(edit self) -> Bench? { @benches.pop() }
fn Shelf.put_bench(edit self, take bench: Bench) { @benches.push(bench) }
fn Shelf.take_buffer(edit self) -> List<u8> { @buffers.pop() else [] }
fn Shelf.put_buffer(edit self, take buffer: List<u8>) { @buffers.push(buffer) }
