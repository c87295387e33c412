// One run of the command: it takes its turn in the output folder, and saves what's painted so that
// the folder's files always belong together.
import file_changes { PendingFile }
import io
import ./draft { Draft }
import ./output { preview_name, report_name }
import ./passes { paint_world }
import ./report { Report }
import ./world { World }

// Runs into one folder take turns, in no set order. So each paints the world as it is at its turn.
pub fn run(world_folder: Path, out: Path) -> Report {
  // It opens one folder, and changes files only through that, so a rename can't redirect it.
  claim io.Folder.open_to_edit.calls.size <= 1
  claim never uses files except [
    files.read,
    io.make_folders,
    io.Folder.open_to_edit,
    io.Folder.lock,
    io.Folder.remove,
    io.Folder.save_with,
    file_changes.with_uncommitted_file_in,
    PendingFile.commit,
    Draft.add,
    Draft.sync,
  ]

  // No output is removed or replaced while the old report is still there.
  claim before io.Folder.remove(_, name, _) { name == report_name or is_report_removed() }
  claim before PendingFile.commit(_) { is_report_removed() }

  // A world that's bad from the start is refused at once, before there's an output folder.
  _ = World.open(world_folder)

  io.make_folders(out)
  folder = io.Folder.open_to_edit(out)
  _lock = folder.lock()
  output.check_in_place(folder, out)
  world = World.open(world_folder)
  paint_and_save(world, folder, output.make_way(folder, out))
}

// The files in `folder` are always from one run. This removes an earlier run's report and preview
// only once the new weights are ready to take the place of the old, and saves the new report last.
fn paint_and_save(world: World, folder: io.Folder, weights_target: Str) -> Report {
  // Nothing is removed or replaced until the pictures are found unchanged, after their last read.
  claim before io.Folder.remove(_, _, _) { World.check_unchanged returned _ }
  claim before PendingFile.commit(_) { World.check_unchanged returned _ }
  claim before paint_world(_, _, _) { World.check_unchanged never called }

  // The new report is only saved once both of the other files are in place.
  claim before save_report(_, _, _) {
    PendingFile.commit.calls.size == 2 and PendingFile.commit never failed
  }

  claim if succeeds { save_report returned _ }

  report = draft.with_draft(folder, weights_target, :writable, (pending_weights, weights) => {
    draft.with_draft(folder, preview_name, :anything, (pending_picture, picture) => {
      report = draft.while_syncing([weights, picture], () => paint_world(world, weights, picture))
      weights.sync()
      picture.sync()
      world.check_unchanged()
      output.remove_report_and_preview(folder)
      pending_weights.commit()
      pending_picture.commit()
      report
    })
  })

  save_report(report, world, folder)
  report
}

fn save_report(report: Report, world: World, folder: io.Folder) {
  folder.save_with(report_name, add => report.write(world.recipe, add))
}

spec fn is_report_removed() -> Bool {
  any io.Folder.remove(_, name, _) returned _ { name == report_name }
}
