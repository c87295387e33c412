// Helpers for the tests of how runs treat their output folder.
import file_details
import io
import sim
import server/scenarios { CommandResult, run_command }
import ./sketch { Sketch, hill, on_machine }

// A world of one cell, none of whose three files is the same as the hill's.
pub const flat = Sketch { ..hill, width: 1, height: 1 }.with_picture("height", [0])

// The machine has the hill in the folder w, and the flat world in the folder flat.
pub fn with_hill_and_flat(scene: fn()) {
  on_machine(() => {
    hill.save("w")
    flat.save("flat")
    scene()
  })
}

// The weights, the preview and the report, with none for one that's missing.
pub type Outputs = List<List<u8>?>

// Unlike `read_file_bytes`, this follows links.
pub fn outputs(folder: Path = "out") -> Outputs {
  scenarios.main_host().run_function(() => {
    ["weights.bin", "preview.png", "report.txt"].map(name => {
      path: Path = "{folder}/{name}"
      if io.exists(path) { io.read(path) } else { none }
    })
  })
}

// Paints the world that's in that folder into out.
pub fn outputs_of(world: Str) -> Outputs {
  _ = run_command("{world} out")
  outputs()
}

// A run on the hill makes fewer file operations than this.
pub const past_last_operation = 120

// Paints w into out, and calls `meanwhile` just before that file operation. Its result is none if
// the run has no such operation.
pub fn run_and_pause<T: Owned>(
  operation: Int,
  meanwhile: concurrent fn() -> T,
) -> (CommandResult, T?) {
  (result, pause) =
    sim.pause_at_file_operation(operation, 1m, () => run_command("w out"), _ => meanwhile())
  if operation == past_last_operation { expect pause is none }
  (result, pause)
}

pub fn rename(from: Path, to: Path) {
  scenarios.main_host().run_function(() => io.rename(from, to))
}

pub fn link_in(folder: Path, name: Str, target: Str) {
  scenarios.main_host().run_function(
    () => file_details.make_symlink_below(io.Folder.open_or_create(folder), name, target)
  )
}
