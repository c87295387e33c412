// These tests run the real main on a simulated machine.
import file_details
import io
import random
import server/scenarios {
  CommandResult, check_concurrent, read_file, read_file_bytes, run_command, set_disk_fault,
  write_file, HostProcess,
}
import sim

const rules = """
  tile 2
  limit 2
  grid height 0 255
  material grass #00ff00
  material rock #808080
  material snow #ffffff
  base grass
  rule crags paints rock
    where height above 100
  rule caps paints snow
    where height above 200
  """

fn picture(width: Int, height: Int, samples: [u8]) -> List<u8> {
  concat([
    "P5 {width} {height} {if samples.size == width * height { 255 } else { 65535 }}\n",
    samples,
  ])
}

fn with_hill(scene: fn()) {
  scenarios.run(main, autostart: false, scene: () => {
    write_file("w/rules.txt", rules)
    write_file("w/height.pgm", picture(3, 2, [0, 150, 250, 150, 250, 250]))
    scene()
  })
}

fn add_flat_world() {
  write_file("flat/rules.txt", rules)
  write_file("flat/height.pgm", picture(1, 1, [0]))
}

// Unlike `read_file_bytes`, this follows links.
fn outputs(folder: Path = "out") -> List<List<u8>?> {
  scenarios.main_host().run_function(() => {
    ["weights.bin", "preview.png", "report.txt"].map(name => {
      path: Path = "{folder}/{name}"
      if io.exists(path) { io.read(path) } else { none }
    })
  })
}

fn outputs_of(world: Str) -> List<List<u8>?> {
  _ = run_command("{world} out")
  outputs()
}

// A run on the hill makes fewer file operations than this.
const past_last_operation = 120

// Paints the hill, and calls `meanwhile` just before that file operation, if there is one.
fn run_and_pause(operation: Int, meanwhile: concurrent fn()) -> CommandResult {
  (result, pause) =
    sim.pause_at_file_operation(operation, 1m, () => run_command("w out"), _ => meanwhile())
  if operation == past_last_operation { expect pause is none }
  result
}

fn rename(from: Path, to: Path) {
  scenarios.main_host().run_function(() => io.rename(from, to))
}

test "a run whose folder is renamed leaves the next one's files alone" with scenarios {
  with_hill(() => {
    add_flat_world()
    (hill, flat) = (outputs_of("w"), outputs_of("flat"))
    result = run_and_pause(55, () => {
      rename("out", "out.old")
      expect run_command("flat out").exit_code == 0
    })

    expect outputs() == flat
    expect result.exit_code == 0 and outputs("out.old") == hill
  })
}

type Move = rename | remove | rename_and_repaint | remove_and_repaint | replace

// Does that to `out`. What's painted or put in its place is the flat world.
fn move_output(move: Move) {
  if move is :remove | :remove_and_repaint {
    scenarios.main_host().run_function(() => io.remove_tree("out"))
  } else {
    rename("out", "out.old")
  }

  match move {
    :rename | :remove => {}
    :rename_and_repaint | :remove_and_repaint => expect run_command("flat out").exit_code == 0
    :replace => rename("spare", "out")
  }
}

// The hill is painted over the earlier files of the cliff. `link` is where weights.bin leads.
fn expect_whole_sets(move: Move, operation: Int, link: Str?) {
  with_hill(() => {
    add_flat_world()
    write_file("cliff/rules.txt", rules)
    write_file("cliff/height.pgm", picture(1, 1, [150]))
    _ = (run_command("w hill"), run_command("flat spare"))
    if link is some(target) { link_in("out", "weights.bin", target) }
    (hill, flat, cliff) = (outputs("hill"), outputs("spare"), outputs_of("cliff"))

    (result, pause) =
      sim.pause_at_file_operation(operation, 1m, () => run_command("w out"), _ => move_output(move))
    if pause is none { return }
    expect operation < past_last_operation

    nothing: List<List<u8>?> = [none, none, none]
    other = if move is :rename | :remove { nothing } else { flat }
    found = (result.exit_code, outputs("out"), outputs("out.old"))
    endings = if move is :remove | :remove_and_repaint {
      [(0, hill, nothing), (0, other, nothing), (3, other, nothing)]
    } else {
      [(0, hill, cliff), (0, other, hill), (3, other, cliff)]
    }

    expect endings.has(found)
  })
}

fn link_in(folder: Path, name: Str, target: Str) {
  scenarios.main_host().run_function(
    () => file_details.make_symlink_below(io.Folder.open_or_create(folder), name, target)
  )
}

test "whenever its folder is moved, a run finishes in one folder, or exits with 3 and spoils none"
    with scenarios {
  set_time_limit(120s)
  expect_whole_sets(each(Move.all), each(1..=past_last_operation), none)
}

test "that's so if its weights.bin is a link" with scenarios {
  set_time_limit(120s)
  expect_whole_sets(each(:rename_and_repaint, :replace), each(1..=past_last_operation), "kept")
}

test "weights.bin can't lead through a link that's named preview.png" with scenarios {
  with_hill(() => {
    write_file("out/kept", "old")
    link_in("out", "preview.png", "kept")
    link_in("out", "weights.bin", "preview.png")
    expect run_command("w out").exit_code == 3 and read_file("out/kept") == "old"
  })
}

const other_targets: List<Text> = [
  "kept", "store", "hop", "weights.bin", "preview.png", "report.txt",
]

const weights_targets: List<Text> =
  other_targets + ["store/kept", "hop/kept", "preview.png/kept", "report.txt/kept"]

test "wherever the folder's links lead, a run leaves its three files, or no report of its own" (
  seed: u32,
) with scenarios {
  with_hill(() => {
    var rng = random.new(seed)
    _ = run_command("w hill")
    write_file("out/store/notes.txt", "mine")
    if rng.below(2) == 0 { write_file("out/kept", "old") }
    link_in("out", "weights.bin", weights_targets[rng.below(weights_targets.size)])
    for name in ["preview.png", "report.txt", "hop"] {
      if rng.below(4) > 0 {
        link_in("out", name, other_targets[rng.below(other_targets.size)])
      }
    }

    result = run_command("w out")
    if result.exit_code == 0 {
      expect outputs() == outputs("hill")
    } else {
      expect result.exit_code == 3 and read_file("out/report.txt") is none
    }
  })
}
