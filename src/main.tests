// These tests run the real main on a simulated machine.
import file_details
import io
import random
import server/scenarios {
  CommandResult, check_concurrent, read_file, read_file_bytes, run_command, set_disk_fault,
  write_file, HostProcess,
}
import sim

const rules = """
  tile 2
  limit 2
  grid height 0 255
  material grass #00ff00
  material rock #808080
  material snow #ffffff
  base grass
  rule crags paints rock
    where height above 100
  rule caps paints snow
    where height above 200
  """

fn picture(width: Int, height: Int, samples: [u8]) -> List<u8> {
  concat([
    "P5 {width} {height} {if samples.size == width * height { 255 } else { 65535 }}\n",
    samples,
  ])
}

fn with_hill(scene: fn()) {
  scenarios.run(main, autostart: false, scene: () => {
    write_file("w/rules.txt", rules)
    write_file("w/height.pgm", picture(3, 2, [0, 150, 250, 150, 250, 250]))
    scene()
  })
}

fn add_flat_world() {
  write_file("flat/rules.txt", rules)
  write_file("flat/height.pgm", picture(1, 1, [0]))
}

test "two runs into one folder act as if one came after the other" with scenarios {
  with_hill(() => {
    add_flat_world()
    check_concurrent("w out", "flat out")
  })
}

// Unlike `read_file_bytes`, this follows links.
fn outputs(folder: Path = "out") -> List<List<u8>?> {
  scenarios.main_host().run_function(() => {
    ["weights.bin", "preview.png", "report.txt"].map(name => {
      path: Path = "{folder}/{name}"
      if io.exists(path) { io.read(path) } else { none }
    })
  })
}

fn outputs_of(world: Str) -> List<List<u8>?> {
  _ = run_command("{world} out")
  outputs()
}

test "whatever fails, the files are whole and from one run" with scenarios {
  with_hill(() => {
    add_flat_world()
    after = outputs_of("w")
    before = outputs_of("flat")
    result = simulate(() => run_command("w out"))
    found = outputs()
    expect found[0] is not none
    expect [before, after].any(run => {
      List
        .filled_by(found.size, at => found[at] is none or found[at] == run[at])
        .all(is_same => is_same)
    })

    if found[2] is not none { expect found == before or found == after }
    if result.exit_code == 0 { expect found == after }
  })
}

// A run on the hill makes fewer file operations than this.
const past_last_operation = 120

// Paints the hill, and calls `meanwhile` just before that file operation, if there is one.
fn run_and_pause(operation: Int, meanwhile: concurrent fn()) -> CommandResult {
  (result, pause) =
    sim.pause_at_file_operation(operation, 1m, () => run_command("w out"), _ => meanwhile())
  if operation == past_last_operation { expect pause is none }
  result
}

test "whenever there's a report, the other two files of its run are there too" with scenarios {
  with_hill(() => {
    add_flat_world()
    after = outputs_of("w")
    before = outputs_of("flat")
    _ = run_and_pause(each(1..=past_last_operation), () => {
      found = outputs()
      expect found[2] is none or found == before or found == after
    })
  })
}

test "a folder that's in the preview's way doesn't leave a report with no preview" with scenarios {
  with_hill(() => {
    _ = run_command("w out")
    scenarios.remove_file("out/preview.png")
    write_file("out/preview.png/notes.txt", "mine")
    expect run_command("w out").exit_code == 3
    expect read_file("out/report.txt") is none and read_file("out/preview.png/notes.txt") == "mine"
  })
}

test "a picture that's written to while it's read exits with 2, and the old files stay"
    with scenarios {
  with_hill(() => {
    path = each("w/height.pgm", "w/strokes/rock.pgm")
    (first, second) = (picture(3, 2, [0; 6]), picture(3, 2, [255; 6]))
    write_file("w/rules.txt", rules.replace("tile 2", "tile 1"))  // So each row is read by itself.
    add_flat_world()
    write_file(path, first)
    of_first = outputs_of("w")
    write_file(path, second)
    of_second = outputs_of("w")

    var endings = List<(Int, Text, List<List<u8>?>)>()
    for operation in 1..=past_last_operation {
      _ = run_command("flat out")
      write_file(path, first)
      result = run_and_pause(operation, () => write_file(path, second))
      endings.push((result.exit_code, result.stderr, outputs()))
    }

    // The write comes before the picture is opened, while it's in use, or once that's over.
    endings.dedup()
    expect endings == [
      (0, "", of_second),
      (2, "terrain-paint: {path}: it has changed since it was read\n", outputs_of("flat")),
      (0, "", of_first),
    ]
  })
}

test "a full disk exits with 3" with scenarios {
  with_hill(() => {
    set_disk_fault(:full)
    expect run_command("w out").exit_code == 3
  })
}

test "a blend of 0 gives the same files as none" with scenarios {
  with_hill(() => {
    unblended = outputs_of("w")
    write_file("w/rules.txt", rules + "\nblend 0")
    expect outputs_of("w") == unblended
  })
}

// Starts a run that has to wait its turn, and gives it time to get that far.
fn queue_run() -> HostProcess {
  run = scenarios.start_command("w out")
  scenarios.wait(1s)
  run
}

// Holds the turn in `out`, as a long run would.
fn take_turn() -> io.Lock { scenarios.main_host().run_function(() => io.lock("out/")) }

test "a run that waited its turn paints the rules that were saved last" with scenarios {
  with_hill(() => {
    _ = run_command("w out")
    turn = take_turn()
    run = queue_run()
    write_file("w/rules.txt", rules.replace("limit 2", "limit 1"))
    _ = take turn
    expect run.wait_for_exit(1m) == 0
    expect read_file("out/report.txt") is some(report) and report.ends_with("a limit of 1\n")
  })
}

type Step =
  | start_run
  | set_limit(Bool)
  | break_rules
  | write_grid([u8; 6])
  | replace_grid([u8; 6])
  | replace_stroke([u8; 6])
  | remove_stroke

type Steps = List<Step> where it.size <= 8

// Puts a new file in the picture's place, as most editors do.
fn replace_picture(path: Path, samples: [u8]) {
  scenarios.main_host().run_function(() => io.save(path, picture(3, 2, samples)))
}

test "whatever is saved while runs wait, each acts as if it had started at its turn" (steps: Steps)
    with scenarios {
  with_hill(() => {
    add_flat_world()
    write_file("w/strokes/.keep", "")
    before = outputs_of("flat")
    turn = take_turn()
    var runs = [queue_run()].list(), is_broken = false
    for step in steps {
      match step {
        :start_run if is_broken => expect run_command("w out").exit_code == 2
        :start_run => runs.push(queue_run())
        :set_limit(is_tight) => {
          write_file(
            "w/rules.txt",
            rules.replace("limit 2", "limit {if is_tight { 1 } else { 3 }}"),
          )
          is_broken = false
        }
        :break_rules => {
          write_file("w/rules.txt", "limit")
          is_broken = true
        }
        :write_grid(samples) => write_file("w/height.pgm", picture(3, 2, samples))
        :replace_grid(samples) => replace_picture("w/height.pgm", samples)
        :replace_stroke(samples) => replace_picture("w/strokes/rock.pgm", samples)
        :remove_stroke => scenarios.main_host().run_function(() => io.remove("w/strokes/rock.pgm"))
      }
    }

    expect outputs() == before
    _ = take turn
    endings = runs.map(run => (run.wait_for_exit(1m), run.stdout(), run.stderr()))
    fresh = run_command("w fresh")
    expect endings.all(ending => ending == (some(fresh.exit_code), fresh.stdout, fresh.stderr))
    expect outputs() == if is_broken { before } else { outputs("fresh") }
  })
}

fn rename(from: Path, to: Path) {
  scenarios.main_host().run_function(() => io.rename(from, to))
}

test "a run whose folder is renamed leaves the next one's files alone" with scenarios {
  with_hill(() => {
    add_flat_world()
    (hill, flat) = (outputs_of("w"), outputs_of("flat"))
    result = run_and_pause(55, () => {
      rename("out", "out.old")
      expect run_command("flat out").exit_code == 0
    })

    expect outputs() == flat
    expect result.exit_code == 0 and outputs("out.old") == hill
  })
}

type Move = rename | remove | rename_and_repaint | remove_and_repaint | replace

// Does that to `out`. What's painted or put in its place is the flat world.
fn move_output(move: Move) {
  if move is :remove | :remove_and_repaint {
    scenarios.main_host().run_function(() => io.remove_tree("out"))
  } else {
    rename("out", "out.old")
  }

  match move {
    :rename | :remove => {}
    :rename_and_repaint | :remove_and_repaint => expect run_command("flat out").exit_code == 0
    :replace => rename("spare", "out")
  }
}

// The hill is painted over the earlier files of the cliff. `link` is where weights.bin leads.
fn expect_whole_sets(move: Move, operation: Int, link: Str?) {
  with_hill(() => {
    add_flat_world()
    write_file("cliff/rules.txt", rules)
    write_file("cliff/height.pgm", picture(1, 1, [150]))
    _ = (run_command("w hill"), run_command("flat spare"))
    if link is some(target) { link_in("out", "weights.bin", target) }
    (hill, flat, cliff) = (outputs("hill"), outputs("spare"), outputs_of("cliff"))

    (result, pause) =
      sim.pause_at_file_operation(operation, 1m, () => run_command("w out"), _ => move_output(move))
    if pause is none { return }
    expect operation < past_last_operation

    nothing: List<List<u8>?> = [none, none, none]
    other = if move is :rename | :remove { nothing } else { flat }
    found = (result.exit_code, outputs("out"), outputs("out.old"))
    endings = if move is :remove | :remove_and_repaint {
      [(0, hill, nothing), (0, other, nothing), (3, other, nothing)]
    } else {
      [(0, hill, cliff), (0, other, hill), (3, other, cliff)]
    }

    expect endings.has(found)
  })
}

fn link_in(folder: Path, name: Str, target: Str) {
  scenarios.main_host().run_function(
    () => file_details.make_symlink_below(io.Folder.open_or_create(folder), name, target)
  )
}

test "whenever its folder is moved, a run finishes in one folder, or exits with 3 and spoils none"
    with scenarios {
  set_time_limit(120s)
  expect_whole_sets(each(Move.all), each(1..=past_last_operation), none)
}

test "that's so if its weights.bin is a link" with scenarios {
  set_time_limit(120s)
  expect_whole_sets(each(:rename_and_repaint, :replace), each(1..=past_last_operation), "kept")
}

test "a run whose folder is moved while it waits exits with 3, and changes nothing" with scenarios {
  with_hill(() => {
    add_flat_world()
    before = outputs_of("flat")
    turn = take_turn()
    run = queue_run()
    rename("out", "out.old")
    _ = take turn
    expect run.wait_for_exit(1m) == 3
    expect run.stderr() == "terrain-paint: out: it has changed since it was read\n"
    expect outputs("out.old") == before
  })
}

test "weights.bin can't lead through a link that's named preview.png" with scenarios {
  with_hill(() => {
    write_file("out/kept", "old")
    link_in("out", "preview.png", "kept")
    link_in("out", "weights.bin", "preview.png")
    expect run_command("w out").exit_code == 3 and read_file("out/kept") == "old"
  })
}

const other_targets: List<Text> = [
  "kept", "store", "hop", "weights.bin", "preview.png", "report.txt",
]

const weights_targets: List<Text> =
  other_targets + ["store/kept", "hop/kept", "preview.png/kept", "report.txt/kept"]

test "wherever the folder's links lead, a run leaves its three files, or no report of its own" (
  seed: u32,
) with scenarios {
  with_hill(() => {
    var rng = random.new(seed)
    _ = run_command("w hill")
    write_file("out/store/notes.txt", "mine")
    if rng.below(2) == 0 { write_file("out/kept", "old") }
    link_in("out", "weights.bin", weights_targets[rng.below(weights_targets.size)])
    for name in ["preview.png", "report.txt", "hop"] {
      if rng.below(4) > 0 {
        link_in("out", name, other_targets[rng.below(other_targets.size)])
      }
    }

    result = run_command("w out")
    if result.exit_code == 0 {
      expect outputs() == outputs("hill")
    } else {
      expect result.exit_code == 3 and read_file("out/report.txt") is none
    }
  })
}
