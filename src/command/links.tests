// Output folders whose links lead through one another. test/links.py tries others on a real disk.
import random
import server/scenarios { read_file, run_command, write_file }
import ./runs { link_in, outputs, with_hill_and_flat }

test "weights.bin can't lead through a link that's named preview.png" with scenarios {
  with_hill_and_flat(() => {
    write_file("out/kept", "old")
    link_in("out", "preview.png", "kept")
    link_in("out", "weights.bin", "preview.png")
    expect run_command("w out").exit_code == 3 and read_file("out/kept") == "old"
  })
}

const other_targets: List<Text> = [
  "kept", "store", "hop", "weights.bin", "preview.png", "report.txt",
]

const weights_targets: List<Text> =
  other_targets + ["store/kept", "hop/kept", "preview.png/kept", "report.txt/kept"]

test "wherever the folder's links lead, a run leaves its three files, or no report of its own" (
  seed: u32,
) with scenarios {
  with_hill_and_flat(() => {
    var rng = random.new(seed)
    _ = run_command("w hill")
    write_file("out/store/notes.txt", "mine")
    if rng.below(2) == 0 { write_file("out/kept", "old") }
    link_in("out", "weights.bin", weights_targets[rng.below(weights_targets.size)])
    for name in ["preview.png", "report.txt", "hop"] {
      if rng.below(4) > 0 {
        link_in("out", name, other_targets[rng.below(other_targets.size)])
      }
    }

    result = run_command("w out")
    if result.exit_code == 0 {
      expect outputs() == outputs("hill")
    } else {
      expect result.exit_code == 3 and read_file("out/report.txt") is none
    }
  })
}

test "a weights.bin that leads to the report is refused before a folder in the way is cleared"
    with scenarios {
  with_hill_and_flat(() => {
    write_file("out/report.txt", "old")
    write_file("out/preview.png/notes.txt", "mine")
    link_in("out", "weights.bin", "report.txt")
    expect run_command("w out").exit_code == 3 and read_file("out/report.txt") == "old"
  })
}
