// Whatever goes wrong during a run, the output folder has whole files that belong together.
import server/scenarios { read_file, run_command, set_disk_fault, write_file }
import ./runs {
  Outputs, outputs, outputs_of, past_last_operation, run_and_pause, with_hill_and_flat,
}
import ./sketch { Sketch, hill, on_machine }

test "whatever fails, the files are whole and from one run" with scenarios {
  with_hill_and_flat(() => {
    after = outputs_of("w")
    before = outputs_of("flat")
    result = simulate(() => run_command("w out"))
    found = outputs()
    expect found[0] is not none
    expect [before, after].any(run => {
      List
        .filled_by(found.size, at => found[at] is none or found[at] == run[at])
        .all(is_same => is_same)
    })

    if found[2] is not none { expect found == before or found == after }
    if result.exit_code == 0 { expect found == after }
  })
}

test "a full disk exits with 3" with scenarios {
  with_hill_and_flat(() => {
    set_disk_fault(:full)
    expect run_command("w out").exit_code == 3
  })
}

test "whenever there's a report, the other two files of its run are there too" with scenarios {
  with_hill_and_flat(() => {
    after = outputs_of("w")
    before = outputs_of("flat")
    _ = run_and_pause(each(1..=past_last_operation), () => {
      found = outputs()
      expect found[2] is none or found == before or found == after
    })
  })
}

test "a folder that's in the preview's way doesn't leave a report with no preview" with scenarios {
  with_hill_and_flat(() => {
    _ = run_command("w out")
    scenarios.remove_file("out/preview.png")
    write_file("out/preview.png/notes.txt", "mine")
    expect run_command("w out").exit_code == 3
    expect read_file("out/report.txt") is none and read_file("out/preview.png/notes.txt") == "mine"
  })
}

test "a picture that's written to while it's read exits with 2, and the old files stay"
    with scenarios {
  with_hill_and_flat(() => {
    path = each("w/height.pgm", "w/strokes/rock.pgm")
    (first, second) = (hill.picture_file([0; 6]), hill.picture_file([255; 6]))

    // So each row is read by itself.
    write_file("w/rules.txt", hill.rules.replace("tile 2", "tile 1"))
    write_file(path, first)
    of_first = outputs_of("w")
    write_file(path, second)
    of_second = outputs_of("w")

    var endings = List<(Int, Text, Outputs)>()
    for operation in 1..=past_last_operation {
      _ = run_command("flat out")
      write_file(path, first)
      (result, _) = run_and_pause(operation, () => write_file(path, second))
      endings.push((result.exit_code, result.stderr, outputs()))
    }

    // The write comes before the picture is opened, while it's in use, or once that's over.
    endings.dedup()
    expect endings == [
      (0, "", of_second),
      (2, "terrain-paint: {path}: it has changed since it was read\n", outputs_of("flat")),
      (0, "", of_first),
    ]
  })
}

test "a file that's in the output folder's place exits with 3, and is left as it was"
    with scenarios {
  on_machine(() => {
    write_file("out", "notes\n")
    result = Sketch("grass", "base grass\n", ["AAAA"]).paint()
    expect result.exit_code == 3 and result.stdout == "" and result.stderr.contains("out")
    expect read_file("out") == "notes\n"
  })
}
