// Runs into one folder take turns, and each paints the world as it stands at its turn.
import io
import server/scenarios { HostProcess, check_concurrent, run_command, write_file }
import ./runs { outputs, outputs_of, rename, with_hill_and_flat }
import ./sketch { hill, report }

test "two runs into one folder act as if one came after the other" with scenarios {
  with_hill_and_flat(() => check_concurrent("w out", "flat out"))
}

// Starts a run that has to wait its turn, and gives it time to get that far.
fn queue_run() -> HostProcess {
  run = scenarios.start_command("w out")
  scenarios.wait(1s)
  run
}

// Holds the turn in `out`, as a long run would.
fn take_turn() -> io.Lock { scenarios.main_host().run_function(() => io.lock("out/")) }

test "a run that waited its turn paints the rules that were saved last" with scenarios {
  with_hill_and_flat(() => {
    _ = run_command("w out")
    turn = take_turn()
    run = queue_run()
    write_file("w/rules.txt", hill.rules.replace("limit 2", "limit 1"))
    _ = take turn
    expect run.wait_for_exit(1m) == 0
    expect report().ends_with("a limit of 1\n")
  })
}

type Step =
  | start_run
  | set_limit(Bool)
  | break_rules
  | write_grid([u8; 6])
  | replace_grid([u8; 6])
  | replace_stroke([u8; 6])
  | remove_stroke

type Steps = List<Step> where it.size <= 8

// Puts a new file in the picture's place, as most editors do.
fn replace_picture(path: Path, samples: [u8]) {
  scenarios.main_host().run_function(() => io.save(path, hill.picture_file(samples)))
}

test "whatever is saved while runs wait, each acts as if it had started at its turn" (steps: Steps)
    with scenarios {
  with_hill_and_flat(() => {
    write_file("w/strokes/.keep", "")
    before = outputs_of("flat")
    turn = take_turn()
    var runs = [queue_run()].list(), is_broken = false
    for step in steps {
      match step {
        :start_run if is_broken => expect run_command("w out").exit_code == 2
        :start_run => runs.push(queue_run())
        :set_limit(is_tight) => {
          write_file(
            "w/rules.txt",
            hill.rules.replace("limit 2", "limit {if is_tight { 1 } else { 3 }}"),
          )
          is_broken = false
        }
        :break_rules => {
          write_file("w/rules.txt", "limit")
          is_broken = true
        }
        :write_grid(samples) => write_file("w/height.pgm", hill.picture_file(samples))
        :replace_grid(samples) => replace_picture("w/height.pgm", samples)
        :replace_stroke(samples) => replace_picture("w/strokes/rock.pgm", samples)
        :remove_stroke => scenarios.main_host().run_function(() => io.remove("w/strokes/rock.pgm"))
      }
    }

    expect outputs() == before
    _ = take turn
    endings = runs.map(run => (run.wait_for_exit(1m), run.stdout(), run.stderr()))
    fresh = run_command("w fresh")
    expect endings.all(ending => ending == (some(fresh.exit_code), fresh.stdout, fresh.stderr))
    expect outputs() == if is_broken { before } else { outputs("fresh") }
  })
}

test "a run whose folder is moved while it waits exits with 3, and changes nothing" with scenarios {
  with_hill_and_flat(() => {
    before = outputs_of("flat")
    turn = take_turn()
    run = queue_run()
    rename("out", "out.old")
    _ = take turn
    expect run.wait_for_exit(1m) == 3
    expect run.stderr() == "terrain-paint: out: it has changed since it was read\n"
    expect outputs("out.old") == before
  })
}
