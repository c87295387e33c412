// The output folder is renamed, removed or replaced during a run.
import io
import server/scenarios { run_command }
import ./runs {
  Outputs, link_in, outputs, outputs_of, past_last_operation, rename, run_and_pause,
  with_hill_and_flat,
}
import ./sketch { Sketch, hill }

fn remove(folder: Path) {
  scenarios.main_host().run_function(() => io.remove_tree(folder))
}

// They're hidden, and only a run whose turn has come makes any.
fn has_unfinished_files() -> Bool {
  scenarios.main_host().run_function(() => io.list_names("out")).any(name => name.starts_with("."))
}

test "a run whose folder is renamed while it's saving finishes there, and spares the next run's"
    with scenarios {
  set_time_limit(120s)
  with_hill_and_flat(() => {
    (of_hill, of_flat) = (outputs_of("w"), outputs_of("flat"))
    var renames = 0
    for operation in 1..=past_last_operation {
      _ = run_command("flat out")
      (result, is_renamed) = run_and_pause(operation, () => {
        if not has_unfinished_files() { return false }
        move_output(:rename_and_repaint)
        true
      })

      if is_renamed != true { continue }
      expect outputs() == of_flat
      expect result.exit_code == 0 and outputs("out.old") == of_hill
      remove("out.old")
      renames += 1
    }

    expect renames > 0
  })
}

type Move = rename | remove | rename_and_repaint | remove_and_repaint | replace

// Does that to `out`. What's painted or put in its place is the flat world.
fn move_output(move: Move) {
  if move is :remove | :remove_and_repaint { remove("out") } else { rename("out", "out.old") }

  match move {
    :rename | :remove => {}
    :rename_and_repaint | :remove_and_repaint => expect run_command("flat out").exit_code == 0
    :replace => rename("spare", "out")
  }
}

// The hill is painted over the earlier files of the cliff. `link` is where weights.bin leads.
fn expect_whole_sets(move: Move, operation: Int, link: Str?) {
  with_hill_and_flat(() => {
    Sketch { ..hill, width: 1, height: 1 }.with_picture("height", [150]).save("cliff")
    _ = (run_command("w hill"), run_command("flat spare"))
    if link is some(target) { link_in("out", "weights.bin", target) }
    (of_hill, of_flat, of_cliff) = (outputs("hill"), outputs("spare"), outputs_of("cliff"))

    (result, pause) = run_and_pause(operation, () => move_output(move))
    if pause is none { return }

    nothing: Outputs = [none, none, none]
    other = if move is :rename | :remove { nothing } else { of_flat }
    found = (result.exit_code, outputs("out"), outputs("out.old"))
    endings = if move is :remove | :remove_and_repaint {
      [(0, of_hill, nothing), (0, other, nothing), (3, other, nothing)]
    } else {
      [(0, of_hill, of_cliff), (0, other, of_hill), (3, other, of_cliff)]
    }

    expect endings.has(found)
  })
}

test "whenever its folder is moved, a run finishes in one folder, or exits with 3 and spoils none"
    with scenarios {
  set_time_limit(120s)
  expect_whole_sets(each(Move.all), each(1..=past_last_operation), none)
}

test "whenever a folder whose weights.bin is a link is moved, a run leaves only whole sets"
    with scenarios {
  set_time_limit(120s)
  expect_whole_sets(each(:rename_and_repaint, :replace), each(1..=past_last_operation), "kept")
}
