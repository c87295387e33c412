// Mistakes in a world or a command line, and what comes of them.
import server/scenarios { CommandResult, run_command }
import ./sketch { Sketch, band, has_output_folder, hill, on_machine, report, weights }

fn expect_refusal(world: Sketch, message: Str) {
  expect world.paint() == CommandResult { exit_code: 2, stderr: "terrain-paint: {message}\n" }
  expect not has_output_folder()
}

test "a bad input exits with 2, and writes nothing" with scenarios {
  on_machine(() => {
    world = Sketch { ..hill, rules: hill.rules + "\nrule dunes paints sand" }
    expect_refusal(world, "w/rules.txt:12: no material named `sand` comes before this line")
    expect run_command("w").exit_code == 2
  })
}

test "a repeated stand-in exits with 2" with scenarios {
  on_machine(() => {
    world = Sketch("grass moss sand snow", "tile 4\nbase grass else moss else moss\n", ["AAAA"])
    expect_refusal(world, "w/rules.txt:7: `moss` is already in this line")
  })
}

test "a blend that's wider than a tile exits with 2" with scenarios {
  on_machine(() => {
    world = Sketch("grass moss sand snow", "blend 5\ntile 4\nbase grass\n", ["AAAA"])
    expect_refusal(world, "w/rules.txt:6: a blend can't be wider than a tile, which is 4")
  })
}

test "marking a material twice, or an undeclared one, exits with 2" with scenarios {
  on_machine(() => {
    (marks, message) = each(
      ("keep road\nkeep road", "7: `road` already has a `keep` line"),
      ("keep paving", "6: no material named `paving` comes before this line"),
    )

    lines = "limit 2\nbase grass\n{marks}\n{band("lane", "road", 'P')}"
    expect_refusal(Sketch("grass road", lines, ["AAPA"]), "w/rules.txt:{message}")
  })
}

test "hand paint in a folder named Strokes exits with 2, and nothing is written" with scenarios {
  on_machine(() => {
    world = Sketch("grass rock", "base grass\n", ["AAAA"]).with_picture("Strokes/rock", "zz\0\0")
    expect_refusal(
      world,
      "w/Strokes: hand paint goes in a folder named `strokes`, with no capitals",
    )
  })
}

test "commenting out only a `rule` line gives its conditions to the rule before it" with scenarios {
  on_machine(() => {
    lines = "base grass\nrule cliffs paints rock\n  where h above 100\n\n"
      + "// rule beach paints sand\n  where h below 70\n"
    stdout = "1 tile painted, 0 cut down to the limit, 1 rule never showed, 0 conflicts\n"
    expect Sketch("grass rock sand", lines, ["AAzz"]).paint() == CommandResult { stdout }
    expect weights().tiles == [[("grass", [255, 255, 255, 255])]]
    expect report().contains("  cliffs (line 6): it matches no cell\n")
  })
}
