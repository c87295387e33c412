// Small worlds that are blended, with their weights and seams worked out by hand.
import server/scenarios { CommandResult }
import ./runs { outputs }
import ./sketch { Sketch, band, hill, on_machine, report, weights }

const materials = "grass moss sand snow"
const peaks = "rule peaks paints snow\n  where h above 100\n"
const damp = "rule damp paints moss\n  where h below 50\n"
const second_tile_has_one = "tile 4\nlimit 1 from 1 0 to 1 0\n"

fn expect_seams(lines: Str) {
  expect report().ends_with("\n\nSeams that blending left\n{lines}")
}

test "snow fades out towards the tile that dropped it" with scenarios {
  on_machine(() => {
    world = Sketch(materials, "{second_tile_has_one}blend 4\nbase grass\n{peaks}", ["AzzzzAAA"])
    stdout =
      "2 tiles painted, 1 cut down to the limit, 0 rules never showed, 0 conflicts, 0 seams left\n"
    expect world.paint() == CommandResult { stdout }
    expect_seams("  none\n")
    expect weights().tiles == [
      [("grass", [255, 127, 191, 255]), ("snow", [0, 128, 64, 0])],
      [("grass", [255, 255, 255, 255])],
    ]
  })
}

test "a rule that only matches at the corner of a tile that dropped its material is faded out"
    with scenarios {
  on_machine(() => {
    lines = "tile 2\nblend 2\nlimit 1 from 1 1 to 1 1\nbase grass\n{peaks}"
    world = Sketch(materials, lines, ["AAAA", "AzAA", "AAzA", "AAAA"])
    stdout =
      "4 tiles painted, 1 cut down to the limit, 1 rule never showed, 0 conflicts, 0 seams left\n"
    expect world.paint() == CommandResult { stdout }
    expect weights().tiles == List.filled(4, [("grass", [255, 255, 255, 255])])
    expect report()
      .contains("  peaks (line 10): blending faded it out wherever its material was kept\n")
  })
}

test "the base fades into its stand-in" with scenarios {
  on_machine(() => {
    lines = "{second_tile_has_one}blend 4\nlimit 2\nbase grass else moss\n{damp}"
    stdout =
      "2 tiles painted, 1 cut down to the limit, 0 rules never showed, 0 conflicts, 0 seams left\n"
    expect Sketch(materials, lines, ["0AAAA000"]).paint() == CommandResult { stdout }
    expect weights().tiles == [
      [("grass", [0, 128, 64, 0]), ("moss", [255, 127, 191, 255])],
      [("moss", [255, 255, 255, 255])],
    ]
  })
}

test "with no stand-in, the base's remainder is a seam" with scenarios {
  on_machine(() => {
    lines = "{second_tile_has_one}blend 4\nlimit 2\nbase grass\n{damp}"
    stdout =
      "2 tiles painted, 1 cut down to the limit, 0 rules never showed, 0 conflicts, 1 seam left\n"
    expect Sketch(materials, lines, ["0AAAA000"]).paint() == CommandResult { stdout }
    expect_seams("  tile 0 0: grass, weight 255 in 1 cell\n")
    expect weights().tiles == [
      [("grass", [0, 255, 255, 255]), ("moss", [255, 0, 0, 0])],
      [("moss", [255, 255, 255, 255])],
    ]
  })
}

test "hand paint beside a tile that dropped its material is a seam, and the heaviest comes first"
    with scenarios {
  on_machine(() => {
    world = Sketch(materials, "{second_tile_has_one}blend 2\nbase grass\n{peaks}", ["AzzzzAAAzzzA"])
      .with_picture("strokes/snow", [0, 0, 0, 40, 0, 0, 0, 0, 100, 0, 0, 0])
    stdout =
      "3 tiles painted, 1 cut down to the limit, 0 rules never showed, 0 conflicts, 2 seams left\n"
    expect world.paint() == CommandResult { stdout }
    expect_seams("  tile 2 0: snow, weight 100 in 1 cell\n  tile 0 0: snow, weight 40 in 1 cell\n")
    expect weights().tiles == [
      [("grass", [255, 0, 127, 215]), ("snow", [0, 255, 128, 40])],
      [("grass", [255, 255, 255, 255])],
      [("grass", [155, 127, 0, 255]), ("snow", [100, 128, 255, 0])],
    ]
  })
}

test "a marked road doesn't fade towards a tile that keeps it, but what that tile dropped does"
    with scenarios {
  on_machine(() => {
    lines = "tile 8\nlimit 2\nlimit 3 from 0 0 to 0 0\nblend 4\nbase grass\nkeep road\n"
      + "{band("cliffs", "rock", 'Z')}{band("lane", "road", 'P')}"
    stdout =
      "2 tiles painted, 1 cut down to the limit, 0 rules never showed, 0 conflicts, 0 seams left\n"
    expect Sketch("grass rock road", lines, ["ZAAAZAAPPAAAAZZZ"]).paint()
      == CommandResult { stdout }
    expect weights().tiles == [
      [
        ("grass", [0, 255, 255, 255, 64, 255, 255, 0]),
        ("rock", [255, 0, 0, 0, 191, 0, 0, 0]),
        ("road", [0, 0, 0, 0, 0, 0, 0, 255]),
      ],
      [("grass", [0, 255, 255, 255, 255, 255, 255, 255]), ("road", [255, 0, 0, 0, 0, 0, 0, 0])],
    ]
  })
}

test "a blend of 0 gives the same files as none" with scenarios {
  on_machine(() => {
    expect hill.paint().exit_code == 0
    unblended = outputs()
    expect Sketch { ..hill, rules: hill.rules + "\nblend 0" }.paint().exit_code == 0
    expect outputs() == unblended
  })
}
