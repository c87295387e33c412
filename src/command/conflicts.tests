// Small worlds that have a conflict, or come close to one.
import server/scenarios { CommandResult }
import ./sketch { Sketch, band, hill, on_machine, report, weights }

const lane = band("lane", "road", 'P')

fn expect_conflict(text: Str) {
  expect report().contains("\nConflicts\n  tile 0 0: {text}\n\n")
}

test "conflicts are reported, and exit with 1 once the files are written" with scenarios {
  on_machine(() => {
    rules = hill.rules.replace("tile 2", "tile 1") + "\nlimit 1 from 0 0 to 1 1"
    world = Sketch { ..hill, rules }
      .with_picture("strokes/grass", [80, 0, 200, 0, 255, 0])
      .with_picture("strokes/rock", [90, 0, 100, 0, 0, 0])
    expect world.paint().exit_code == 1
    expect report().contains("""
      Conflicts
        tile 0 0: too many materials are painted by hand, so the strokes of grass were dropped
        tile 0 0: hand-painted materials take every slot, so rock also fills the unpainted ground
        tile 2 0: strokes of grass, rock add up to more than 255 in 1 cell, first at x 2 y 0

      """)
  })
}

test "overlapping strokes are scaled down, but not where they add up to exactly 255"
    with scenarios {
  on_machine(() => {
    world = Sketch("grass rock sand snow", "base grass\n", ["AA"])
      .with_picture("strokes/rock", [120, 85])
      .with_picture("strokes/sand", [120, 85])
      .with_picture("strokes/snow", [120, 85])
    stdout = "1 tile painted, 0 cut down to the limit, 0 rules never showed, 1 conflict\n"
    expect world.paint() == CommandResult { exit_code: 1, stdout }
    expect weights().tiles == [[("rock", [85, 85]), ("sand", [85, 85]), ("snow", [85, 85])]]
    expect_conflict(
      "strokes of rock, sand, snow add up to more than 255 in 1 cell, first at x 0 y 0"
    )
  })
}

test "of too many hand-painted materials, the faintest is dropped with a conflict" with scenarios {
  on_machine(() => {
    world = Sketch("grass rock sand", "limit 2\nbase grass\n", ["AAA"])
      .with_picture("strokes/grass", [100, 0, 0])
      .with_picture("strokes/rock", [0, 50, 0])
      .with_picture("strokes/sand", [0, 0, 60])
    stdout = "1 tile painted, 1 cut down to the limit, 0 rules never showed, 1 conflict\n"
    expect world.paint() == CommandResult { exit_code: 1, stdout }
    expect weights().tiles == [[("grass", [255, 255, 195]), ("sand", [0, 0, 60])]]
    expect_conflict("too many materials are painted by hand, so the strokes of rock were dropped")
  })
}

// Half of it is grass and half is rock, but it has only one slot.
const foothill = Sketch(
  "grass rock",
  "limit 1\nbase grass\nrule cliffs paints rock\n  where h above 100\n",
  ["AAzz"],
)

test "hand paint that fills a tile is a conflict if it ties with what was dropped" with scenarios {
  on_machine(() => {
    world = foothill.with_picture("strokes/rock", [1, 0, 1, 0])  // The rules use 509 of each.
    stdout = "1 tile painted, 1 cut down to the limit, 0 rules never showed, 1 conflict\n"
    expect world.paint() == CommandResult { exit_code: 1, stdout }
    expect weights().tiles == [[("rock", [255, 255, 255, 255])]]
    expect_conflict(
      "hand-painted materials take every slot, so rock also fills the unpainted ground"
    )
  })
}

test "hand paint that fills a tile is no conflict if the rules use its material most"
    with scenarios {
  on_machine(() => {
    world = foothill.with_picture("strokes/rock", [1, 0, 0, 0])  // Rock has 510, and grass 509.
    stdout = "1 tile painted, 1 cut down to the limit, 0 rules never showed, 0 conflicts\n"
    expect world.paint() == CommandResult { stdout }
    expect weights().tiles == [[("rock", [255, 255, 255, 255])]]
  })
}

fn expect_mark_takeover(result: CommandResult, filler: Str) {
  stdout = "1 tile painted, 1 cut down to the limit, 1 rule never showed, 1 conflict\n"
  expect result == CommandResult { exit_code: 1, stdout }
  expect_conflict("a marked material takes a slot, so {filler} fills the unpainted ground")
}

test "a dab of rock that fills a meadow, because of a marked road, is a conflict" with scenarios {
  on_machine(() => {
    lines = "limit 2\nbase grass\nkeep road\n"
      + "{band("cliffs", "rock", 'Z')}{lane}{band("ford", "mud", 'd')}"
    world = Sketch("grass rock road mud", lines, ["AAAPddZA"])
      .with_picture("strokes/rock", [1, 0, 0, 0, 0, 0, 0, 0])
    expect_mark_takeover(world.paint(), "rock")
    expect weights().tiles
      == [[("rock", [255, 255, 255, 0, 255, 255, 255, 255]), ("road", [0, 0, 0, 255, 0, 0, 0, 0])]]
  })
}

test "a marked road that fills a snowfield is a conflict, though the base was never used"
    with scenarios {
  on_machine(() => {
    lines = "limit 1\nbase grass\nkeep road\nrule snowfields paints snow\nwhere h above 60\n{lane}"
    expect_mark_takeover(Sketch("grass snow road", lines, ["zzzPzzzz"]).paint(), "road")
    expect weights().tiles == [[("road", List.filled(8, u8(255)))]]
  })
}

test "a marked road that fills a tile is no conflict if it ties with what was dropped"
    with scenarios {
  on_machine(() => {
    world = Sketch("grass road", "limit 1\nbase grass\nkeep road\n{lane}", ["AAPP"])
    stdout = "1 tile painted, 1 cut down to the limit, 0 rules never showed, 0 conflicts\n"
    expect world.paint() == CommandResult { stdout }
    expect weights().tiles == [[("road", [255, 255, 255, 255])]]
  })
}

test "a marked road that fills a tile is no conflict if its own rule leaves no ground bare"
    with scenarios {
  on_machine(() => {
    lines = "limit 1\nbase grass\nkeep road\nrule square paints road\nwhere h above 60\n"
      + "rule drifts paints snow\nwhere h above 100\n"
    stdout = "1 tile painted, 1 cut down to the limit, 1 rule never showed, 0 conflicts\n"
    expect Sketch("grass snow road", lines, ["zzzPzzzz"]).paint() == CommandResult { stdout }
    expect weights().tiles == [[("road", List.filled(8, u8(255)))]]
  })
}
