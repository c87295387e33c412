// Small worlds that are over their limit, with what they keep worked out by hand.
import server/scenarios { CommandResult }
import ./sketch { Layers, Sketch, band, on_machine, report, weights }

const lane = band("lane", "road", 'P')
const cliffs = band("cliffs", "rock", 'Z')

test "where two areas with limits overlap, the later line counts" with scenarios {
  on_machine(() => {
    lines = "tile 2\nlimit 1 from 1 0 to 9 9\nlimit 2 from 2 0 to 2 0\nbase grass\n"
      + "rule cliffs paints rock\n  where h above 100\n"
    stdout = "4 tiles painted, 2 cut down to the limit, 0 rules never showed, 0 conflicts\n"
    expect Sketch("grass rock", lines, ["AzAzAzAz"]).paint() == CommandResult { stdout }
    both: Layers = [("grass", [255, 0]), ("rock", [0, 255])]
    grass: Layers = [("grass", [255, 255])]
    expect weights().tiles == [both, grass, both, grass]
    expect report().ends_with(rock_dropped_from([1, 3]))
  })
}

fn rock_dropped_from(columns: [Int]) -> Text {
  lines = columns.map(column => "  tile {column} 0: dropped rock to fit a limit of 1\n")
  "\nTiles cut down to the limit\n{lines.join("")}"
}

test "only the tiles that a wobbling edge crosses are cut down" with scenarios {
  on_machine(() => {
    lines = "tile 2\nlimit 1\nseed 7\nnoise rough size 4 octaves 2\nbase grass\n"
      + "rule cliffs paints rock\n  where h above 100 wobble 20 by rough\n"
    stdout = "16 tiles painted, 2 cut down to the limit, 0 rules never showed, 0 conflicts\n"
    expect Sketch("grass rock", lines, ["d".repeat(32)]).paint() == CommandResult { stdout }
    rock: Layers = [("rock", [255, 255])]
    grass: Layers = [("grass", [255, 255])]
    expect weights().tiles == List.filled(7, rock) + List.filled(9, grass)
    expect report().ends_with(rock_dropped_from([7, 10]))
  })
}

test "bare ground goes to the first stand-in that's kept" with scenarios {
  on_machine(() => {
    lines = "tile 8\nlimit 2\nbase grass else snow else moss else sand\n"
      + "rule damp paints moss\n  where h below 50\nrule dunes paints sand\n  where h above 100\n"
    world = Sketch("grass moss sand snow", lines, ["zzzAAA00"])
      .with_picture("strokes/moss", [0, 0, 0, 0, 0, 0, 0, 100])
      .with_picture("strokes/sand", [100, 0, 0, 0, 0, 0, 0, 0])
    stdout = "1 tile painted, 1 cut down to the limit, 0 rules never showed, 0 conflicts\n"
    expect world.paint() == CommandResult { stdout }
    expect weights().tiles
      == [[("moss", [0, 0, 0, 255, 255, 255, 255, 255]), ("sand", [255, 255, 255, 0, 0, 0, 0, 0])]]
  })
}

test "a marked road outlasts rock that's used more" with scenarios {
  on_machine(() => {
    lines = "limit 2\nbase grass\nkeep road\n{cliffs}{band("summits", "rock", 'z')}{lane}"
    stdout = "1 tile painted, 1 cut down to the limit, 2 rules never showed, 0 conflicts\n"
    expect Sketch("grass rock road", lines, ["AAPAAZZz"]).paint() == CommandResult { stdout }
    expect weights().tiles
      == [[("grass", [255, 255, 0, 255, 255, 255, 255, 255]), ("road", [0, 0, 255, 0, 0, 0, 0, 0])]]
  })
}

test "with two marks, a tie among the unmarked still drops the later" with scenarios {
  on_machine(() => {
    lines = "limit 4\nbase grass\nkeep mud\nkeep road\n{cliffs}{band("dunes", "sand", 'd')}"
      + "{band("beach", "sand", 'n')}{lane}{band("ford", "mud", 'z')}"
    world = Sketch("grass rock sand road mud", lines, ["AAAPzZZdn"])
    stdout = "1 tile painted, 1 cut down to the limit, 2 rules never showed, 0 conflicts\n"
    expect world.paint() == CommandResult { stdout }
    expect weights().tiles == [
      [
        ("grass", [255, 255, 255, 0, 0, 0, 0, 255, 255]),
        ("rock", [0, 0, 0, 0, 0, 255, 255, 0, 0]),
        ("road", [0, 0, 0, 255, 0, 0, 0, 0, 0]),
        ("mud", [0, 0, 0, 0, 255, 0, 0, 0, 0]),
      ],
    ]
  })
}

test "a marked road that's covered takes no slot" with scenarios {
  on_machine(() => {
    lines = "limit 2\nbase grass\nkeep road\n{band("lane", "road", 'Z')}{cliffs}"
    stdout = "1 tile painted, 0 cut down to the limit, 1 rule never showed, 0 conflicts\n"
    expect Sketch("grass rock road", lines, ["AAAAAZZZ"]).paint() == CommandResult { stdout }
    expect weights().tiles
      == [[("grass", [255, 255, 255, 255, 255, 0, 0, 0]), ("rock", [0, 0, 0, 0, 0, 255, 255, 255])]]

    expect report()
      .contains("  lane (line 8): later rules or strokes cover it wherever it matches\n")
  })
}

test "the base can be marked" with scenarios {
  on_machine(() => {
    lines = "limit 2\nbase grass\nkeep grass\n{cliffs}{band("dunes", "sand", 'd')}"
    stdout = "1 tile painted, 1 cut down to the limit, 1 rule never showed, 0 conflicts\n"
    expect Sketch("grass rock sand", lines, ["AZZZZddd"]).paint() == CommandResult { stdout }
    expect weights().tiles
      == [[("grass", [255, 0, 0, 0, 0, 255, 255, 255]), ("rock", [0, 255, 255, 255, 255, 0, 0, 0])]]
  })
}

test "a stand-in takes the place of a base that gave way to a mark" with scenarios {
  on_machine(() => {
    lines = "limit 2\nbase grass else moss\nkeep road\n{band("damp", "moss", 'Z')}{lane}"
    stdout = "1 tile painted, 1 cut down to the limit, 0 rules never showed, 0 conflicts\n"
    expect Sketch("grass moss road", lines, ["AAPZZZZZ"]).paint() == CommandResult { stdout }
    expect weights().tiles
      == [[("moss", [255, 255, 0, 255, 255, 255, 255, 255]), ("road", [0, 0, 255, 0, 0, 0, 0, 0])]]
  })
}
