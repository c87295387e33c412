// What each of the three files holds for the hill, in full.
import server/scenarios { CommandResult, read_file_bytes }
import ../plain_png
import ./sketch { Sketch, hill, on_machine, report }

fn words(numbers: [Int]) -> List<u8> { numbers.flat_map(number => u32(number).le_bytes().list()) }

test "the weights file has the bytes that were worked out by hand" with scenarios {
  on_machine(() => {
    expect hill.paint().exit_code == 0
    expect read_file_bytes("out/weights.bin") == concat([
      "TPW1",
      words([3, 2, 2, 3]),
      words([5]),
      "grass",
      words([4]),
      "rock",
      words([4]),
      "snow",
      words([2, 0, 1]),
      [255, 0, 0, 0],
      [0, 255, 255, 255],
      words([1, 2]),
      [255, 255],
    ])
  })
}

test "the preview shows each cell in its material's color" with scenarios {
  on_machine(() => {
    expect hill.paint().exit_code == 0
    pixels = [0x00ff00, 0x808080, 0xffffff, 0x808080, 0x808080, 0xffffff].flat_map(
      color => u32(color).be_bytes()[1..].list()
    )
    expect read_file_bytes("out/preview.png") == plain_png.encode(3, 2, pixels)
  })
}

test "the report says why each rule never showed" with scenarios {
  on_machine(() => {
    rules = hill.rules + """

      material sand #ffff00
      rule dunes paints sand
        where height above 251
      rule summit paints sand
        where height above 240
      rule shore paints sand strength 10
        where height below 5
      rule glacier paints snow
        where height above 220
      """

    summary = "2 tiles painted, 1 cut down to the limit, 4 rules never showed, 0 conflicts\n"
    expect Sketch { ..hill, rules }.paint() == CommandResult { stdout: summary }
    expect report() == summary + """

      Materials
        grass: 0.00% of the ground, in 0 tiles
        rock: 50.00% of the ground, in 1 tile
        snow: 50.00% of the ground, in 2 tiles
        sand: 0.00% of the ground, in 0 tiles

      Rules that never showed
        caps (line 10): later rules or strokes cover it wherever it matches
        dunes (line 13): it matches no cell
        summit (line 15): later rules or strokes cover it wherever it matches
        shore (line 17): its material was dropped from every tile where it would show

      Conflicts
        none

      Tiles cut down to the limit
        tile 0 0: dropped grass, sand to fit a limit of 2

      """
  })
}
