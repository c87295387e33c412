// These tests run the real main on a simulated machine.
import random
import server/scenarios { CommandResult, read_file_bytes, run_command, set_disk_fault, write_file }
import ./canvas { Layer }
import ./generated { any_rule_file, any_samples, any_strokes }
import ./plain
import ./region { Region }
import ./rule_file
import ./tile { Ground }

const rules = """
  tile 2
  limit 2
  grid height 0 255
  material grass #00ff00
  material rock #808080
  material snow #ffffff
  base grass
  rule crags paints rock
    where height above 100
  rule caps paints snow
    where height above 200
  """

fn picture(width: Int, height: Int, samples: [u8]) -> List<u8> {
  concat([
    "P5 {width} {height} {if samples.size == width * height { 255 } else { 65535 }}\n",
    samples,
  ])
}

fn with_hill(scene: fn()) {
  scenarios.run(main, autostart: false, scene: () => {
    write_file("w/rules.txt", rules)
    write_file("w/height.pgm", picture(3, 2, [0, 150, 250, 150, 250, 250]))
    scene()
  })
}

fn words(numbers: [Int]) -> List<u8> { numbers.flat_map(number => u32(number).le_bytes().list()) }

test "the weights file, worked by hand" with scenarios {
  with_hill(() => {
    expect run_command("w out").exit_code == 0
    expect read_file_bytes("out/weights.bin") == concat([
      "TPW1",
      words([3, 2, 2, 3]),
      words([5]),
      "grass",
      words([4]),
      "rock",
      words([4]),
      "snow",
      words([2, 0, 1]),
      [255, 0, 0, 0],
      [0, 255, 255, 255],
      words([1, 2]),
      [255, 255],
    ])
  })
}

test "a bad input exits with 2, and writes nothing" with scenarios {
  with_hill(() => {
    write_file("w/rules.txt", rules + "\nrule dunes paints sand")
    stderr = "terrain-paint: w/rules.txt:12: no material named `sand` comes before this line\n"
    expect run_command("w out") == CommandResult { exit_code: 2, stderr }
    expect read_file_bytes("out/weights.bin") is none
    expect run_command("w").exit_code == 2
  })
}

test "a full disk exits with 3" with scenarios {
  with_hill(() => {
    set_disk_fault(:full)
    expect run_command("w out").exit_code == 3
  })
}

// Returns the part of a world's picture that's in a region.
fn crop<T: Copy>(cells: [T], width: Int, region: Region) -> List<T> {
  List.filled_by(region.cells(), at => {
    cells[(region.y + at / region.width) * width + region.x + at % region.width]
  })
}

fn plain_record(tile: plain.PlainTile) -> List<u8> {
  used = List
    .filled_by(generated.material_count, m => Int(m))
    .filter(m => tile.weights.any(cell => cell[m] > 0))
  words([used.size]) + words(used) + used.flat_map(m => tile.weights.map(cell => u8(cell[m])))
}

test "a whole world's file matches the plain version" (seed: u32) with scenarios {
  var rng = random.new(seed)
  (width, height, size) = (1 + rng.below(24), 1 + rng.below(12), 1 + rng.below(10))
  (limit, area_limit) = (1 + rng.below(4), 1 + rng.below(4))
  text = any_rule_file(edit rng) + "tile {size}\nlimit {limit}\nlimit {area_limit} from 1 0 to 2 1"
  a = any_samples(edit rng, width * height)
  b = any_samples(edit rng, width * height).map(sample => u8(sample / 256))
  strokes = any_strokes(edit rng, width * height)

  var expected = concat(["TPW1", words([width, height, size, 5])])
  for m in 0..5 { expected.extend(concat([words([2]), "m{m}"])) }
  for y in 0..height by size {
    for x in 0..width by size {
      region = Region { x, y, width: min(size, width - x), height: min(size, height - y) }
      ground = Ground {
        region,
        limit: if 1 <= x / size <= 2 and y / size <= 1 { area_limit } else { limit },
        grids: [crop(a, width, region), crop(b, width, region).map(sample => u16(sample) * 257)],
        strokes: strokes.map(stroke => Layer {
          ..stroke,
          weights: crop(stroke.weights, width, region),
        }),
      }

      expected.extend(plain_record(plain.paint_tile(rule_file.parse(text), ground)))
    }
  }

  scenarios.run(main, autostart: false, scene: () => {
    write_file("w/rules.txt", text)
    write_file("w/a.pgm", picture(width, height, a.flat_map(sample => sample.be_bytes().list())))
    write_file("w/b.pgm", picture(width, height, b))
    for stroke in strokes {
      write_file("w/strokes/m{stroke.material}.pgm", picture(width, height, stroke.weights))
    }

    expect run_command("w out").stderr == ""
    expect read_file_bytes("out/weights.bin") == expected
  })
}
