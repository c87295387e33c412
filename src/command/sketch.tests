// The tests in this folder run the real main on a simulated machine. This file is how they make a
// world there, and read what was painted.
import cursor { Cursor }
import io
import server/scenarios { CommandResult, read_file, read_file_bytes, run_command, write_file }
import ../main

pub fn on_machine(scene: fn()) { scenarios.run(main.main, autostart: false, scene: scene) }

// A world's files. Each picture has its path without .pgm, and one byte or two for each cell.
pub data Sketch { rules: Text, width: Size, height: Size, pictures: Map<Text, List<u8>> = Map() }

// Returns a world with one grid, h, whose rows have a character for each cell. Its rule file
// declares that grid and each of the materials on a line of its own, and then has `lines`.
pub fn Sketch.new(materials: Str, lines: Str, rows: [Str]) -> Sketch {
  declarations = materials.words().map(name => "material {name} #55873b\n").join("")
  Sketch {
    rules: "grid h 0 255\n{declarations}{lines}",
    width: rows[0].size,
    height: rows.size,
  }.with_picture("h", rows.join(""))
}

pub fn Sketch.with_picture(take self, path: Str, samples: [u8]) -> Sketch {
  @pictures[path] = copy samples
  self
}

pub fn Sketch.picture_file(self, samples: [u8]) -> List<u8> {
  white = if samples.size == @width * @height { 255 } else { 65535 }
  concat(["P5 {@width} {@height} {white}\n", samples])
}

pub fn Sketch.save(self, folder: Str = "w") {
  write_file("{folder}/rules.txt", @rules)
  for path, samples in @pictures { write_file("{folder}/{path}.pgm", @picture_file(samples)) }
}

// Saves the world in w, and paints it into out.
pub fn Sketch.paint(self) -> CommandResult {
  @save()
  run_command("w out")
}

const hill_rules = """
  tile 2
  limit 2
  grid height 0 255
  material grass #00ff00
  material rock #808080
  material snow #ffffff
  base grass
  rule crags paints rock
    where height above 100
  rule caps paints snow
    where height above 200
  """

// The world for tests that need no particular one. It has two tiles, and the first drops its snow.
pub const hill = Sketch { rules: hill_rules, width: 3, height: 2 }.with_picture("height", [
  0, 150, 250, 150, 250, 250,
])

// Returns a rule that paints just the cells of one height.
pub fn band(name: Str, material: Str, height: u8) -> Text {
  "rule {name} paints {material}\n  where h above {height - 2}\n  where h below {height + 2}\n"
}

// What weights.bin says.
pub data Weights {
  width: Int,
  height: Int,
  tile_size: Int,
  materials: List<Text>,
  tiles: List<Layers>,
}

// Each of a tile's materials by name, with its weights.
pub type Layers = List<(Text, List<u8>)>

// Reads all of out/weights.bin, by the layout in README.md.
pub fn weights() -> Weights {
  bytes = read_file_bytes("out/weights.bin") else panic("there are no weights")
  var file = cursor.new(bytes)
  expect file.bytes(4) == "TPW1"
  (width, height, tile_size) = (Int(file.le32()), Int(file.le32()), Int(file.le32()))
  materials = List.filled_by(file.le32(), _ => read_name(edit file))
  var tiles = List<Layers>()
  for y in 0..height by tile_size {
    for x in 0..width by tile_size {
      cells = min(tile_size, width - x) * min(tile_size, height - y)
      names = List.filled_by(file.le32(), _ => materials[file.le32()])
      tiles.push(names.map(name => (name, copy file.bytes(cells))))
    }
  }

  expect file.is_at_end()
  Weights { width, height, tile_size, materials, tiles }
}

fn read_name(edit file: Cursor) -> Text {
  size = file.le32()
  file.bytes(size).utf8() else panic("a name is text")
}

pub fn report() -> Text { read_file("out/report.txt") else panic("there's no report") }

pub fn has_output_folder() -> Bool { scenarios.main_host().run_function(() => io.exists("out")) }
