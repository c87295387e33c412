import file_details
import system { FakeDisk }
import ./canvas { Layer }

const rules = """
  grid height 0 100
  grid slope 0 90
  material sand #ffff00
  material rock #808080
  base sand
  """

fn disk_with_world() -> FakeDisk {
  var disk = FakeDisk.new()
  disk.files["w/rules.txt"] = rules.bytes
  disk.files["w/height.pgm"] = concat(["P5 3 2 65535\n", [0, 1, 0, 2, 0, 3, 0, 4, 0, 5, 1, 6]])
  disk.files["w/slope.pgm"] = concat(["P5 3 2 255\n", [1, 2, 3, 4, 5, 6]])
  disk.files["w/strokes/rock.pgm"] = concat(["P5 3 2 255\n", [0, 0, 0, 0, 0, 9]])
  disk.files["w/strokes/sand.pgm"] = concat(["P5 3 2 255\n", [7, 0, 0, 0, 0, 0]])
  disk.files["w/strokes/.DS_Store"] = []
  disk
}

with Fs, Disk, FileInfo, FileControl = disk_with_world()

test "an area of the grids is read, whether or not it has whole rows" {
  world = World.open("w")
  var grids = List<Rows>()
  world.read_grids(Region { x: 1, y: 0, width: 2, height: 2 }, edit grids)
  expect grids.map(rows => rows.bytes) == [[0, 2, 0, 3, 0, 5, 1, 6], [2, 3, 5, 6]]
  world.read_grids(Region { x: 0, y: 0, width: 3, height: 2 }, edit grids)
  expect grids[1].bytes == [1, 2, 3, 4, 5, 6]
}

fn whole_window(tile_size: Size) -> Window {
  world = World.open("w")
  var window = Window(
    Region { x: 0, y: 0, width: 3, height: 2 },
    tile_size,
    List.filled(3.ceil_div(tile_size), 4),
  )
  world.read_strokes(1, 2, edit window)
  world.read_strokes(0, 1, edit window)
  window
}

test "a tile only gets the strokes that have paint in it, in their materials' order" {
  sand = Layer { material: 0, weights: [7, 0, 0, 0, 0, 0] }
  rock = Layer { material: 1, weights: [0, 0, 0, 0, 0, 9] }
  expect whole_window(3).strokes(0) == [sand, rock]
  expect whole_window(2).strokes(0) == [Layer { ..sand, weights: [7, 0, 0, 0] }]
  expect whole_window(2).strokes(1) == [Layer { ..rock, weights: [0, 9] }]
}

fn refusal(path: Str, contents: [u8]) -> Text {
  Fs.files["w/{path}"] = contents
  _ = World.open("w") catch BadInput(bad) { return bad.message }
  "accepted"
}

test "a bad input is refused by name" {
  (path, contents, reason) = each(
    ("rules.txt", "tile", ":1: expected a tile size from 1 to 4294967295 at the end of the line"),
    ("rules.txt", "", ": there's no `grid` line"),
    ("slope.pgm", "P5 2 3 255\nabcdef", ": it's 2 by 3, but the first grid is 3 by 2"),
    ("slope.pgm", "P5 3 2 255\nabc", ": it doesn't have as many samples as its header says"),
    ("strokes/rock.pgm", "P5 1 1 255\na", ": it's 1 by 1, but the first grid is 3 by 2"),
    ("strokes/rock.pgm", "P5 3 2 65535\nabcdefghijkl", ": strokes have to be 8-bit"),
    ("strokes/rokc.pgm", "P5 3 2 255\nabcdef", ": expected a material's name and then .pgm"),
    ("strokes/rock.png", "", ": expected a material's name and then .pgm"),
  )

  expect refusal(path, contents) == "w/{path}{reason}"
}

type Thing = folder | file | broken_link

fn put(thing: Thing, name: Str) {
  match thing {
    :folder => Fs.files["w/{name}/rock.pgm"] = []
    :file => Fs.files["w/{name}"] = []
    :broken_link => file_details.make_symlink_below(io.Folder.open_to_edit("w"), name, "nowhere")
  }
}

test "anything that's named strokes with any capitals is refused by name" {
  capitals = each(1..128)
  var name = ""
  for at, letter in "strokes".bytes {
    name.push_char(Char(if (capitals >> at) & 1 == 1 { letter - 32 } else { letter }))
  }

  if each(false, true) { io.remove_tree("w/strokes") }
  put(each(Thing.all), name)
  expect World.open("w") fails BadInput(bad) and bad.message.starts_with("w/{name}: ")
}

test "a name in the world's folder that's only near to strokes is passed over" {
  put(each(Thing.all), each("Stroke", "Strokes.old", "Strokes ", ".Strokes", "\u{17f}trokes"))
  expect World.open("w").strokes.size == 2
}

test "a world's folder that can't be listed is still read, and still checked" {
  Fs.files["v/rules.txt"] = "grid g 0 1\nmaterial m #000000\nbase m".bytes
  Fs.files["v/g.pgm"] = "P5 1 1 255\na".bytes
  file_details.chmod("v", 0o311)
  expect io.list_names("v") fails io.Error { reason: :denied, .. }
  expect World.open("v").width == 1
  Fs.files["v/sTrokeS"] = []
  expect World.open("v") fails BadInput(bad) and bad.message.starts_with("v/sTrokeS: ")
}

test "a disk that ignores case doesn't make a proper strokes look misnamed" {
  Fs.ignores_case = true
  expect World.open("w").strokes.size == 2
}

test "a missing grid is refused" {
  expect refusal("rules.txt", "grid road 0 9\n" + rules) == "w/road.pgm: no such file or folder"
}

test "a picture that's written to during a run is noticed" {
  world = World.open("w")
  world.check_unchanged()
  io.open_to_write(each("w/slope.pgm", "w/strokes/rock.pgm")).resize(12)
  expect world.check_unchanged() fails BadInput(_)
  expect read_all(world) fails BadInput(_)
}

test "a write to a picture is noticed even if it keeps its size, and its time is put back" {
  world = World.open("w")
  file = io.open_to_write("w/slope.pgm")
  time = file.stat().modified
  Fs.time += 1_000_000_000
  file.write_at(file.size() - 1, [99])
  file_details.set_times("w/slope.pgm", time, time)
  expect world.check_unchanged() fails BadInput(_)
}

type Meddling = write | rewrite | put_time_back | read

test "whatever is done to a picture, the check passes just if nothing was written" (
  steps: List<Meddling>,
) {
  path: Path = each("w/height.pgm", "w/slope.pgm", "w/strokes/rock.pgm", "w/strokes/sand.pgm")
  world = World.open("w")
  file = io.open_to_write(path)
  (contents, time) = (io.read(path), file.stat().modified)
  var is_written = false
  for step in steps {
    Fs.time += 1_000_000_000
    match step {
      :write => file.write_at(contents.size - 1, [99])
      :rewrite => {
        file.resize(0)
        file.add(contents)
      }
      :put_time_back => if is_written { file_details.set_times(path, time, time) }
      :read => { _ = io.read(path) }
    }

    if step is :write | :rewrite { is_written = true }
    if is_written {
      expect world.check_unchanged() fails BadInput(_)
    } else {
      world.check_unchanged()
    }
  }
}

test "a picture that's replaced by another file is still read as it was" {
  world = World.open("w")
  Fs.time += 1_000_000_000
  io.save("w/slope.pgm", "P5 3 2 255\nabcdef")
  var grids = List<Rows>()
  world.read_grids(Region { x: 0, y: 0, width: 3, height: 2 }, edit grids)
  expect grids[1].bytes == [1, 2, 3, 4, 5, 6]
  world.check_unchanged()
}

fn read_all(world: World) {
  area = Region { x: 0, y: 0, width: 3, height: 2 }
  var window = Window(area, 2, [4, 4])
  world.read_strokes(0, 2, edit window)
  var grids = List<Rows>()
  world.read_grids(area, edit grids)
}
