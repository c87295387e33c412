// A world's folder: rules.txt, NAME.pgm for each grid, and strokes/NAME.pgm for each material
// that's painted by hand. The pictures are read a window at a time, so they needn't fit in memory.
import file_details
import io
import unix { Metadata }
import ./pgm { Header, Length }
import ./recipe { Recipe }
import ./region { Region }
import ./rows { Rows }
import ./rule_file
import ./window { Window }

// Says which input is at fault, and why.
pub data BadInput { message: Text }

pub type World {
  pub readonly recipe: Recipe,
  pub readonly width: Length,
  pub readonly height: Length,
  grids: List<Picture>,
  strokes: List<(Size, Picture)>,
}

type Picture { file: io.File, header: Header, at_open: Metadata }

// How much of a file is searched for the end of its header.
const opening_size = 1 << 16

pub fn World.open(folder: Path) -> World {
  read_world(folder) catch io.Error(error) { fail unreadable(error) }
}

fn unreadable(error: io.Error) -> BadInput { BadInput { message: error.unquoted() } }

fn read_world(folder: Path) -> World {
  recipe = read_recipe(folder)
  grids = recipe.grids.map(name => Picture.open("{folder}/{name}.pgm"))
  Header { width, height, .. } = grids[0].header
  check_strokes_name(folder)
  strokes = open_strokes("{folder}/strokes", recipe)
  for picture in grids { picture.check_size(width, height) }
  for (_, picture) in strokes { picture.check_size(width, height) }
  World { recipe, width, height, grids, strokes }
}

fn read_recipe(folder: Path) -> Recipe {
  path: Path = "{folder}/rules.txt"
  rule_file.parse(io.read_text(path)) catch rule_file.Mistake(mistake) {
    place = if mistake.line is some(line) { "{path}:{line}" } else { "{path}" }
    fail BadInput { message: "{place}: {mistake.message}" }
  }
}

// Otherwise its hand paint would be left out wherever names are case-sensitive.
fn check_strokes_name(folder: Path) {
  names = io.list_names(folder) catch io.Error { reason: :denied, .. } {
    // A folder that can't be listed may still be read by name.
    spellings("strokes").filter(name => io.stat_no_follow("{folder}/{name}") is not none)
  }

  for name in names {
    if name != "strokes" and name.equals_no_case_ascii("strokes") {
      path: Path = "{folder}/{name}"
      fail BadInput {
        message: "{path}: hand paint goes in a folder named `strokes`, with no capitals",
      }
    }
  }
}

// Returns each way to write a word in small letters and capitals.
fn spellings(word: Str) -> List<Text> {
  if word.is_empty() { return [""] }
  spellings(word[1..]).flat_map(rest => [word[..1] + rest, word[..1].upper_ascii() + rest].list())
}

// A file that isn't understood is refused and not passed over, since it may be an artist's work.
fn open_strokes(folder: Path, recipe: Recipe) -> List<(Size, Picture)> {
  var strokes = List<(Size, Picture)>()
  if io.stat_no_follow(folder) is none { return strokes }
  for name in io.list_names(folder) {
    if name.starts_with(".") { continue }
    path: Path = "{folder}/{name}"
    material = recipe.materials.find_where(material => "{material.name}.pgm" == name)
      else fail BadInput { message: "{path}: expected a material's name and then .pgm" }
    picture = Picture.open(path)
    if picture.header.depth is not :eight_bit { picture.refuse("strokes have to be 8-bit") }
    strokes.push((material, picture))
  }

  strokes.sort_by(stroke => stroke.0)
  strokes
}

// About how many bytes of a stroke are read before they're looked through.
const stroke_piece_size = 1 << 15

// Adds the strokes in the rows from `top` up to `bottom` to a window that's as wide as the world.
pub fn World.read_strokes(self, top: Size, bottom: Size, edit window: Window) {
  require bottom <= @height

  var rows = Rows()
  step = stroke_piece_size.ceil_div(@width)
  for (material, picture) in @strokes {
    for first in top..bottom by step {
      end = min(first + step, bottom)
      picture.read(Region { x: 0, y: first, width: @width, height: end - first }, edit rows)
      for y in first..end {
        window.add_stroke_row(material, y, rows.bytes.chunk(y - first, @width))
      }
    }
  }
}

// Reads an area of each grid, and reuses the memory that `grids` has.
pub fn World.read_grids(self, area: Region, edit grids: List<Rows>) {
  require area.x + area.width <= @width, area.y + area.height <= @height

  grids.grow_to(@grids.size, Rows())
  for number, picture in @grids { picture.read(area, edit grids[number]) }
}

// Fails if a picture has been written to since it was opened, as its rows may not belong together.
pub fn World.check_unchanged(self) {
  {
    for picture in @grids { picture.check_unchanged() }
    for (_, picture) in @strokes { picture.check_unchanged() }
  } catch io.Error(error) {
    fail unreadable(error)
  }
}

fn Picture.open(path: Path) -> Picture {
  file = io.open(path)
  at_open = file_details.metadata_of(file)
  size = file.size()
  opening = file.read_exact(0, min(size, opening_size)) else fail file.error(:changed)
  header = pgm.read_header(opening, size) catch problem {
    fail BadInput { message: "{file.name}: {problem.message}" }
  }

  Picture { file, header, at_open }
}

fn Picture.refuse(self, reason: Str) -> never {
  fail BadInput { message: "{@file.name}: {reason}" }
}

fn Picture.check_size(self, width: Length, height: Length) {
  if @header.width != width or @header.height != height {
    @refuse("it's {@header.width} by {@header.height}, but the first grid is {width} by {height}")
  }
}

// A writer can put `modified` back, but not `changed`. That also moves when the file gains or loses
// a name, as when an editor saves a new one in its place, which does a run no harm.
fn Picture.check_unchanged(self) {
  now = file_details.metadata_of(@file)
  is_touched = now.changed != @at_open.changed and now.links == @at_open.links
  if is_touched or now.size != @at_open.size or now.modified != @at_open.modified {
    fail @file.error(:changed)
  }
}

fn Picture.read(self, area: Region, edit rows: Rows) {
  depth = @header.depth
  (rows.area, rows.depth) = (area, depth)
  rows.bytes.grow_to(area.cells() * depth.bytes, 0)

  // Whole rows follow one another in the file, so one read takes them all.
  (reads, cells) = if area.width == @header.width {
    (1, area.cells())
  } else {
    (area.height, area.width)
  }

  for y in 0..reads {
    at = @header.start + ((area.y + y) * @header.width + area.x) * depth.bytes
    edit bytes = rows.bytes.chunk(y, cells * depth.bytes)
    count = @file.read_at(at, edit bytes) catch error { fail unreadable(error) }
    if count < bytes.size { fail unreadable(@file.error(:changed)) }
  }
}
