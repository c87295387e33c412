// Reads the artists' rule file, which README.md describes.
import fnv
import ./edge { Side }
import ./noise { Pattern, Spacing }
import ./recipe { AreaLimit, Condition, Field, Limit, Material, Place, Recipe, Rule, TileSize }
import ./scale { Scale }
import ./words { Number, Problem, Words, refuse }

// `line` is none if the mistake is something that the file lacks.
pub data Mistake { line: Size?, message: Text }

// Its line is kept, since it can only be checked once the tile size is known.
data Blend { cells: Size, line: Size }

type Parser {
  tile_size: TileSize? = none,
  blend: Blend? = none,
  limit: Limit? = none,
  seed: u32? = none,
  base: Size? = none,
  stand_ins: List<Size> = [],
  area_limits: List<AreaLimit> = [],
  grids: List<Text> = [],
  noises: List<Pattern> = [],
  fields: Map<Text, (Field, Scale)> = Map(),
  materials: List<Material> = [],
  rules: List<Rule> = [],
}

pub fn parse(text: Str) -> Recipe {
  var parser = Parser {}
  for index, line in text.trim_prefix("\u{feff}").lines() {
    var words = Words(line)
    if words.is_empty() { continue }
    parser.read_line(edit words, index + 1) catch Problem(problem) {
      fail Mistake { line: index + 1, message: problem.message }
    }
  }

  parser.finish()
}

fn Parser.finish(take self) -> Recipe {
  if @grids.is_empty() {
    fail Mistake { line: none, message: "there's no `grid` line" }
  }

  base = @base else fail Mistake { line: none, message: "there's no `base` line" }
  tile_size = @tile_size else 64
  if @blend is some(blend) and blend.cells > tile_size {
    fail Mistake {
      line: blend.line,
      message: "a blend can't be wider than a tile, which is {tile_size}",
    }
  }

  seed = @seed else 0
  Recipe {
    tile_size,
    blend: @blend?.cells else 0,
    limit: @limit else 4,
    area_limits: @area_limits,
    grids: @grids,
    noises: @noises.map(pattern => Pattern {
      ..pattern,
      seed: fnv.hash_32(seed.le_bytes(), pattern.seed),
    }),
    materials: @materials,
    base,
    stand_ins: @stand_ins,
    rules: @rules,
  }
}

fn Parser.read_line(edit self, edit words: Words, line: Size) {
  keyword = words.next("a keyword")
  match keyword {
    "tile" => set_once(edit @tile_size, words.whole("a tile size", 1, u32.max_value()), keyword)
    "blend" => {
      cells = words.whole("a blend's width", 0, u32.max_value())
      set_once(edit @blend, Blend { cells, line }, keyword)
    }
    "seed" => set_once(edit @seed, u32(words.whole("a seed", 0, u32.max_value())), keyword)
    "base" => @read_base(edit words)
    "keep" => @read_keep(edit words)
    "limit" => @read_limit(edit words)
    "grid" => @read_grid(edit words)
    "noise" => @read_noise(edit words)
    "material" => @read_material(edit words)
    "rule" => @read_rule(edit words, line)
    "where" => @read_condition(edit words)
    else => refuse("a line can't start with `{keyword}`")
  }

  words.finish()
}

fn set_once<T>(edit setting: T?, take value: T, keyword: Str) {
  if setting is not none { refuse("`{keyword}` is already set") }
  setting = value
}

fn Parser.read_base(edit self, edit words: Words) {
  base = @read_material_name(edit words)
  set_once(edit @base, base, "base")
  while words.accept("else") {
    stand_in = @read_material_name(edit words)
    if stand_in == base or @stand_ins.has(stand_in) {
      refuse("`{@materials[stand_in].name}` is already in this line")
    }

    @stand_ins.push(stand_in)
  }
}

fn Parser.read_keep(edit self, edit words: Words) {
  number = @read_material_name(edit words)
  edit material = @materials[number]
  if material.is_marked { refuse("`{material.name}` already has a `keep` line") }
  material.is_marked = true
}

fn Parser.read_limit(edit self, edit words: Words) {
  limit = words.whole("a limit", 1, u32.max_value())
  if not words.accept("from") { return set_once(edit @limit, limit, "limit") }
  first = read_place(edit words)
  words.demand("to")
  last = read_place(edit words)
  if last.column < first.column or last.row < first.row {
    refuse("an area goes from its top left tile to its bottom right one")
  }

  @area_limits.push(AreaLimit { limit, first, last })
}

fn read_place(edit words: Words) -> Place {
  column = words.whole("a tile's column", 0, u32.max_value())
  Place { column, row: words.whole("a tile's row", 0, u32.max_value()) }
}

fn Parser.read_grid(edit self, edit words: Words) {
  name = words.name("a name for the grid")
  low = words.number("the value of black")
  high = words.number("the value of white")
  if high <= low { refuse("the value of white has to be above that of black") }
  @add_field(name, :grid(@grids.size), Scale { low, high })
  @grids.push(name)
}

fn Parser.read_noise(edit self, edit words: Words) {
  name = words.name("a name for the noise")
  words.demand("size")
  spacing: Spacing = words.whole("a size", 1, 65536)
  octaves = if words.accept("octaves") {
    words.whole("a number of octaves", 1, spacing.bit_width())
  } else {
    1
  }

  @add_field(name, :noise(@noises.size), Scale { low: 0, high: 100 })

  // The name is the seed, so that adding or moving another noise doesn't change this one.
  @noises.push(Pattern { seed: fnv.hash_32(name), spacing, octaves })
}

fn Parser.add_field(edit self, name: Str, field: Field, scale: Scale) {
  if @fields.has(name) { refuse("there's already a grid or a noise named `{name}`") }
  @fields[name] = (field, scale)
}

fn Parser.read_material(edit self, edit words: Words) {
  name = words.name("a name for the material")
  if @materials.any(material => material.name == name) {
    refuse("there's already a material named `{name}`")
  }

  @materials.push(Material { name, color: words.color() })
}

fn Parser.read_rule(edit self, edit words: Words, line: Size) {
  name = words.name("a name for the rule")
  if @rules.any(rule => rule.name == name) { refuse("there's already a rule named `{name}`") }
  words.demand("paints")
  material = @read_material_name(edit words)
  percent = if words.accept("strength") { words.whole("a strength", 0, 100) } else { 100 }
  @rules.push(Rule {
    name,
    line,
    material,
    strength: u8((percent * 255 + 50) / 100),
    conditions: [],
  })
}

fn Parser.read_condition(edit self, edit words: Words) {
  (field, scale) = @read_field_name(edit words)
  side = words.read("`above` or `below`", word => Side.from_name(word))
  threshold = words.number("a threshold")
  fade: Number = if words.accept("fade") { fitting(words.number("a fade"), scale) } else { 0 }
  var wobble: u16 = 0, wobble_by: Size? = none
  if words.accept("wobble") {
    wobble = scale.samples_in(fitting(words.number("a wobble"), scale))
    words.demand("by")
    (:noise(number), _) = @read_field_name(edit words) else refuse("a wobble has to be by a noise")
    wobble_by = number
  }

  edit rule = @rules.last() else refuse("`where` has to follow a rule")
  rule.conditions.push(Condition {
    field,
    edge: scale.edge(side, threshold, fade, wobble),
    wobble_by,
  })
}

// Returns a fade or a wobble, unless it has to be refused.
fn fitting(distance: Number, scale: Scale) -> Number {
  claim succeeds == (0 <= distance.units <= scale.high.units - scale.low.units)
  claim if succeeds { result == distance }

  if not scale.fits(distance) {
    refuse("a fade or a wobble has to be from 0 to the whole range of its grid or noise")
  }

  distance
}

fn Parser.read_material_name(self, edit words: Words) -> Size {
  name = words.name("a material")
  @materials.find_where(material => material.name == name)
    else refuse("no material named `{name}` comes before this line")
}

fn Parser.read_field_name(self, edit words: Words) -> (Field, Scale) {
  name = words.name("a grid or a noise")
  @fields.get(name) else refuse("no grid or noise named `{name}` comes before this line")
}
